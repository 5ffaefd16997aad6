import calls { Edit }
import tasks
import test_tabs { css }
import server/scenarios { move_clock, wait }
import ../share/puzzle { marked }
import ./account { joined, signed_in }
import ./games { take_turn }
import ./lobby { open_titles }
import ./main { play }
import ./old_stores { play_on_old }
import ./people { invited }
import ./rows { Wording }
import ./trays { close_tray, enter_marks, post_tray, remove_tray }

with scenarios

fn twin_of(puzzle: Puzzle) -> Twin? { signed_in("admin").send(Server.twins.of_puzzle(puzzle)) }

test "an open tray's twins are named and refused, and other puzzles are posted" {
  play(() => {
    monday = marked("EEEEHHHHLLLS", 3)
    (open, puzzle, its_par, is_twin) = each(
      (monday, marked("SLLLLHHHEEEE"), 3, true),
      (monday, marked("EEEEHHHHLLL"), 3, true),
      (monday, marked("EEEEHHHHLLLS", 1), 5, false),
      (monday, marked("EEEEHHHHHLLS"), 3, false),
      (Puzzle { size: 11 }, marked("EEEEEEEEEEES"), 3, true),
      (Puzzle { size: 5 }, marked("EEEEE"), 3, true),
      (Puzzle { size: 5 }, marked("EEEEES"), 2, false),
    )
    _ = post_tray("Monday", open)
    expect signed_in("admin").send(Server.trays.par_for(puzzle)) == its_par
    if is_twin {
      expect twin_of(puzzle) == Twin { title: "Monday", is_open: true }
      expect post_tray("Tuesday", puzzle) fails e
        and e.message.starts_with(`"Monday" is still open`)
    } else {
      expect twin_of(puzzle) is none
      _ = post_tray("Tuesday", puzzle)
    }
  })
}

test "an unmarked tray is refused while its twin is open, even if their pans differ" {
  play(() => {
    _ = (post_tray("Other", Puzzle { size: 4 }, :hour), post_tray("Monday"))
    expect post_tray("Twin", Puzzle { size: 12, pan_limit: each(6, 4) }) fails e
      and e.kind is :invalid
      and e.message.contains("Monday")
    _ = post_tray("Par four", Puzzle { size: 12, pan_limit: 2 })
    _ = post_tray("Eleven", Puzzle { size: 11, pan_limit: 5 })
    expect open_titles(joined("ann")) == ["Other", "Monday", "Par four", "Eleven"]
  })
}

test "a twin that's closed, removed or out of time is no obstacle, and no clock brings it back" {
  play(() => {
    (admin, monday) = (signed_in("admin"), post_tray("Monday", term: :hour))
    match each(0..3) {
      0 => close_tray(monday)
      1 => remove_tray(monday)
      else => move_clock(1h)
    }

    tuesday = post_tray("Tuesday")
    move_clock(-5m)
    expect admin.send(Server.lobby.open()).map(it => it.tray.id) == [tuesday]
  })
}

test "of two editors who post the dozen at the same moment, just one succeeds" {
  play(() => {
    close_tray(post_tray("Monday"))
    editors = [signed_in("admin"), invited("ed", :editor).0]
    posting = Server.trays.post(Wording { title: "Tuesday", note: "" }, Puzzle { size: 12 }, :day)
    simulate(only: [], () => {
      replies = tasks.map_index(2, i => editors[i].post_call(posting))
      expect replies.count(reply => reply.status() == 200) == 1
      expect replies.count(reply => reply.contains("is still open")) == 1
      expect editors[0].send(Server.lobby.open()).size == 1
    })
  })
}

test "the twin that closed last is named, unless one is open, and a removed one never is" {
  play(() => {
    lights = marked("LLLLLLLLL")
    first = post_tray("Week 1", marked("HHHHHHHHH"), :month)
    close_tray(first)
    expect twin_of(lights) == Twin { title: "Week 1", is_open: false }
    second = post_tray("Week 2", lights)
    expect twin_of(lights) == Twin { title: "Week 2", is_open: true }
    wait(1m)
    close_tray(second)
    expect twin_of(lights) == Twin { title: "Week 2", is_open: false }
    remove_tray(second)
    expect twin_of(lights) == Twin { title: "Week 1", is_open: false }
    remove_tray(first)
    expect twin_of(lights) is none
  })
}

test "a player can't ask after twins" {
  play(() => {
    expect joined("ann").send(Server.twins.of_puzzle(marked("HLS"))) fails e
      and e.kind is :forbidden
  })
}

test "twins that an older release left open carry on" {
  play_on_old(:unsaved_closings, () => {
    (cy, admin) = (signed_in("cy"), signed_in("admin"))
    twins = cy.send(Server.lobby.open()).map(it => it.tray)
    expect twins.size == 2
    for tray in twins {
      cy.send(Server.games.sit_down(tray.id))
      take_turn(cy, tray.id, "LR..........")
      change = Edit.of(tray.wording, Wording { title: "Twelve", note: "" })
      expect admin.send(Server.trays.reword(tray.id, change)).title == "Twelve"
    }
  })
}

// ## Through the page

test "the form names an open twin before posting, and warns of it once it has closed"
    with test_tabs {
  play(() => {
    monday = post_tray("Monday", marked("EEEEHHHHLLLS", 3))
    tab = signed_in("admin").open_tab("/new-tray")
    tab.type("Title", "Tuesday")
    for letters in ["SLLLLHHHEEEE", "EEEEHHHHLLL"] {
      enter_marks(tab, "EEEEHHHHHLLS")
      expect tab.count(css(".twin")) == 0
      enter_marks(tab, letters)
      expect tab.texts(css(".twin"))
        == [`"Monday" is this puzzle's twin, so you can't post it until that has closed.`]
      tab.click("Post the tray")
      expect tab.has_text(css("form"), `"Monday" is still open`)
    }

    close_tray(monday)
    wait(3s)
    expect tab.texts(css(".twin")) == [
      `"Monday" was this puzzle's twin, and its reviews give this one away. You can still post it.`,
    ]
    tab.click("Post the tray")
    expect tab.texts(css("h1")) == ["Tuesday"]
  })
}

test "the form names the open twin, and keeps what the editor typed" with test_tabs {
  play(() => {
    monday = post_tray("Monday", Puzzle { size: 11 })
    tab = signed_in("admin").open_tab("/new-tray")
    typed = [
      ("Title", "Tuesday"),
      ("A note for the teams", "Good luck"),
      ("Weights", "11"),
      ("Most weights on a pan", "4"),
      ("Open for", "days"),
    ]
    for (field, text) in typed { tab.type(field, text) }
    tab.click("Post the tray")
    expect tab.has_text(css("form"), `"Monday" is still open, and is a twin of this puzzle.`)
    for (field, text) in typed { expect tab.value(field) == text }

    close_tray(monday)
    tab.click("Post the tray")
    expect tab.texts(css("h1")) == ["Tuesday"]
  })
}

test "the form doesn't take the tray that it has just posted for a twin" with test_tabs {
  play(() => {
    tab = signed_in("admin").open_tab("/new-tray")
    tab.type("Title", "Monday")
    tab.set_network(:late_reply(3s), only: "trays/one")
    tab.click("Post the tray")
    expect tab.texts(css("h1")) == ["Post a tray"] and tab.count(css(".twin")) == 0
    wait(4s)
    expect tab.texts(css("h1")) == ["Monday"]
  })
}
