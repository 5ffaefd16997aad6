import test_tabs { css }
import server/scenarios { wait }
import ../share/puzzle { marked }
import ./account { joined, signed_in }
import ./main { play }
import ./trays { close_tray, enter_marks, post_tray, remove_tray }

with scenarios

fn twin_of(puzzle: Puzzle) -> Twin? { signed_in("admin").send(Server.twins.of_puzzle(puzzle)) }

test "an open tray's twins are named and refused, and other puzzles are posted" {
  play(() => {
    monday = marked("EEEEHHHHLLLS", 3)
    (open, puzzle, its_par, is_twin) = each(
      (monday, marked("SLLLLHHHEEEE"), 3, true),
      (monday, marked("EEEEHHHHLLL"), 3, true),
      (monday, marked("EEEEHHHHLLLS", 1), 5, false),
      (monday, marked("EEEEHHHHHLLS"), 3, false),
      (Puzzle { size: 11 }, marked("EEEEEEEEEEES"), 3, true),
      (Puzzle { size: 5 }, marked("EEEEE"), 3, true),
      (Puzzle { size: 5 }, marked("EEEEES"), 2, false),
    )
    _ = post_tray("Monday", open)
    expect signed_in("admin").send(Server.trays.par_for(puzzle)) == its_par
    if is_twin {
      expect twin_of(puzzle) == Twin { title: "Monday", is_open: true }
      expect post_tray("Tuesday", puzzle) fails e
        and e.message.starts_with(`"Monday" is still open`)
    } else {
      expect twin_of(puzzle) is none
      _ = post_tray("Tuesday", puzzle)
    }
  })
}

test "the twin that closed last is named, unless one is open, and a removed one never is" {
  play(() => {
    lights = marked("LLLLLLLLL")
    first = post_tray("Week 1", marked("HHHHHHHHH"), :month)
    close_tray(first)
    expect twin_of(lights) == Twin { title: "Week 1", is_open: false }
    second = post_tray("Week 2", lights)
    expect twin_of(lights) == Twin { title: "Week 2", is_open: true }
    wait(1m)
    close_tray(second)
    expect twin_of(lights) == Twin { title: "Week 2", is_open: false }
    remove_tray(second)
    expect twin_of(lights) == Twin { title: "Week 1", is_open: false }
    remove_tray(first)
    expect twin_of(lights) is none
  })
}

test "the form names an open twin before posting, and warns of it once it has closed"
    with test_tabs {
  play(() => {
    monday = post_tray("Monday", marked("EEEEHHHHLLLS", 3))
    tab = signed_in("admin").open_tab("/new-tray")
    tab.type("Title", "Tuesday")
    for letters in ["SLLLLHHHEEEE", "EEEEHHHHLLL"] {
      enter_marks(tab, "EEEEHHHHHLLS")
      expect tab.count(css(".twin")) == 0
      enter_marks(tab, letters)
      expect tab.texts(css(".twin"))
        == [`"Monday" is this puzzle's twin, so you can't post it until that has closed.`]
      tab.click("Post the tray")
      expect tab.has_text(css("form"), `"Monday" is still open`)
    }

    close_tray(monday)
    wait(3s)
    expect tab.texts(css(".twin")) == [
      `"Monday" was this puzzle's twin, and its reviews give this one away. You can still post it.`,
    ]
    tab.click("Post the tray")
    expect tab.texts(css("h1")) == ["Tuesday"]
  })
}

test "the form doesn't take the tray that it has just posted for a twin" with test_tabs {
  play(() => {
    tab = signed_in("admin").open_tab("/new-tray")
    tab.type("Title", "Monday")
    tab.set_network(:late_reply(3s), only: "trays/one")
    tab.click("Post the tray")
    expect tab.texts(css("h1")) == ["Post a tray"] and tab.count(css(".twin")) == 0
    wait(4s)
    expect tab.texts(css("h1")) == ["Monday"]
  })
}

test "a player can't ask after twins" {
  play(() => {
    expect joined("ann").send(Server.twins.of_puzzle(marked("HLS"))) fails e
      and e.kind is :forbidden
  })
}
