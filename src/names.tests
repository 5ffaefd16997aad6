// What a person's or a team's name may hold, and how it's shown.
import test_tabs { BrowserTab, css, in_row, open_tab }
import server/scenarios { TestClient, checkpoint, stored_rows, wait }
import ../share/puzzle { Puzzle }
import ./account { joined, joined_as, signed_in }
import ./games { dozen_in_three, my_game, play_alone, take_turn }
import ./main { play }
import ./people
import ./standings
import ./lobby
import ./talk
import ./teams { move_to_team, my_team }
import ./trays { close_tray, post_tray }

with scenarios

const refusal = "That name has a character that can't be used."
const strangers_address = "moc.elpmaxe@htims.de"

// Whether the form says so beside this field, which still has the name.
fn is_refused_at(tab: BrowserTab, field: Str, name: Str) -> Bool {
  tab.has_text(css("div:has(> label > [name=name])"), refusal) and tab.value(field) == name
}

test "nobody joins, or is invited, with a name that would turn their address round" with test_tabs {
  play(() => {
    (name, since) = ("Ed Smith \u{202E}", checkpoint())
    visitor = open_tab("/")
    visitor.click("Create an account")
    visitor.type("Email", strangers_address)
    visitor.type("Name", name)
    visitor.type("Password", "a-password")
    visitor.click("Join")
    expect is_refused_at(visitor, "Name", name) and visitor.value("Email") == strangers_address

    office = signed_in("admin").open_tab("/people")
    office.type("Their name", name)
    office.type("Their email", strangers_address)
    office.click("Invite")
    expect is_refused_at(office, "Their name", name)
    expect office.value("Their email") == strangers_address

    wait(1m)
    expect since.outgoing_calls("MAIL").is_empty() and stored_rows("names").size == 1
  })
}

test "on People, an address has a line of its own, which no name can pass for" with test_tabs {
  play(() => {
    _ = joined_as("ed.smith", "Ed Smith")
    admin = signed_in("admin")
    admin.send(Server.people.invite("Ed Smith (ed.smith@example.com)", "x@example.org", :player))
    tab = admin.open_tab("/people")
    expect tab.texts(in_row("Ed Smith", css(".address"))) == ["ed.smith@example.com"]
    expect tab.texts(in_row("Ed Smith (ed.smith@example.com)", css(".address")))
      == ["x@example.org"]
    for width in [1280, 320] {
      tab.resize(width, 800)
      addresses = tab.bounding_boxes(css(".address"))
      for i, name in tab.bounding_boxes(css(".name")) {
        expect addresses[i].y >= name.y + name.height
      }
    }
  })
}

// ## Names that were saved before

// A store that was saved in a scene, by the last release that took any character in a name.
// - Ann + U+202E is the Ants + U+202E, Cy is the Foxes, and Di is the Owls.
// - Bea + U+2029 + two Hebrew letters is the Bees + U+2069 + U+202E.
// - Those four won "A dozen" in three weighings, and it has closed. Mal is the Owls + U+2800.
// - Ed Smith has ed.smith@example.com, and the stranger is "Ed Smith " + U+202E.
const old_names = embed "old_names/"

fn play_on_old_names(scene: fn()) {
  scenarios.run(main.main, autostart: false, () => {
    for (name, bytes) in old_names { scenarios.write_file("data/{name}", bytes) }
    scenarios.wait(48h)  // By then it has forgotten the keys of its own scene's calls.
    scenarios.start([])
    scene()
  })
}

fn stranger() -> TestClient {
  signing_in = Server.account.sign_in(strangers_address, "a-password")
  scenarios.as_user("stranger").with_login(scenarios.anonymous().post_call(signing_in))
}

test "people and teams whose names an older release let through keep their results, and play on" {
  play_on_old_names(() => {
    (ann, newcomer) = (signed_in("ann"), stranger())
    closed = ann.send(Server.lobby.closed(none)).trays[0].tray.id
    standings = ann.send(Server.standings.of_tray(closed)) else panic("it has closed")
    expect standings.map(it => "{it.place else 0} {it.team_name[..4]} {it.weighings}")
      == ["1 Ants 3", "1 Bees 3", "1 Foxe 3", "1 Owls 3"]

    tray = post_tray("Another")
    for mailbox in ["ann", "bea", "cy", "di", "mal"] {
      player = signed_in(mailbox)
      play_alone(player, tray, dozen_in_three)
      expect my_game(player, tray).review.culprit == 3
    }

    newcomer.send(Server.teams.ask_to_join(my_team(ann).id))
    ann.send(Server.teams.let_in(my_team(ann).applicants[0].id))
    expect my_team(newcomer).id == my_team(ann).id
  })
}

test "saved names leave the winners, a review and an address the right way round" with test_tabs {
  play_on_old_names(() => {
    tab = signed_in("admin").open_tab("/")
    expect tab.texts(css(".winners")) == ["Ants, Bees, Foxes, and Owls"]
    tab.click("A dozen")
    tab.click("Review Ants")
    expect tab.is_visible("Ants found it in 3 weighings, on par.")
    tab.click("People")
    expect tab.texts(in_row(strangers_address, css(".name"))) == ["Ed Smith"]
  })
}

// ## On every screen

// Two Hebrew letters. They pull digits, commas and other such names around them into their order.
const hebrew = "\u{5D0}\u{5D1}"

// The elements in which a name may have a line or a box to itself.
const own_lines =
  "h1, h2, .name, .queue span, .members div, .applicants span, .list strong, td strong"

// How often `text` has Hebrew that isn't set apart, between Unicode's U+2068 and U+2069.
fn loose_hebrew(text: Str) -> Int {
  loose = text.split_text("\u{2069}").list().map(part => Text(part.cut_text("\u{2068}").0))
  loose.join(" ").split_text(hebrew).list().size - 1
}

fn expect_nothing_turned(tab: BrowserTab, hebrew_names: [Text]) {
  (page, title) = (tab.texts(css("body")).join(""), tab.title())
  for char in "\u{202A}\u{202B}\u{202C}\u{202D}\u{202E}\u{2066}\u{2067}".chars {
    expect not page.contains("{char}") and not title.contains("{char}")
  }

  expect page.split_text("\u{2068}").list().size == page.split_text("\u{2069}").list().size
  expect loose_hebrew(page) == tab.texts(css(own_lines)).count(text => hebrew_names.has(text))
  expect loose_hebrew(title) == 0 or hebrew_names.has(title)
}

// Takes two people through each state in which a screen names one of them, or the first one's team.
fn expect_no_screen_turned(host: TestClient, mate: TestClient, hebrew_names: [Text]) {
  (tray, lost) = (post_tray("Another"), post_tray("Lost", Puzzle { size: 4 }))
  team_page = "/teams/{my_team(host).id}"
  tabs = [host.open_tab("/"), mate.open_tab("/")]
  for stage in 0..8 {
    var paths: List<Text> = ["/", "/teams", "/trays/{tray}"]
    match stage {
      0 => mate.send(Server.teams.ask_to_join(my_team(host).id))
      1 => {
        play_alone(host, tray, dozen_in_three[..1])
        move_to_team(mate, host)
      }
      2 => {
        mate.send(Server.games.sit_down(tray))
        mate.send(Server.talk.say(tray, "Hello"))
      }
      3 => wait(10m)
      4 => mate.send(Server.teams.leave())
      5 => move_to_team(mate, host)
      6 => {
        for layout in dozen_in_three[1..] { take_turn(host, tray, layout) }
        play_alone(host, lost, [])
      }
      else => {
        for id in [tray, lost] {
          close_tray(id)
          paths.push("/trays/{id}{team_page}")
        }

        paths += ["/league", team_page]
      }
    }

    for tab in tabs {
      for path in paths {
        tab.visit(path)
        expect_nothing_turned(tab, hebrew_names)
      }
    }
  }

  tabs[0].visit("/teams")
  for button in ["Leave the team", css(".members button")] {
    tabs[0].click(button)
    expect_nothing_turned(tabs[0], hebrew_names)
    tabs[0].click("Cancel")
  }

  expect_nothing_turned(signed_in("admin").open_tab("/people"), hebrew_names)
}

test "no screen lets a name that was saved before turn what's around it" with test_tabs {
  set_time_limit(5m)
  play_on_old_names(() => {
    expect_no_screen_turned(signed_in("ann"), stranger(), ["Bea {hebrew}"])
  })
}

test "no screen lets a name in Hebrew turn what's around it" with test_tabs {
  set_time_limit(5m)
  play(() => {
    names = List.filled_by(3, i => "{hebrew} {i}")
    host = joined_as("ann", names[0])
    host.send(Server.teams.start(names[1]))
    expect_no_screen_turned(host, joined_as("bo", names[2]), names)
  })
}
