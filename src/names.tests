// What a person's or a team's name may hold, and how it's shown.
import json
import test_tabs { BrowserTab, css, in_row, open_tab }
import server/scenarios { TestClient, checkpoint, stored_rows, wait }
import ../share/puzzle { Puzzle }
import ./account { joined, joined_as, mailed_code, signed_in, signed_in_at }
import ./games { dozen_in_three, my_game, play_alone, take_turn }
import ./main { play }
import ./old_stores { play_on_old }
import ./people
import ./standings
import ./lobby
import ./talk
import ./teams { founder, move_to_team, my_team }
import ./trays { close_tray, post_tray }

with scenarios

const refusal = "That name has a character that can't be used."
const strangers_address = "moc.elpmaxe@htims.de"

// Whether the form says so beside this field, which still has the name.
fn is_refused_at(tab: BrowserTab, field: Str, name: Str, reason: Str = refusal) -> Bool {
  tab.has_text(css("div:has(> label > [name=name])"), reason) and tab.value(field) == name
}

fn try_joining(name: Str, address: Str) -> BrowserTab {
  visitor = open_tab("/")
  visitor.click("Create an account")
  visitor.type("Email", address)
  visitor.type("Name", name)
  visitor.type("Password", "a-password")
  visitor.click("Join")
  visitor
}

fn try_inviting(name: Str, address: Str) -> BrowserTab {
  office = signed_in("admin").open_tab("/people")
  office.type("Their name", name)
  office.type("Their email", address)
  office.click("Invite")
  office
}

// Names that are refused where `limit` characters are allowed, each with the reason that's given.
fn misfits(limit: Int) -> List<(Text, Text)> {
  (too_long, reason) = ("é".repeat(limit + 1), "Enter a name of up to {limit} characters.")
  [(too_long, reason), (" ", reason), ("{too_long}\u{202E}", refusal)]
}

test "a person's name isn't blank, and has up to 100 characters" with test_tabs {
  play(() => {
    (name, reason) = misfits(100)[each(0..3)]
    expect is_refused_at(try_joining(name, "ann@example.com"), "Name", name, reason)
    expect is_refused_at(try_inviting(name, "bo@example.com"), "Their name", name, reason)

    (longest, since) = ("é".repeat(100), checkpoint())
    visitor = try_joining(longest, "ann@example.com")
    visitor.type("Code", mailed_code("ann", since))
    visitor.click("Join")
    expect try_inviting(longest, "bo@example.com").texts(css(".name")).sorted()
      == ["Admin", longest, longest]
  })
}

test "a team's name isn't blank, and has up to 40 characters" with test_tabs {
  play(() => {
    tab = joined("ann").open_tab("/teams")
    for (name, reason) in misfits(40) {
      tab.type("Team name", name)
      tab.click("Start the team")
      expect is_refused_at(tab, "Team name", name, reason)
    }

    tab.type("Team name", "é".repeat(40))
    tab.click("Start the team")
    expect tab.texts(css(".card h2")) == ["é".repeat(40)]
  })
}

test "nobody joins, or is invited, with a name that would turn their address round" with test_tabs {
  play(() => {
    (name, since) = ("Ed Smith \u{202E}", checkpoint())
    visitor = try_joining(name, strangers_address)
    expect is_refused_at(visitor, "Name", name) and visitor.value("Email") == strangers_address

    office = try_inviting(name, strangers_address)
    expect is_refused_at(office, "Their name", name)
    expect office.value("Their email") == strangers_address

    wait(1m)
    expect since.outgoing_calls("MAIL").is_empty() and stored_rows("names").size == 1
  })
}

test "on People, an address has a line of its own, which no name can pass for" with test_tabs {
  play(() => {
    _ = joined_as("ed.smith", "Ed Smith")
    admin = signed_in("admin")
    admin.send(Server.people.invite("Ed Smith (ed.smith@example.com)", "x@example.org", :player))
    tab = admin.open_tab("/people")
    expect tab.texts(in_row("Ed Smith", css(".address"))) == ["ed.smith@example.com"]
    expect tab.texts(in_row("Ed Smith (ed.smith@example.com)", css(".address")))
      == ["x@example.org"]
    for width in [1280, 320] {
      tab.resize(width, 800)
      addresses = tab.bounding_boxes(css(".address"))
      for i, name in tab.bounding_boxes(css(".name")) {
        expect addresses[i].y >= name.y + name.height
      }
    }
  })
}

// These go as JSON, since a call's own types wouldn't hold them.
test "a name that could pass for another's, or for none, is refused for a team and for a person" {
  play(() => {
    (_, admin) = (founder("ann", "Owls"), signed_in("admin"))
    names: [Str] = [
      "Owls\u{FFF9}", "Owls\u{FFFC}", "Owls\u{2800}", "Owls\u{1D159}", "\u{2800}", "\u{202E}slwO",
      "Ants\u{202E}", "Ants\u{2067}", "Two\nlines", "Two\u{2028}lines", "Two\twords", "\t",
    ]
    for name in names {
      named = `"name": ` + json.encode(name)
      person = named + `, "email": "bo@example.com"`
      for reply in [
        admin.post("/_calls/teams/start", "\{{named}}"),
        admin.post("/_calls/people/invite", "\{{person}, \"role\": \"player\"}"),
        scenarios.anonymous()
          .post("/_calls/account/join", "\{{person}, \"password\": \"a-password\"}"),
      ] {
        expect reply.contains(refusal) and reply.text_at("field") == "name"
      }
    }

    expect stored_rows("teams").size == 1 and stored_rows("names").size == 2
  })
}

test "the form for starting a team says why a name is refused, and keeps it" with test_tabs {
  play(() => {
    (_, tab) = (founder("ann", "Owls"), joined("mal").open_tab("/teams"))
    for (name, reason) in [
      ("Owls\u{2800}", refusal),
      ("Owls\u{200B}", "Another team has that name."),
      ("\u{3164}", "Enter a name that can be seen."),
    ] {
      tab.type("Team name", name)
      tab.click("Start the team")
      expect is_refused_at(tab, "Team name", name, reason)
    }
  })
}

test "names in other scripts, and with emoji, are accepted and shown as typed" with test_tabs {
  play(() => {
    name = each(
      "ינשופים",
      "Zoë's 2nd XI",
      "می\u{200C}خواهم",
      "Fam \u{1F468}\u{200D}\u{1F469}\u{200D}\u{1F467}",
    )
    tab = joined_as("ann", name).open_tab("/teams")
    tab.type("Team name", name)
    tab.click("Start the team")
    expect tab.texts(css(".card h2, .members li > div")) == [name, name]
  })
}

// ## Names that were saved before

fn stranger() -> TestClient { signed_in_at(strangers_address) }

test "people and teams whose names an older release let through keep their results, and play on" {
  play_on_old(:unchecked_names, () => {
    (ann, newcomer) = (signed_in("ann"), stranger())
    closed = ann.send(Server.lobby.closed(none)).trays[0].tray.id
    standings = ann.send(Server.standings.of_tray(closed)) else panic("it has closed")
    expect standings.map(it => "{it.place else 0} {it.team_name[..4]} {it.weighings}")
      == ["1 Ants 3", "1 Bees 3", "1 Foxe 3", "1 Owls 3"]

    tray = post_tray("Another")
    for mailbox in ["ann", "bea", "cy", "di", "mal"] {
      player = signed_in(mailbox)
      play_alone(player, tray, dozen_in_three)
      expect my_game(player, tray).review.culprit == 3
    }

    newcomer.send(Server.teams.ask_to_join(my_team(ann).id))
    ann.send(Server.teams.let_in(my_team(ann).applicants[0].id))
    expect my_team(newcomer).id == my_team(ann).id
  })
}

test "saved names leave the winners, a review and an address the right way round" with test_tabs {
  play_on_old(:unchecked_names, () => {
    tab = signed_in("admin").open_tab("/")
    expect tab.texts(css(".winners")) == ["Ants, Bees, Foxes, and Owls"]
    tab.click("A dozen")
    tab.click("Review Ants")
    expect tab.is_visible("Ants found it in 3 weighings, on par.")
    tab.click("People")
    expect tab.texts(in_row(strangers_address, css(".name"))) == ["Ed Smith"]
  })
}

// ## On every screen

// Two Hebrew letters. They pull digits, commas and other such names around them into their order.
const hebrew = "\u{5D0}\u{5D1}"

// The elements in which a name may have a line or a box to itself.
const own_lines =
  "h1, h2, .name, .queue span, .members div, .applicants span, .list strong, td strong"

// How often `text` has Hebrew that isn't set apart, between Unicode's U+2068 and U+2069.
fn loose_hebrew(text: Str) -> Int {
  loose = text.split_text("\u{2069}").list().map(part => Text(part.cut_text("\u{2068}").0))
  loose.join(" ").split_text(hebrew).list().size - 1
}

fn expect_nothing_turned(tab: BrowserTab, hebrew_names: [Text]) {
  (page, title) = (tab.texts(css("body")).join(""), tab.title())
  for char in "\u{202A}\u{202B}\u{202C}\u{202D}\u{202E}\u{2066}\u{2067}".chars {
    expect not page.contains("{char}") and not title.contains("{char}")
  }

  expect page.split_text("\u{2068}").list().size == page.split_text("\u{2069}").list().size
  expect loose_hebrew(page) == tab.texts(css(own_lines)).count(text => hebrew_names.has(text))
  expect loose_hebrew(title) == 0 or hebrew_names.has(title)
}

// Takes two people through each state in which a screen names one of them, or the first one's team.
fn expect_no_screen_turned(host: TestClient, mate: TestClient, hebrew_names: [Text]) {
  (tray, lost) = (post_tray("Another"), post_tray("Lost", Puzzle { size: 4 }))
  team_page = "/teams/{my_team(host).id}"
  tabs = [host.open_tab("/"), mate.open_tab("/")]
  for stage in 0..8 {
    var paths: List<Text> = ["/", "/teams", "/trays/{tray}"]
    match stage {
      0 => mate.send(Server.teams.ask_to_join(my_team(host).id))
      1 => {
        play_alone(host, tray, dozen_in_three[..1])
        move_to_team(mate, host)
      }
      2 => {
        mate.send(Server.games.sit_down(tray))
        mate.send(Server.talk.say(tray, "Hello"))
      }
      3 => wait(10m)
      4 => mate.send(Server.teams.leave())
      5 => move_to_team(mate, host)
      6 => {
        for layout in dozen_in_three[1..] { take_turn(host, tray, layout) }
        play_alone(host, lost, [])
      }
      else => {
        for id in [tray, lost] {
          close_tray(id)
          paths.push("/trays/{id}{team_page}")
        }

        paths += ["/league", team_page]
      }
    }

    for tab in tabs {
      for path in paths {
        tab.visit(path)
        expect_nothing_turned(tab, hebrew_names)
      }
    }
  }

  tabs[0].visit("/teams")
  for button in ["Leave the team", css(".members button")] {
    tabs[0].click(button)
    expect_nothing_turned(tabs[0], hebrew_names)
    tabs[0].click("Cancel")
  }

  office = signed_in("admin").open_tab("/people")
  office.click("Disable ann@example.com")
  expect_nothing_turned(office, hebrew_names)
}

test "no screen lets a name that was saved before turn what's around it" with test_tabs {
  set_time_limit(5m)
  play_on_old(:unchecked_names, () => {
    expect_no_screen_turned(signed_in("ann"), stranger(), ["Bea {hebrew}"])
  })
}

test "no screen lets a name in Hebrew turn what's around it" with test_tabs {
  set_time_limit(5m)
  play(() => {
    names = List.filled_by(3, i => "{hebrew} {i}")
    host = joined_as("ann", names[0])
    host.send(Server.teams.start(names[1]))
    expect_no_screen_turned(host, joined_as("bo", names[2]), names)
  })
}
