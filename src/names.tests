// What a person's or a team's name may hold, and how it's shown.
import test_tabs { BrowserTab, css, in_row, open_tab }
import server/scenarios { TestClient, checkpoint, stored_rows, wait }
import ./account { joined, joined_as, signed_in }
import ./games { dozen_in_three, my_game, play_alone }
import ./main { play }
import ./people
import ./standings
import ./lobby
import ./teams { my_team }
import ./trays { post_tray }

with scenarios

const refusal = "That name has a character that can't be used."
const strangers_address = "moc.elpmaxe@htims.de"

// Whether the form says so beside this field, which still has the name.
fn is_refused_at(tab: BrowserTab, field: Str, name: Str) -> Bool {
  tab.has_text(css("div:has(> label > [name=name])"), refusal) and tab.value(field) == name
}

test "nobody joins, or is invited, with a name that would turn their address round" with test_tabs {
  play(() => {
    (name, since) = ("Ed Smith \u{202E}", checkpoint())
    visitor = open_tab("/")
    visitor.click("Create an account")
    visitor.type("Email", strangers_address)
    visitor.type("Name", name)
    visitor.type("Password", "a-password")
    visitor.click("Join")
    expect is_refused_at(visitor, "Name", name) and visitor.value("Email") == strangers_address

    office = signed_in("admin").open_tab("/people")
    office.type("Their name", name)
    office.type("Their email", strangers_address)
    office.click("Invite")
    expect is_refused_at(office, "Their name", name)
    expect office.value("Their email") == strangers_address

    wait(1m)
    expect since.outgoing_calls("MAIL").is_empty() and stored_rows("names").size == 1
  })
}

test "on People, an address has a line of its own, which no name can pass for" with test_tabs {
  play(() => {
    _ = joined_as("ed.smith", "Ed Smith")
    admin = signed_in("admin")
    admin.send(Server.people.invite("Ed Smith (ed.smith@example.com)", "x@example.org", :player))
    tab = admin.open_tab("/people")
    expect tab.texts(in_row("Ed Smith", css(".address"))) == ["ed.smith@example.com"]
    expect tab.texts(in_row("Ed Smith (ed.smith@example.com)", css(".address")))
      == ["x@example.org"]
    for width in [1280, 320] {
      tab.resize(width, 800)
      addresses = tab.bounding_boxes(css(".address"))
      for i, name in tab.bounding_boxes(css(".name")) {
        expect addresses[i].y >= name.y + name.height
      }
    }
  })
}

// ## Names that were saved before

// A store that was saved in a scene, by the last release that took any character in a name.
// - Ann + U+202E is the Ants + U+202E, Cy is the Foxes, and Di is the Owls.
// - Bea + U+2029 + two Hebrew letters is the Bees + U+2069 + U+202E.
// - Those four won "A dozen" in three weighings, and it has closed. Mal is the Owls + U+2800.
// - Ed Smith has ed.smith@example.com, and the stranger is "Ed Smith " + U+202E.
const old_names = embed "old_names/"

fn play_on_old_names(scene: fn()) {
  scenarios.run(main.main, autostart: false, () => {
    for (name, bytes) in old_names { scenarios.write_file("data/{name}", bytes) }
    scenarios.wait(48h)  // By then it has forgotten the keys of its own scene's calls.
    scenarios.start([])
    scene()
  })
}

fn stranger() -> TestClient {
  signing_in = Server.account.sign_in(strangers_address, "a-password")
  scenarios.as_user("stranger").with_login(scenarios.anonymous().post_call(signing_in))
}

test "people and teams whose names an older release let through keep their results, and play on" {
  play_on_old_names(() => {
    (ann, newcomer) = (signed_in("ann"), stranger())
    closed = ann.send(Server.lobby.closed(none)).trays[0].tray.id
    standings = ann.send(Server.standings.of_tray(closed)) else panic("it has closed")
    expect standings.map(it => "{it.place else 0} {it.team_name[..4]} {it.weighings}")
      == ["1 Ants 3", "1 Bees 3", "1 Foxe 3", "1 Owls 3"]

    tray = post_tray("Another")
    for mailbox in ["ann", "bea", "cy", "di", "mal"] {
      player = signed_in(mailbox)
      play_alone(player, tray, dozen_in_three)
      expect my_game(player, tray).review.culprit == 3
    }

    newcomer.send(Server.teams.ask_to_join(my_team(ann).id))
    ann.send(Server.teams.let_in(my_team(ann).applicants[0].id))
    expect my_team(newcomer).id == my_team(ann).id
  })
}

test "saved names leave the winners, a review and an address the right way round" with test_tabs {
  play_on_old_names(() => {
    tab = signed_in("admin").open_tab("/")
    expect tab.texts(css(".winners")) == ["Ants, Bees, Foxes, and Owls"]
    tab.click("A dozen")
    tab.click("Review Ants")
    expect tab.is_visible("Ants found it in 3 weighings, on par.")
    tab.click("People")
    expect tab.texts(in_row(strangers_address, css(".name"))) == ["Ed Smith"]
  })
}
