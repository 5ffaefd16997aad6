// What a person's or a team's name may hold, and how it's shown.
import server/scenarios { TestClient }
import ./account { signed_in }
import ./games { dozen_in_three, my_game, play_alone }
import ./main
import ./standings
import ./lobby
import ./teams { my_team }
import ./trays { post_tray }

with scenarios

// A store that was saved in a scene, by the last release that took any character in a name.
// - Ann + U+202E is the Ants + U+202E, Cy is the Foxes, and Di is the Owls.
// - Bea + U+2029 + two Hebrew letters is the Bees + U+2069 + U+202E.
// - Those four won "A dozen" in three weighings, and it has closed. Mal is the Owls + U+2800.
// - Ed Smith has ed.smith@example.com, and the stranger is "Ed Smith " + U+202E.
const old_names = embed "old_names/"
const strangers_address = "moc.elpmaxe@htims.de"

fn play_on_old_names(scene: fn()) {
  scenarios.run(main.main, autostart: false, () => {
    for (name, bytes) in old_names { scenarios.write_file("data/{name}", bytes) }
    scenarios.wait(48h)  // By then it has forgotten the keys of its own scene's calls.
    scenarios.start([])
    scene()
  })
}

fn stranger() -> TestClient {
  signing_in = Server.account.sign_in(strangers_address, "a-password")
  scenarios.as_user("stranger").with_login(scenarios.anonymous().post_call(signing_in))
}

test "people and teams whose names an older release let through keep their results, and play on" {
  play_on_old_names(() => {
    (ann, newcomer) = (signed_in("ann"), stranger())
    closed = ann.send(Server.lobby.closed(none)).trays[0].tray.id
    standings = ann.send(Server.standings.of_tray(closed)) else panic("it has closed")
    expect standings.map(it => "{it.place else 0} {it.team_name[..4]} {it.weighings}")
      == ["1 Ants 3", "1 Bees 3", "1 Foxe 3", "1 Owls 3"]

    tray = post_tray("Another")
    for mailbox in ["ann", "bea", "cy", "di", "mal"] {
      player = signed_in(mailbox)
      play_alone(player, tray, dozen_in_three)
      expect my_game(player, tray).review.culprit == 3
    }

    newcomer.send(Server.teams.ask_to_join(my_team(ann).id))
    ann.send(Server.teams.let_in(my_team(ann).applicants[0].id))
    expect my_team(newcomer).id == my_team(ann).id
  })
}
