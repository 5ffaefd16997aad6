import server/scenarios { wait }
import ../share/puzzle { Puzzle }
import ./account { joined, signed_in }
import ./games { dozen_in_three, my_game, owls_at_play, play_alone, take_turn }
import ./inquiry { played }
import ./main { play }
import ./teams { founder, id_of_team, recruit }

test "each round says what every answer would have kept, and what it ruled out" {
  review = of_inquiry(played(Puzzle { size: 12 }, dozen_in_three))
  expect review.rounds.map(round => round.choices.map(it => it.kept))
    == [[8, 8, 8], [3, 3, 2], [1, 1, 1]]
  expect review.rounds.map(round => Int(round.ruled_out.size)) == [16, 5, 2]
  expect review.rounds[2].ruled_out
    == [Explanation { weight: 6, fault: :light }, Explanation { weight: 7, fault: :light }]
}

test "until the tray closes, only a game's own players can review it" with scenarios {
  play(() => {
    (ann, _, tray) = owls_at_play()
    take_turn(ann, tray, "LR..........")
    finished = founder("cy", "Foxes")
    play_alone(finished, tray, dozen_in_three)
    outsiders = [copy finished, joined("di"), signed_in("admin"), recruit("unseated", ann)]
    reviewing = Server.review.of_team(tray, id_of_team(finished, "Owls"))

    expect ann.send(reviewing).review == my_game(ann, tray).review
    for outsider in outsiders {
      expect outsider.send(reviewing) fails e and e.message.contains("once the tray has closed")
      expect outsider.send(Server.review.of_par(tray)) fails e and e.kind is :forbidden
    }

    wait(24h)
    for outsider in outsiders {
      expect outsider.send(reviewing).review.weighers == ["ann"]
      expect outsider.send(Server.review.of_par(tray)).rounds.size == 3
    }
  })
}
