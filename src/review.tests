import test_tabs { css }
import server/scenarios { wait }
import ../share/puzzle { Puzzle }
import ./account { joined, signed_in }
import ./games { dozen_in_three, my_game, owls_at_play, play_alone, take_turn }
import ./inquiry { played }
import ./main { play }
import ./teams { founder, id_of_team, recruit }
import ./trays { post_tray }

test "each round says what every answer would have kept, and what it ruled out" {
  review = of_inquiry(played(Puzzle { size: 12 }, dozen_in_three))
  expect review.rounds.map(round => round.choices.map(it => it.kept))
    == [[8, 8, 8], [3, 3, 2], [1, 1, 1]]
  expect review.rounds.map(round => Int(round.ruled_out.size)) == [16, 5, 2]
  expect review.rounds[2].ruled_out
    == [Explanation { weight: 6, fault: :light }, Explanation { weight: 7, fault: :light }]
}

test "until the tray closes, only a game's own players can review it" with scenarios {
  play(() => {
    (ann, _, tray) = owls_at_play()
    take_turn(ann, tray, "LR..........")
    finished = founder("cy", "Foxes")
    play_alone(finished, tray, dozen_in_three)
    outsiders = [copy finished, joined("di"), signed_in("admin"), recruit("unseated", ann)]
    reviewing = Server.review.of_team(tray, id_of_team(finished, "Owls"))

    expect ann.send(reviewing).review == my_game(ann, tray).review
    for outsider in outsiders {
      expect outsider.send(reviewing) fails e and e.message.contains("once the tray has closed")
      expect outsider.send(Server.review.of_par(tray)) fails e and e.kind is :forbidden
    }

    wait(24h + 5s)
    for outsider in outsiders {
      expect outsider.send(reviewing).review.weighers == ["ann"]
      expect outsider.send(Server.review.of_par(tray)).rounds.size == 3
    }
  })
}

test "a review shows each weighing, and what it ruled out" with scenarios, test_tabs {
  play(() => {
    (ann, bo, tray) = owls_at_play()
    take_turn(ann, tray, dozen_in_three[0])
    take_turn(bo, tray, dozen_in_three[1])
    tab = ann.open_tab("/trays/{tray}")
    expect tab.texts(css(".byline")) == ["Weighing 1, by ann", "Weighing 2, by bo"]
    expect tab.texts(css(".round h3")) == [
      "A B C D against E F G H, and the left pan sank",
      "A B E against C F I, and the pans stayed level",
    ]
    expect tab.texts(css(".ruled-out")) == [
      "Ruled out 16: E F G H heavy; A B C D light; I J K L either way. That leaves 8.",
      "Ruled out 5: A B C heavy; E F light. That leaves 3.",
    ]

    expect tab.texts(css(".round:last-child .kept")) == ["keeps 3", "keeps 3", "keeps 2"]
    expect tab.texts(css(".given dt")) == ["Left sinks", "Level"]
    expect tab.texts(css(".round:last-child .if-heavy .cut")) == ["A", "B", "C"]
    expect tab.texts(css(".round:last-child .if-light .cut")) == ["E", "F"]
    expect tab.texts(css(".round:last-child .fits")) == ["D", "G", "H"]
    bar = tab.attribute(css(".round:last-child .choices > :last-child .bar span"), "style")
    expect bar?.contains("width: 25%") == true

    take_turn(ann, tray, dozen_in_three[2])
    tab.reload()
    expect tab.is_visible("It's D, and it's heavy")
  })
}

test "a link to a review works for others once the tray has closed" with scenarios, test_tabs {
  play(() => {
    (ann, bo, tray) = (founder("ann", "Owls"), joined("bo"), post_tray("Four", Puzzle { size: 4 }))
    play_alone(ann, tray, ["LLRR", "LR..", "..LR"])
    address = "/trays/{tray}/teams/{id_of_team(bo, "Owls")}"
    early = bo.open_tab(address)
    expect early.is_visible("You can see that once the tray has closed.")
    early.close()
    wait(24h + 5s)
    tab = bo.open_tab(address)
    expect tab.is_visible("It's D, and it's light")
    expect tab.is_visible("Owls found it in 3 weighings, 1 over par.")
    tab.visit("/trays/{tray}/par")
    expect tab.is_visible("It's D, whether heavy or light")
    expect tab.is_visible("A perfect player found it in 2 weighings, on par.")
  })
}
