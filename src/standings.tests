import test_tabs { css }
import server/scenarios { TestClient, wait }
import ../share/puzzle { Puzzle }
import ./account { joined, signed_in }
import ./games { dozen_in_four, dozen_in_three, owls_at_play, play_alone }
import ./main { play }
import ./teams { founder, id_of_team }
import ./trays { close_tray, post_tray }

with scenarios

// The Owls and the Foxes make par, the Moles need one more, and the Bats stop after a weighing.
// Returns the tray's id, with a client for the Moles and one for the Bats.
fn four_teams() -> (Text, TestClient, TestClient) {
  tray = post_tray("A dozen")
  (mole, bat) = (founder("mo", "Moles"), founder("bea", "Bats"))
  play_alone(mole, tray, dozen_in_four)
  play_alone(bat, tray, ["LR.........."])
  play_alone(founder("ann", "Owls"), tray, dozen_in_three)
  play_alone(founder("cy", "Foxes"), tray, dozen_in_three)
  (tray, mole, bat)
}

test "while a tray is open, only a team that has solved it sees any scores" {
  play(() => {
    (tray, mole, bat) = four_teams()
    for outsider in [bat, joined("di"), signed_in("admin")] {
      expect outsider.send(Server.standings.of_tray(tray)) is none
    }

    standings = mole.send(Server.standings.of_tray(tray)) else panic("they've solved it")
    expect standings.map(it => it.team_name) == ["Foxes", "Owls", "Moles"]
  })
}

test "there are no standings for a tray that doesn't exist" {
  play(() => {
    expect joined("ann").send(Server.standings.of_tray("missing")) fails e and e.kind is :not_found
  })
}

test "ties share a place, and a team that didn't finish has none" with test_tabs {
  play(() => {
    (tray, mole, _) = four_teams()
    wait(24h + 5s)
    tab = mole.open_tab("/trays/{tray}")
    expect tab.texts(css("tbody .place")) == ["1", "1", "3", "–"]
    expect tab.texts(css("tbody strong")) == ["Foxes", "Owls", "Moles", "Bats"]
    expect tab.texts(css("tbody .score")) == ["3", "3", "4", "1"]
    expect tab.texts(css("tbody .against-par")) == ["on par", "on par", "1 over par", "unsolved"]
    expect tab.texts(css("tbody tr:has(.mine) strong")) == ["Moles"]

    tab.click("Review Owls")
    expect tab.is_visible("Owls found it in 3 weighings, on par.")
    tab.back()
    tab.click("See a perfect game")
    expect tab.count(css(".round")) == 3
  })
}

test "a team that weighed nothing is listed as unsolved, and one that never began isn't"
    with test_tabs {
  play(() => {
    (ann, _, tray) = owls_at_play()
    (cy, unplayed) = (founder("cy", "Foxes"), post_tray("Four", Puzzle { size: 4 }))
    for id in [copy tray, copy unplayed] { close_tray(id) }
    tab = cy.open_tab("/trays/{tray}")
    expect tab.texts(css("tbody :is(.place, strong, .score, .against-par)"))
      == ["–", "Owls", "0", "unsolved"]

    tab.click("Review Owls")
    expect tab.is_visible("The tray closed before Owls found the odd weight.")
    expect tab.is_visible("Nothing was weighed.")
    tab.visit("/trays/{tray}/teams/{id_of_team(ann, "Foxes")}")
    expect tab.texts(css("h1")) == ["That team didn't play."]
    tab.visit("/trays/{unplayed}")
    expect tab.is_visible("No team played this tray.")
  })
}

test "the standings so far have no links to reviews" with test_tabs {
  play(() => {
    (tray, mole, bat) = four_teams()
    tab = mole.open_tab("/trays/{tray}")
    expect tab.is_visible("Standings so far") and tab.texts(css("tbody .place")) == ["1", "1", "3"]
    expect not tab.is_visible("Review Owls") and not tab.is_visible("See a perfect game")
    expect not bat.open_tab("/trays/{tray}").is_visible("Standings so far")
  })
}

test "a team keeps its place after its last member has left" {
  play(() => {
    (ann, tray) = (founder("ann", "Owls"), post_tray("A dozen"))
    play_alone(ann, tray, dozen_in_three)
    ann.send(Server.teams.leave())
    expect ann.send(Server.standings.of_tray(tray)) is none
    wait(24h + 5s)
    expect ann.send(Server.standings.of_tray(tray))?.first()?.team_name == "Owls"
  })
}
