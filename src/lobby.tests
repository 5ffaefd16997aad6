import test_tabs { css }
import server/scenarios { TestClient, wait }
import ../share/puzzle { Puzzle }
import ./account { joined, joined_as }
import ./games {
  already_solved, dozen_in_four, dozen_in_three, owls_at_play, play_alone, take_turn, winning_line,
}
import ./main { play }
import ./teams { founder, move_to_team, recruit }
import ./trays { close_tray, post_tray }

with scenarios, test_tabs

pub fn open_titles(player: TestClient) -> List<Text> {
  player.send(Server.lobby.open()).map(it => "{it.tray.wording.title}")
}

pub fn closed_titles(player: TestClient) -> List<Text> {
  player.send(Server.lobby.closed(none)).trays.map(it => "{it.tray.wording.title}")
}

test "each open tray says how the player's own game stands, and the soonest to close is first" {
  play(() => {
    ann = founder("ann", "Owls")
    play_alone(ann, post_tray("Done", term: :month), dozen_in_four)
    bo = recruit("bo", ann)
    mine = post_tray("Mine", Puzzle { size: 4 }, :day)
    his = post_tray("His", Puzzle { size: 5 }, :week)
    _ = post_tray("Fresh", Puzzle { size: 6 }, :hour)
    for tray in [copy mine, his] { bo.send(Server.games.sit_down(tray)) }
    take_turn(bo, mine, "LR..")
    play_alone(founder("cy", "Foxes"), mine, [])

    tab = ann.open_tab("/")
    expect tab.texts(css(".tray-cards h2")) == ["Fresh", "Mine", "His", "Done"]
    expect tab.texts(css(".tray-cards .badge"))
      == ["Not begun", "Your turn", "Waiting for bo", "Solved in 4"]
    expect tab.texts(css(".team-count")) == ["No teams yet", "2 teams", "1 team", "1 team"]
  })
}

fn badges(player: TestClient) -> List<Text> {
  tab = player.open_tab("/")
  shown = tab.texts(css(".tray-cards .badge"))
  tab.close()
  shown
}

test "someone who comes after the win is told that their team has begun, until they leave it" {
  play(() => {
    (ann, tray) = (founder("ann", "Owls"), post_tray("A dozen"))
    play_alone(ann, tray, winning_line)
    di = recruit("di", ann)
    expect badges(di) == ["Your team has begun"]
    expect di.send(Server.games.sit_down(tray)) fails e and e.message == already_solved
    di.send(Server.teams.leave())
    di.send(Server.teams.start("Hares"))
    expect badges(di) == ["Not begun"]
  })
}

test "a leaver is told whom they played for, and sees the win once they're back in their seat" {
  play(() => {
    (ann, bo, tray) = owls_at_play()
    bo.send(Server.teams.leave())
    expect badges(bo) == ["Played for Owls"]
    play_alone(ann, tray, winning_line)
    move_to_team(bo, ann)
    expect badges(bo) == ["Your team has begun"]

    tab = bo.open_tab("/trays/{tray}")
    tab.click("Take a seat")
    expect tab.texts(css(".ruled-out"))[0]
      == "Ruled out 16: E F G H heavy; A B C D light; I J K L either way. That leaves 8."
    expect badges(bo) == ["Solved in 3"]
  })
}

test "a closed tray names its winners, and the player's place" {
  play(() => {
    (mole, tray) = (founder("mo", "Moles"), post_tray("A dozen"))
    _ = post_tray("Unplayed", Puzzle { size: 4 }, :hour)
    play_alone(mole, tray, dozen_in_four)
    play_alone(founder("ann", "Owls"), tray, dozen_in_three)
    play_alone(founder("cy", "Foxes"), tray, dozen_in_three)
    wait(24h + 5s)

    tab = mole.open_tab("/")
    expect tab.is_visible("No tray is open just now.")
    expect tab.texts(css(".closed a")) == ["A dozen", "Unplayed"]
    expect tab.texts(css(".winners")) == ["Foxes and Owls", "Nobody solved it"]
    expect tab.texts(css(".closed .badge")) == ["Your place: 3"]
  })
}

test "older trays are on further pages" {
  play(() => {
    for number in 1..=12 { close_tray(post_tray("Tray {number}")) }
    tab = joined("ann").open_tab("/")
    expect tab.count(css(".closed a")) == 10
    tab.click("Older trays")
    expect tab.texts(css(".closed a")) == ["Tray 2", "Tray 1"]
  })
}

test "waiting for a teammate with a long name fits a phone" {
  play(() => {
    (ann, tray) = (founder("ann", "Owls"), post_tray("A dozen"))
    mate = joined_as("max", "Maximiliana Wilhelmina Montgomery-Featherstonehaugh")
    move_to_team(mate, ann)
    mate.send(Server.games.sit_down(tray))
    tab = ann.open_tab("/")
    tab.resize(360, 740)
    expect not tab.overflows_horizontally(css("html"))
  })
}
