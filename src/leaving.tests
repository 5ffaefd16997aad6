// What becomes of a game when someone leaves its team, is removed from it or is disabled.
import calls { Seen }
import tasks
import test_tabs { css }
import server/scenarios { TestClient, kill, start, wait }
import ../share/puzzle { Puzzle, pans }
import ./account { signed_in }
import ./games {
  dozen_in_three, my_game, owls_at_play, pass_or_skip, play_alone, queue, take_turn, this_turn,
}
import ./main { play }
import ./old_stores { old_onlooker, play_on_old }
import ./people { disable }
import ./teams { ask, founder, id_of_team, move_to_team, my_team, recruit }
import ./trays { close_tray, post_tray }
import ./talk
import ./lobby
import ./review
import ./standings

with scenarios

pub data Cast { ann: TestClient, bo: TestClient, cy: TestClient, di: TestClient, tray: Text }

// Ann, Bo and Di joined the Owls in that order, and Cy is the Foxes. Ann has made the first
// weighing on a dozen weights, and it's Bo's turn.
pub fn at_bos_turn() -> Cast {
  (ann, cy, tray) = (founder("ann", "Owls"), founder("cy", "Foxes"), post_tray("A dozen"))
  (bo, di) = (recruit("bo", ann), recruit("di", ann))
  ann.send(Server.games.sit_down(tray))
  take_turn(ann, tray, dozen_in_three[0])
  Cast { ann, bo, cy, di, tray }
}

fn as_former_owl(listed: [lobby.OpenTray]) -> List<lobby.OpenTray> {
  listed.map(it => lobby.OpenTray { ..it, progress: :played_for("Owls") })
}

test "someone who was removed or has left can't watch or play the team's game" with test_tabs {
  play(() => {
    Cast { ann, bo, cy, di: _, tray } = at_bos_turn()
    (tab, his_turn) = (bo.open_tab("/trays/{tray}"), this_turn(bo, tray))
    expect tab.is_visible("Your turn")
    if each(true, false) { ann.send(Server.teams.remove(my_team(ann).members[1].id)) }
    move_to_team(bo, cy)
    expect queue(ann, tray) == ["di", "ann"]
    ann.send(Server.talk.say(tray, "Try A B E against C F I"))
    wait(3s)

    expect tab.count(css(".playing, .round, .messages")) == 0
    expect bo.send(Server.games.mine(tray)) is not :seated(_)
    expect bo.send(Server.talk.latest(tray)).is_empty()
    expect bo.send(Server.lobby.open()) == as_former_owl(cy.send(Server.lobby.open()))
    reviewing = Server.review.of_team(tray, id_of_team(bo, "Owls"))
    expect bo.send(reviewing) fails e and e.kind is :forbidden

    for turn in [his_turn, this_turn(ann, tray)] {
      for call in [
        Server.games.weigh(turn, pans("L........R..")),
        Server.games.end_turn(turn),
        Server.talk.say(tray, "Hello"),
        Server.talk.suggest(tray, pans("L........R..")),
      ] {
        expect bo.send(call) fails e and e.message == "You aren't playing this tray."
      }
    }

    expect my_game(ann, tray).review.weighers == ["ann"]
  })
}

test "when the player whose turn it is is disabled, the next one's begins with a fresh ten minutes" {
  play(() => {
    Cast { ann, bo: _, cy: _, di, tray } = at_bos_turn()
    wait(9m)
    disable("bo")
    expect queue(ann, tray) == ["di", "ann"]
    if each(true, false) { return take_turn(di, tray, dozen_in_three[1]) }

    for pause in [2m, 470s] {
      wait(pause)
      expect pass_or_skip(ann, tray) fails e and e.message.contains("ten minutes")
    }

    wait(10s)
    pass_or_skip(ann, tray)
    expect queue(ann, tray) == ["ann", "di"]
  })
}

test "when someone else leaves, the turn goes on as it was" {
  play(() => {
    Cast { ann, bo: _, cy: _, di, tray } = at_bos_turn()
    wait(5m)
    turn = this_turn(ann, tray)
    di.send(Server.teams.leave())
    expect queue(ann, tray) == ["bo", "ann"]
    wait(290s)
    expect not my_game(ann, tray).may_skip
    wait(10s)
    ann.send(Server.games.end_turn(turn))
    expect queue(ann, tray) == ["ann", "bo"]
  })
}

test "a skip that was meant for someone who has just left doesn't end the next turn" {
  play(() => {
    Cast { ann, bo, cy: _, di, tray } = at_bos_turn()
    wait(10m)
    his_turn = this_turn(di, tray)
    bo.send(Server.teams.leave())
    expect di.send(Server.games.end_turn(his_turn)) fails e and e.message.contains("turn is over")
    expect queue(ann, tray) == ["di", "ann"]
  })
}

test "a leaver is shown no win or score until the tray closes, and is then listed with the team" {
  play(() => {
    Cast { ann: _, bo, cy, di, tray } = at_bos_turn()
    take_turn(bo, tray, dozen_in_three[1])
    expect my_game(bo, tray).fitting.size == 3
    bo.send(Server.teams.leave())
    take_turn(di, tray, dozen_in_three[2])
    expect my_game(di, tray).review.culprit == 3
    expect bo.send(Server.games.mine(tray)) == :played_for("Owls")
    expect bo.send(Server.standings.of_tray(tray)) is none
    expect bo.send(Server.lobby.open()) == as_former_owl(cy.send(Server.lobby.open()))

    close_tray(tray)
    some([owls]) = bo.send(Server.standings.of_tray(tray)) else panic("one team played")
    expect (owls.place, owls.weighings) == (1, 3) and owls.players == ["ann", "bo", "di"]
    expect bo.send(Server.review.of_team(tray, owls.team_id)).review.weighers == ["ann", "bo", "di"]
  })
}

test "after the tray closes, a player reads the talk only while they're on the team" {
  play(() => {
    Cast { ann, bo, cy: _, di: _, tray } = at_bos_turn()
    ann.send(Server.talk.say(tray, "Try A B E against C F I"))
    if each(true, false) { bo.send(Server.teams.leave()) }
    close_tray(tray)
    bo.send(Server.teams.leave())
    expect bo.send(Server.talk.latest(tray)).is_empty()
    move_to_team(bo, ann)
    expect bo.send(Server.talk.latest(tray)).size == 1
  })
}

test "someone who is let back in plays again once they take a seat, at the back" with test_tabs {
  play(() => {
    Cast { ann, bo, cy: _, di: _, tray } = at_bos_turn()
    ann.send(Server.talk.say(tray, "Try A B E against C F I"))
    move_to_team(bo, ann)
    expect queue(ann, tray) == ["di", "ann"] and bo.send(Server.talk.latest(tray)).is_empty()
    expect bo.send(Server.talk.say(tray, "Hello")) fails e and e.kind is :forbidden

    tab = bo.open_tab("/trays/{tray}")
    expect tab.texts(css(".doorway p"))
      == ["You've played this tray for Owls. Take your seat again to carry on."]
    tab.click("Take a seat")
    bo.send(Server.games.sit_down(tray))
    tab.reload()
    expect tab.texts(css(".queue li > span:last-child")) == ["di", "ann", "bo"]
    expect tab.texts(css(".byline")) == ["Weighing 1, by ann"]
    expect tab.texts(css(".messages p")) == ["Try A B E against C F I"]
  })
}

// What they're told as they try to weigh, to end the turn and to write.
fn refusals(player: TestClient, turn: Seen<games.Turn>) -> List<Text> {
  moves = [
    Server.games.weigh(turn, pans("L........R..")),
    Server.games.end_turn(turn),
    Server.talk.say(turn.value.tray_id, "Hello"),
  ]

  moves.map(move => player.post_call(move).text_at("message"))
}

const not_playing: List<Text> = List.filled(3, "You aren't playing this tray.")
const already_won: List<Text> = List.filled(3, "Your team has already found the odd weight.")

test "no refusal tells someone who is let back in of the win, until they take their seat" {
  play(() => {
    (ann, bo, tray) = owls_at_play()
    move_to_team(bo, ann)
    expect refusals(bo, this_turn(ann, tray)) == not_playing
    play_alone(ann, tray, dozen_in_three)
    expect refusals(bo, this_turn(ann, tray)) == not_playing
    bo.send(Server.games.sit_down(tray))
    expect refusals(bo, this_turn(ann, tray)) == already_won
  })
}

test "someone who only looked on after the win is told of it when they try to play" {
  play_on_old(:unsaved_closings, () => {
    (_, di, tray) = old_onlooker()
    expect refusals(di, this_turn(di, tray)) == already_won
  })
}

test "someone who only looked on after the win can look just while they're on the team" {
  play_on_old(:unsaved_closings, () => {
    (ann, di, tray) = old_onlooker()
    di_id = my_team(ann).members[1].id
    di.send(Server.teams.leave())
    expect di.send(Server.games.mine(tray)) == :played_for("Owls")
    expect di.send(Server.standings.of_tray(tray)) is none
    ask(di, "Owls")
    ann.send(Server.teams.let_in(di_id))
    expect queue(di, tray) == ["ann"]
  })
}

test "a game that everyone has left waits for a member to take a seat" {
  play(() => {
    Cast { ann, bo, cy: _, di, tray } = at_bos_turn()
    (ed, fay) = (recruit("ed", ann), recruit("fay", ann))
    for player in [ann, bo, di] { player.send(Server.teams.leave()) }
    wait(1h)
    for member in [copy ed, copy fay] { member.send(Server.games.sit_down(tray)) }
    expect queue(ed, tray) == ["ed", "fay"] and not my_game(fay, tray).may_skip
    expect my_game(ed, tray).review.weighers == ["ann"] and my_game(ed, tray).fitting.size == 8
    take_turn(ed, tray, dozen_in_three[1])
  })
}

test "a leaver drops out of the team's game on every open tray, whether it's won or not" {
  play(() => {
    Cast { ann, bo, cy: _, di, tray } = at_bos_turn()
    later = post_tray("Later", Puzzle { size: 5 }, :week)
    won = post_tray("Won", Puzzle { size: 4 })
    play_alone(di, later, [])
    play_alone(ann, won, [])
    take_turn(ann, won, "LLRR")
    take_turn(bo, won, "LR..")
    take_turn(di, won, "..LR")
    expect bo.send(Server.standings.of_tray(won)) is not none
    bo.send(Server.teams.leave())
    expect [tray, later, copy won].map(id => queue(ann, id).join(" "))
      == ["di ann", "di ann", "ann di"]
    expect bo.send(Server.standings.of_tray(won)) is none
  })
}

test "a player who is left alone can still read the talk" with test_tabs {
  play(() => {
    (ann, bo, tray) = owls_at_play()
    bo.send(Server.talk.say(tray, "Thirds, surely"))
    bo.send(Server.teams.leave())
    expect ann.open_tab("/trays/{tray}").texts(css(".messages p")) == ["Thirds, surely"]
  })
}

test "a weighing that races its player's removal counts if it's accepted, and only then" {
  play(() => {
    Cast { ann, bo, cy: _, di, tray } = at_bos_turn()
    weighing = Server.games.weigh(this_turn(bo, tray), pans(dozen_in_three[1]))
    removal = Server.teams.remove(my_team(ann).members[1].id)
    simulate(only: [], () => {
      statuses = tasks.map_index(3, i => match i {
        0 => bo.post_call(weighing).status()
        1 => ann.post_call(removal).status()
        else => di.post_call(Server.teams.leave()).status()
      })

      weighers = my_game(ann, tray).review.weighers.join(" ")
      expect (statuses[0], weighers) is (200, "ann bo") | (403, "ann")
      expect statuses[1..] == [200, 200] and queue(ann, tray) == ["ann"]
    })
  })
}

test "a server that starts on older data unseats those who had already left" {
  play_on_old(:seated_leavers, () => {
    (ann, bo, di) = (signed_in("ann"), signed_in("bo"), signed_in("di"))
    tray = ann.send(Server.lobby.open())[0].tray.id
    expect bo.send(Server.games.mine(tray)) == :played_for("Owls")
    expect bo.send(Server.talk.latest(tray)).is_empty()
    expect ann.send(Server.talk.latest(tray)).size == 1
    expect queue(ann, tray) == ["di", "ann"] and not my_game(ann, tray).may_skip

    // Another start doesn't begin her turn again.
    wait(10m)
    kill()
    start([])
    expect my_game(ann, tray).may_skip

    take_turn(di, tray, dozen_in_three[1])
    wait(24h + 5s)
    expect bo.send(Server.standings.of_tray(tray))?.first()?.players.join(" ") == "ann bo di"
  })
}
