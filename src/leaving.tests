// What becomes of a game when someone leaves its team, is removed from it or is disabled.
import calls { Seen }
import test_tabs { css }
import server/scenarios { TestClient, wait }
import ../share/puzzle { pans }
import ./account { signed_in }
import ./games { dozen_in_three, my_game, queue, take_turn, this_turn }
import ./main { play }
import ./people { id_of }
import ./teams { founder, id_of_team, move_to_team, my_team, recruit }
import ./trays { post_tray }
import ./talk
import ./lobby
import ./review

with scenarios

pub data Cast { ann: TestClient, bo: TestClient, cy: TestClient, di: TestClient, tray: Text }

// Ann, Bo and Di joined the Owls in that order, and Cy is the Foxes. Ann has made the first
// weighing on a dozen weights, and it's Bo's turn.
pub fn at_bos_turn() -> Cast {
  (ann, cy, tray) = (founder("ann", "Owls"), founder("cy", "Foxes"), post_tray("A dozen"))
  (bo, di) = (recruit("bo", ann), recruit("di", ann))
  ann.send(Server.games.sit_down(tray))
  take_turn(ann, tray, dozen_in_three[0])
  Cast { ann, bo, cy, di, tray }
}

test "someone who was removed or has left can't watch or play the team's game" with test_tabs {
  play(() => {
    Cast { ann, bo, cy, di: _, tray } = at_bos_turn()
    (tab, his_turn) = (bo.open_tab("/trays/{tray}"), this_turn(bo, tray))
    expect tab.is_visible("Your turn")
    if each(true, false) { ann.send(Server.teams.remove(my_team(ann).members[1].id)) }
    move_to_team(bo, cy)
    expect queue(ann, tray) == ["di", "ann"]
    ann.send(Server.talk.say(tray, "Try A B E against C F I"))
    wait(3s)

    expect tab.count(css(".playing, .round, .messages")) == 0
    expect bo.send(Server.games.mine(tray)) is not :seated(_)
    expect bo.send(Server.talk.latest(tray)).is_empty()
    expect bo.send(Server.lobby.open()) == cy.send(Server.lobby.open())
    reviewing = Server.review.of_team(tray, id_of_team(bo, "Owls"))
    expect bo.send(reviewing) fails e and e.kind is :forbidden

    for turn in [his_turn, this_turn(ann, tray)] {
      for call in [
        Server.games.weigh(turn, pans("L........R..")),
        Server.games.end_turn(turn),
        Server.talk.say(tray, "Hello"),
        Server.talk.suggest(tray, pans("L........R..")),
      ] {
        expect bo.send(call) fails e and e.message == "You aren't playing this tray."
      }
    }

    expect my_game(ann, tray).review.weighers == ["ann"]
  })
}

pub fn disable(name: Str) {
  admin = signed_in("admin")
  admin.send(Server.people.set_disabled(id_of(admin, name), true))
}

pub fn end_turn(player: TestClient, tray_id: Str) {
  player.send(Server.games.end_turn(this_turn(player, tray_id)))
}

test "when the player whose turn it is is disabled, the next one's begins with a fresh ten minutes" {
  play(() => {
    Cast { ann, bo: _, cy: _, di, tray } = at_bos_turn()
    wait(9m)
    disable("bo")
    expect queue(ann, tray) == ["di", "ann"]
    if each(true, false) { return take_turn(di, tray, dozen_in_three[1]) }

    for pause in [2m, 470s] {
      wait(pause)
      expect end_turn(ann, tray) fails e and e.message.contains("ten minutes")
    }

    wait(10s)
    end_turn(ann, tray)
    expect queue(ann, tray) == ["ann", "di"]
  })
}
