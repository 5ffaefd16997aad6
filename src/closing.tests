// A tray that has closed stays closed, whatever the server's clock does.
import server/scenarios { TestClient, kill, move_clock, start, wait }
import ./account { signed_in }
import ./games { play_alone, take_turn, winning_line }
import ./league
import ./lobby
import ./main { play, play_on_old_trays }
import ./review
import ./teams { founder }
import ./trays { close_tray, post_tray }

with scenarios

const has_closed = "This tray has closed."

fn open_titles(player: TestClient) -> List<Text> {
  player.send(Server.lobby.open()).map(it => "{it.tray.wording.title}")
}

fn closed_titles(player: TestClient) -> List<Text> {
  player.send(Server.lobby.closed(none)).trays.map(it => "{it.tray.wording.title}")
}

test "a tray that an editor has closed stays closed when the clock goes back, and after a restart" {
  play(() => {
    (ann, cy, mo) = (founder("ann", "Owls"), founder("cy", "Foxes"), founder("mo", "Moles"))
    tray = post_tray("A dozen")
    play_alone(ann, tray, [])
    play_alone(cy, tray, winning_line)
    close_tray(tray)
    move_clock(-5m)
    if each(false, true) {
      kill()
      start([])
    }

    expect take_turn(ann, tray, winning_line[0]) fails e and e.message == has_closed
    expect mo.send(Server.games.sit_down(tray)) fails e and e.message == has_closed
    expect open_titles(mo) == [] and closed_titles(mo) == ["A dozen"]
    expect mo.send(Server.review.of_par(tray)).rounds.size == 3
    expect mo.send(Server.league.latest()).map(it => "{it.team_name} {it.record.solved}")
      == ["Foxes 1", "Owls 0"]
  })
}

test "a tray that has closed by itself stays closed if the server starts at an earlier time" {
  play(() => {
    (ann, tray) = (founder("ann", "Owls"), post_tray("A dozen", term: :hour))
    play_alone(ann, tray, [])
    wait(1h + 5s)
    expect ann.send(Server.review.of_par(tray)).rounds.size == 3
    kill()
    move_clock(-30m)
    start([])
    expect not ann.send(Server.trays.one(tray)).is_open
    expect take_turn(ann, tray, winning_line[0]) fails e and e.message == has_closed
  })
}

test "the trays that had closed in older data stay closed too, and the rest stay open" {
  play_on_old_trays(() => {
    move_clock(-5m)
    if each(false, true) {
      kill()
      start([])
    }

    ann = signed_in("ann")
    expect closed_titles(ann) == ["Closed early", "Lapsed"] and open_titles(ann) == ["Won", "Twin"]
    for listed in ann.send(Server.lobby.closed(none)).trays {
      expect listed.winners == ["Foxes"]

      // The store remembers the keys that its scene's calls had, which this scene would use again.
      weigher = ann.with_header("idempotency-key", listed.tray.id)
      expect take_turn(weigher, listed.tray.id, winning_line[0]) fails e and e.message == has_closed
    }
  })
}
