// A tray that has closed stays closed, whatever the server's clock does.
import calls { Edit }
import server/scenarios { TestClient, becomes_true, kill, move_clock, power_loss, start, wait }
import ./account { joined, signed_in }
import ./games { owls_at_play, play_alone, queue, take_turn, this_turn, winning_line }
import ./league
import ./lobby { closed_titles, open_titles }
import ./main { play }
import ./old_stores { play_on_old }
import ./standings
import ./talk
import ./teams { founder, id_of_team }
import ./trays { close_tray, post_tray }

with scenarios

const has_closed = "This tray has closed."

test "a tray that an editor has closed stays closed when the clock goes back, and after a restart" {
  play(() => {
    (ann, cy, mo) = (founder("ann", "Owls"), founder("cy", "Foxes"), founder("mo", "Moles"))
    tray = post_tray("A dozen")
    play_alone(ann, tray, [])
    play_alone(cy, tray, winning_line)
    close_tray(tray)
    move_clock(-5m)
    if each(false, true) {
      kill()
      start([])
    }

    expect take_turn(ann, tray, winning_line[0]) fails e and e.message == has_closed
    expect mo.send(Server.games.sit_down(tray)) fails e and e.message == has_closed
    expect open_titles(mo) == [] and closed_titles(mo) == ["A dozen"]
    expect mo.send(Server.review.of_par(tray)).rounds.size == 3
    expect mo.send(Server.league.latest()).map(it => "{it.team_name} {it.record.solved}")
      == ["Foxes 1", "Owls 0"]
  })
}

test "a tray that has closed by itself stays closed if the server starts at an earlier time" {
  play(() => {
    (ann, tray) = (founder("ann", "Owls"), post_tray("A dozen", term: :hour))
    play_alone(ann, tray, [])
    wait(1h + 5s)
    expect ann.send(Server.review.of_par(tray)).rounds.size == 3
    kill()
    move_clock(-30m)
    start([])
    expect not ann.send(Server.trays.one(tray)).is_open
    expect take_turn(ann, tray, winning_line[0]) fails e and e.message == has_closed
  })
}

test "the trays that had closed in older data stay closed too, and the rest stay open" {
  play_on_old(:unsaved_closings, () => {
    move_clock(-5m)
    if each(false, true) {
      kill()
      start([])
    }

    ann = signed_in("ann")
    expect closed_titles(ann) == ["Closed early", "Lapsed"] and open_titles(ann) == ["Won", "Twin"]
    for listed in ann.send(Server.lobby.closed(none)).trays {
      expect listed.winners == ["Foxes"]
      expect take_turn(ann, listed.tray.id, winning_line[0]) fails e and e.message == has_closed
    }
  })
}

test "a tray takes no move from its closing time on, and its results follow within five seconds" {
  play(() => {
    (ann, tray) = (founder("ann", "Owls"), post_tray("A dozen", term: :hour))
    play_alone(ann, tray, [])
    move_clock(1h - 1s)
    take_turn(ann, tray, winning_line[0])
    move_clock(1s)
    expect take_turn(ann, tray, winning_line[1]) fails e and e.message == has_closed
    wait(5s)
    expect closed_titles(ann) == ["A dozen"]
  })
}

test "results that are shown outlast a crash or a failing disk" {
  play(() => {
    (ann, tray) = (joined("ann"), post_tray("A dozen", term: :hour))
    wait(1h - 1s)
    was_shown = simulate(() => {
      becomes_true(2s, () => ann.post_call(Server.standings.of_tray(tray)).body == "[]")
    })

    power_loss()
    move_clock(-30m)
    start([])
    if was_shown { expect closed_titles(ann) == ["A dozen"] }
    wait(31m)
    expect closed_titles(ann) == ["A dozen"]
  })
}

// Ann and Bo have begun a tray whose time has just run out, and its closing isn't saved yet.
fn owls_out_of_time() -> (TestClient, TestClient, Text) {
  (ann, bo, tray) = owls_at_play()
  move_clock(24h)
  expect open_titles(ann) == ["A dozen"]
  (ann, bo, tray)
}

test "an editor can close a tray that's about to close by itself, which keeps its closing time" {
  play(() => {
    (ann, _, tray) = owls_out_of_time()
    before = ann.send(Server.trays.one(tray))
    close_tray(tray)
    move_clock(-5m)
    expect ann.send(Server.trays.one(tray)) == trays.ShownTray { ..before, is_open: false }
  })
}

test "if the clock goes back before a closing is saved, the game doesn't wait for someone who left" {
  play(() => {
    (ann, bo, tray) = owls_out_of_time()
    ann.send(Server.teams.leave())
    move_clock(-5m)
    take_turn(bo, tray, winning_line[0])
    expect queue(bo, tray) == ["bo"]
  })
}

// The clock moves by 40 minutes at a time.
type Step = clock_forward | clock_back | wait_five_seconds | close | reword | restart
type Steps = List<Step> where it.size <= 12

test "whatever the clock does, a tray that has once been shown as closed is closed everywhere" (
  steps: Steps,
) {
  set_time_limit(5m)
  play(() => {
    (ann, di, admin) = (founder("ann", "Owls"), joined("di"), signed_in("admin"))
    tray = post_tray("A dozen", term: :hour)
    play_alone(ann, tray, [])
    move_clock(40m)
    var minutes = 40, may_be_closed = false, must_be_closed = false
    for step in steps {
      match step {
        :clock_forward | :clock_back => {
          by = if step is :clock_forward { 40 } else { -40 }
          move_clock(1m * by)
          minutes += by
        }
        :wait_five_seconds => wait(5s)
        :close => close_tray(tray) catch e { expect e.message == has_closed }
        :reword => {
          was = admin.send(Server.trays.one(tray)).wording
          change = Edit.of(was, trays.Wording { ..was, note: "Good luck" })
          _ = admin.send(Server.trays.reword(tray, change))
        }
        :restart => {
          power_loss()
          start([])
        }
      }

      if step is :close or minutes >= 60 { may_be_closed = true }
      if step is :close or (minutes >= 60 and step is :wait_five_seconds) { must_be_closed = true }
      signs = [
        not di.send(Server.trays.one(tray)).is_open,
        open_titles(di).is_empty(),
        not closed_titles(di).is_empty(),
        di.post_call(Server.review.of_par(tray)).status() == 200,
        di.post_call(Server.review.of_team(tray, id_of_team(di, "Owls"))).status() == 200,
        di.send(Server.standings.of_tray(tray)) is not none,
        not di.send(Server.league.latest()).is_empty(),
      ]
      for is_closed in signs {
        expect if is_closed { may_be_closed } else { not must_be_closed }
        must_be_closed = is_closed
      }

      for move in [
        Server.games.sit_down(tray),
        Server.games.end_turn(this_turn(ann, tray)),
        Server.talk.say(tray, "Hello"),
      ] {
        if must_be_closed or minutes >= 60 {
          expect ann.send(move) fails e and e.message == has_closed
        } else if not may_be_closed {
          ann.send(move)
        }
      }
    }
  })
}
