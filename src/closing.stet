// Saving that a tray's time is up, so that it stays closed if the clock goes back.
import server/backend { Tx, User }
import server/jobs
import server/rules
import ./access
import ./lobby
import ./review
import ./rows { Tray }
import ./state { database, State }
import ./trays

// Runs until the server stops.
pub fn close_trays_on_time() {
  jobs.when_due(database, db => db.trays.times(it => it.open), close_if_due)
}

// For when the server starts. A tray's time may have run out while it was down, and an older
// release saved no closings at all.
pub fn close_overdue_trays() {
  database.change(rules.no_caller(), (db, tx) => close_all_due(edit db, edit tx))
}

pub fn close_all_due(edit db: State, edit tx: Tx) {
  for id in db.open_trays() { close_if_due(edit db, edit tx, id) }
}

fn close_if_due(edit db: State, edit tx: Tx, id: Str) {
  tray = db.trays.get(id) else panic("it's listed as open")
  if tx.now < tray.closes_at { return }
  tx.allow_when_full()  // Its results wait for this.
  db.trays.put(id, Tray { ..tray, is_closed: true })
}

// ## Nobody can play a tray that has been given away

// Whether it's shown as closed, or they're given what's kept back while it's open.
spec fn looks_closed(db: State, user: User, id: Text) -> Bool {
  (trays.one(user, db, id) returns tray and not tray.is_open)
    or review.of_par(user, db, id) returns _
    or (any team_id: Text {
      db.memberships.row(user.id)?.team_id != team_id
        and access.game_to_review(db, user, id, team_id) returns _
    })
    or (access.scores(db, user, id) is some(scores)
      and (db.seats.row((id, user.id)) is none or any score in scores { not score.is_solved }))
}

// `tx.now` is any time at all. `State.rules` keeps `is_closed` true through every later change.
pub proof fn no_clock_reopens_a_tray(db: State, user: User, tx: Tx, id: Text) {
  require looks_closed(db, user, id)
  claim db.trays.row(id)?.is_closed == true
  claim not db.takes_moves(id, tx.now)
  claim not (access.tray_to_play(db, tx, id) returns _)
  claim if lobby.open(user, db) returns listed {
    every it in listed { it.tray.id != id }
  }
}
