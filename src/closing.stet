// Closing a tray for good.
import server/backend { Now, Tx, User }
import ./access
import ./lobby
import ./review
import ./state { State }
import ./trays

// Whether it's shown as closed, or they're given what's kept back while it's open.
spec fn looks_closed(db: State, user: User, now: Now, id: Text) -> Bool {
  (trays.one(user, db, now, id) returns tray and not tray.is_open)
    or review.of_par(user, db, now, id) returns _
    or (any team_id: Text {
      db.memberships.row(user.id)?.team_id != team_id
        and access.game_to_review(db, user, now, id, team_id) returns _
    })
    or (access.scores(db, user, now, id) is some(scores)
      and (db.seats.row((id, user.id)) is none or any score in scores { not score.is_solved }))
}

// `now` and `tx.now` are any two times, in either order.
pub proof fn no_clock_reopens_a_tray(db: State, user: User, now: Now, tx: Tx, id: Text) {
  require looks_closed(db, user, now, id)
  claim not db.is_open(id, tx.now)
  claim not (access.open_tray(db, tx, id) returns _)
  claim if lobby.open(user, db, tx.now) returns listed {
    every it in listed { it.tray.id != id }
  }
}
