// Who may see and do what. Queries and mutations get their rows from these functions, and don't
// test the user themselves.
import calls
import server/backend { Tx, User }
import ./state { State, Tray }

// ## Trays

// Everyone who is signed in may see every tray.
pub fn tray(db: State, id: Str) -> Tray {
  db.trays.get(id) else fail calls.not_found("There's no such tray. It may have been removed.")
}

// ## Teams

// Returns the caller's team, if this person is asking to join it.
pub fn team_asked_for(db: State, tx: Tx, person_id: Str) -> Text {
  if db.requests.get(person_id) is some(team_id) and db.team_of(tx.user_id) == team_id {
    return team_id
  }

  fail calls.not_found("They're no longer asking to join your team.")
}

// Going by seniority keeps a newcomer from taking over a team and its results.
pub fn may_remove(db: State, user: User, person_id: Str) -> Bool {
  mine = db.memberships.get(user.id) else return false
  theirs = db.memberships.get(person_id) else return false
  mine.team_id == theirs.team_id and mine.since < theirs.since
}
