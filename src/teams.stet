// Starting a team, joining one and leaving it.
import calls
import server/backend { Tx, User }
import server/members { Members }
import ../share/names { NewTeamName, team_name_key }
import ./access
import ./account
import ./leaving
import ./rows { Membership, Team }
import ./state { database, State }

pub data Teammate { key id: Text, name: Text, is_me: Bool, may_remove: Bool }
pub data Applicant { key id: Text, name: Text, email: Text }
pub data MyTeam { id: Text, name: Text, members: List<Teammate>, applicants: List<Applicant> }
pub data OtherTeam { key id: Text, name: Text, members: List<Text>, has_asked: Bool }

// A query that takes the State can't read the accounts, so this one fetches both.
export query mine(user: User) -> MyTeam? { own_team(user, database.state(), database.members()) }

pub fn own_team(user: User, db: State, accounts: Members) -> MyTeam? {
  claim if result is some(team) {
    every it in team.applicants {
      db.requests.row(it.id) is some(asked)
        and db.memberships.row(user.id)?.team_id == asked
        and accounts.get(it.id)?.name == it.email
    }
  }

  team_id = try db.team_of(user.id)
  teammates = db.members_of(team_id).map(id => Teammate {
    id,
    name: account.name_of(db, id),
    is_me: id == user.id,
    may_remove: access.may_remove(db, user.id, id),
  })

  applicants = db.applicants_to(team_id).map(id => Applicant {
    id,
    name: account.name_of(db, id),
    email: accounts.get(id)?.name else panic("an account that has been used is never removed"),
  })

  MyTeam { id: team_id, name: db.team_name(team_id), members: teammates, applicants }
}

// These are in the order of their names.
export query others(user: User, db: State) -> List<OtherTeam> {
  ids = db.teams.all_by(it => it.name).keys().filter(id => db.team_of(user.id) != id)
  teams = ids.map(id => OtherTeam {
    id,
    name: db.team_name(id),
    members: db.members_of(id).map(member => account.name_of(db, member)),
    has_asked: db.requests.get(user.id) == id,
  })

  teams.filter(team => not team.members.is_empty())
}

export mutation start(edit db: State, edit tx: Tx, name: NewTeamName) {
  check_has_no_team(db, tx.user_id)
  name_key = team_name_key(name)
  if name_key.is_empty() {
    fail calls.invalid("Enter a name that can be seen.", field: "name")
  }

  if db.teams.count_by(it => it.name, name_key) > 0 {
    fail calls.invalid("Another team has that name.", field: "name")
  }

  team_id = tx.new_id()
  db.teams.insert(team_id, Team { name })
  add_member(edit db, tx.user_id, team_id, tx.now)
}

// This replaces any request to another team.
export mutation ask_to_join(edit db: State, edit tx: Tx, team_id: Text) {
  check_has_no_team(db, tx.user_id)
  if db.members_of(team_id).is_empty() { fail calls.not_found("That team has broken up.") }
  db.requests.put(tx.user_id, team_id)
}

fn check_has_no_team(db: State, person_id: Str) {
  if db.memberships.has(person_id) { fail calls.invalid("You're already on a team.") }
}

export mutation stop_asking(edit db: State, edit tx: Tx) {
  claim keeps_other_requests(old db, db, tx.user_id)

  db.requests.remove(tx.user_id)
}

// `State.rules` lets a member end any one request to their team, and can't tell which was meant.
spec fn keeps_other_requests(before: State, after: State, person_id: Str) -> Bool {
  every id: Text {
    id == person_id or after.requests.row(id) == before.requests.row(id)
  }
}

export mutation let_in(edit db: State, edit tx: Tx, person_id: Text) {
  claim keeps_other_requests(old db, db, person_id)

  team_id = access.team_asked_for(db, tx, person_id)
  add_member(edit db, person_id, team_id, tx.now)
}

// They go behind the newest member, even if the clock hasn't moved on since that one joined.
fn add_member(edit db: State, person_id: Str, team_id: Str, now: Moment) {
  newest = db.joining_times(team_id).max()
  since = if newest is some(time) and time >= now { time + 1ms } else { now }
  if newest == since { panic("nobody joined at the end of time") }

  // This is for the rule that a newcomer is junior to every teammate.
  prove every id: Text {
    if db.memberships.row(id) is some(theirs) and theirs.team_id == team_id { theirs.since < since }
  }

  db.memberships.put(person_id, Membership { team_id, since })
  db.requests.remove(person_id)
}

export mutation turn_away(edit db: State, edit tx: Tx, person_id: Text) {
  claim keeps_other_requests(old db, db, person_id)

  _ = access.team_asked_for(db, tx, person_id)
  db.requests.remove(person_id)
}

export mutation leave(edit db: State, edit tx: Tx) { take_off_team(edit db, tx.user_id, tx.now) }

export mutation remove(edit db: State, edit tx: Tx, person_id: Text) {
  if not access.may_remove(db, tx.user_id, person_id) {
    fail calls.forbidden("You can only remove a teammate who joined after you.")
  }

  take_off_team(edit db, person_id, tx.now)
}

pub fn take_off_team(edit db: State, person_id: Str, now: Moment) {
  team_id = db.team_of(person_id) else {
    db.requests.remove(person_id)
    return
  }

  db.memberships.remove(person_id)
  leaving.unseat_leavers(edit db, db.open_trays().map(tray_id => (tray_id, team_id)), now)
  prove every tray_id: Text { leaving.has_no_leavers(db, (tray_id, team_id)) }
  if db.memberships.count_by(it => it.team, team_id) > 0 { return }

  end_requests_to(edit db, team_id)
  has_played = db.games.count_by(it => it.team, team_id) > 0
  if not has_played { db.teams.remove(team_id) }
}

fn end_requests_to(edit db: State, team_id: Str) {
  claim identical(db, State { ..old db, requests: db.requests })
  claim every id: Text {
    db.requests.row(id) == (old db).requests.row(id)
      or (db.requests.row(id) is none and (old db).requests.row(id) == team_id)
  }

  for applicant in db.applicants_to(team_id) { db.requests.remove(applicant) }
}
