// How names, trays, teams, memberships and requests may change. game_rules.stet has the other
// tables. `State.rules` applies both to every change, whichever mutation made it.
//
// In both files, `was` is a row before the change, `next` is that row after it, and `now` is the
// time.
import server/saved_state { Tx }
import ../share/names { can_be_used, team_name_key }
import ../share/puzzle { Puzzle }
import ./roles { Role }
import ./rows { Membership, Tray }
import ./state { State }

fn is_by_editor(tx: Tx) -> Bool { tx.role >= Role.editor.rank() }

fn is_disabled(tx: Tx, person_id: Str) -> Bool { tx.members.get(person_id)?.disabled == true }

// ## Names, of people and of teams

pub fn check_names(before: State, after: State, edit tx: Tx) {
  names_only_the_caller = after.names.all_changes(before.names, (id, _, _) => id == tx.user_id)
  tx.guard_rule(
    "only an editor can set someone else's name",
    names_only_the_caller or is_by_editor(tx),
  )

  team_names_differ = after.teams.all_new_values(
    before.teams,
    team => team.name,
    name => {
      after.teams.count_by(it => it.name, team_name_key(name)) == 1
    },
  )

  tx.guard_rule("no team takes another's name", team_names_differ)
}

// `State.rules` keeps this rule itself.
pub fn new_names_can_be_used(before: State, after: State) -> Bool {
  after.names.all_new_values(before.names, name => name, name => can_be_used(name))
    and after.teams.all_new_values(before.teams, team => team.name, name => can_be_used(name))
}

// ## Trays

pub fn check_trays(before: State, after: State, edit tx: Tx) {
  by_editors = after.trays.all_changes(before.trays, (_, old_tray, new_tray) => {
    is_by_editor(tx) or (old_tray is some(was) and closes_on_time(was, new_tray, tx.now))
  })

  kept_by_editors =
    tx.keeps_rule("only an editor posts or changes a tray, but it closes on time", by_editors)
  proved require kept_by_editors

  same_terms = after.trays.all_changes(before.trays, (id, old_tray, new_tray) => {
    next = new_tray else return after.games.count_under(id) == 0
    was = old_tray else return tx.now < next.closes_at and not next.is_closed
    keeps_its_terms(was, next, tx.now)
  })

  kept_same_terms =
    tx.keeps_rule("a tray keeps its puzzle, and never reopens or is backdated", same_terms)
  proved require kept_same_terms

  // Only a new tray is tested, since older data may have twins that are open.
  no_open_twin = after.trays.all_changes(before.trays, (id, old_tray, new_tray) => {
    posted = new_tray else return true
    old_tray is not none or after.open_trays().all(other_id => {
      other = after.trays.get(other_id) else return true
      other_id == id or not are_twins(posted.puzzle, posted.par, other)
    })
  })

  kept_no_open_twin = tx.keeps_rule("no tray is posted while its twin is open", no_open_twin)
  proved require kept_no_open_twin
}

// An open tray can close sooner than it would have, but not in the past. A closed one stays closed,
// and keeps its time, since the league goes by it.
fn keeps_its_terms(was: Tray, next: Tray, now: Moment) -> Bool {
  if next.puzzle != was.puzzle or next.par != was.par { return false }
  if was.is_closed { return next.is_closed and next.closes_at == was.closes_at }
  (next.closes_at == was.closes_at or now <= next.closes_at < was.closes_at)
    and (next.closes_at <= now or not next.is_closed)
}

fn closes_on_time(was: Tray, next: Tray?, now: Moment) -> Bool {
  was.closes_at <= now and next == Tray { ..was, is_closed: true }
}

// This is the rule as NOTES.md gives it. It doesn't use `kind_of`, or a slip there would change it.
pub fn are_twins(one: Puzzle, par: Int, other: Tray) -> Bool {
  ours = (one.count_marked(:heavy), one.count_marked(:light))
  (heavy, light) = (other.puzzle.count_marked(:heavy), other.puzzle.count_marked(:light))
  par == other.par
    and one.count_marked(:either) == other.puzzle.count_marked(:either)
    and (ours == (heavy, light) or ours == (light, heavy))
}

// ## Teams

pub fn check_teams(before: State, after: State, edit tx: Tx) {
  by_members = after.teams.all_changes(before.teams, (id, old_team, new_team) => {
    if new_team is none {
      return after.memberships.count_by(it => it.team, id) == 0
        and after.games.count_by(it => it.team, id) == 0
    }

    (if old_team is none { after } else { before }).team_of(tx.user_id) == id
  })

  kept_by_members =
    tx.keeps_rule("a team is its members', and stays while it has any, or games", by_members)
  proved require kept_by_members
}

// ## Memberships

// What becomes of a leaver's games is in `game_rules.check_games`.
pub fn check_memberships(before: State, after: State, edit tx: Tx) {
  // Joining uses up the request, or whoever then left could be brought back without asking.
  were_let_in = after.memberships.all_changes(before.memberships, (person_id, _, next) => {
    Membership { team_id, since } = next else return true
    was_let_in(before, after, tx, person_id, team_id)
      and is_time_of_joining(before, tx, team_id, since)
      and not after.requests.has(person_id)
  })

  kept_were_let_in = tx.keeps_rule("joining a team takes a request and a welcome", were_let_in)
  proved require kept_were_let_in

  // Seniority goes by `since`, though two changes may have one time, and a clock can go back.
  join_as_juniors = after.memberships.all_changes(before.memberships, (person_id, _, next) => {
    Membership { team_id, since } = next else return true
    teammates = after.memberships.all_with_key(it => it.team, team_id).to_list()
    teammates.all(((id, theirs)) => id == person_id or theirs.since < since)
  })

  kept_join_as_juniors = tx.keeps_rule("a newcomer is junior to every teammate", join_as_juniors)
  proved require kept_join_as_juniors

  fair_exits = after.memberships.all_changes(before.memberships, (person_id, was, _) => {
    is_by_editor(tx) or left_or_was_removed(before, tx, person_id, was else return true)
  })

  kept_fair_exits =
    tx.keeps_rule("only a senior teammate or an editor takes someone off a team", fair_exits)
  proved require kept_fair_exits

  // A proof doesn't know what the library does to an account, so this one is only checked.
  others_disabled = after.memberships.all_changes(before.memberships, (person_id, was, _) => {
    left_or_was_removed(before, tx, person_id, was else return true) or is_disabled(tx, person_id)
  })

  tx.guard_rule("an editor takes someone off a team only by disabling them", others_disabled)
}

// They've started the team, or asked to join it and been let in by a member.
fn was_let_in(before: State, after: State, tx: Tx, person_id: Str, team_id: Str) -> Bool {
  is_founder =
    person_id == tx.user_id and not before.teams.has(team_id) and after.teams.has(team_id)
  is_founder
    or (before.requests.get(person_id) == team_id and before.team_of(tx.user_id) == team_id)
}

// It's now, or else just after a teammate's time, if the clock hasn't passed that.
fn is_time_of_joining(before: State, tx: Tx, team_id: Str, since: Moment) -> Bool {
  since == tx.now
    or before.joining_times(team_id).any(time => time >= tx.now and since == time + 1ms)
}

// Only a teammate who joined before them can remove them.
fn left_or_was_removed(before: State, tx: Tx, person_id: Str, theirs: Membership) -> Bool {
  if person_id == tx.user_id { return true }
  own = before.memberships.get(tx.user_id) else return false
  own.team_id == theirs.team_id and own.since < theirs.since
}

// ## Requests to join a team

pub fn check_requests(before: State, after: State, edit tx: Tx) {
  made_by_askers = after.requests.all_changes(before.requests, (person_id, _, next) => {
    next is none or person_id == tx.user_id
  })

  kept_made_by_askers = tx.keeps_rule("nobody asks to join a team for someone else", made_by_askers)
  proved require kept_made_by_askers

  ended_fairly = after.requests.all_changes(before.requests, (person_id, was, _) => {
    team_id = was else return true
    person_id == tx.user_id
      or (before.team_of(tx.user_id) == team_id and only_answers(before, after, person_id))
      or after.memberships.count_by(it => it.team, team_id) == 0
      or is_disabled(tx, person_id)
  })

  kept_ended_fairly = tx.keeps_rule("nobody cancels someone else's request", ended_fairly)
  proved require kept_ended_fairly
}

// An answer ends one person's request, may let them in, and does nothing else. So a request isn't
// lost along the way when a member answers another, plays or leaves.
fn only_answers(before: State, after: State, person_id: Str) -> Bool {
  State { names, trays, teams, memberships, requests, seats, games, messages } = after
  requests.all_changes(before.requests, (id, _, _) => id == person_id)
    and memberships.all_changes(before.memberships, (id, _, _) => id == person_id)
    and names.all_changes(before.names, (_, _, _) => false)
    and trays.all_changes(before.trays, (_, _, _) => false)
    and teams.all_changes(before.teams, (_, _, _) => false)
    and seats.all_changes(before.seats, (_, _, _) => false)
    and games.all_changes(before.games, (_, _, _) => false)
    and messages.all_changes(before.messages, (_, _, _) => false)
}
