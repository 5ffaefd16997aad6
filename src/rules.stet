// How a row may change. `State.rules` applies these to every change, whichever mutation made it.
import server/saved_state { Tx }
import server/store
import ../share/puzzle { Puzzle }
import ./balance
import ./game { Game }
import ./rows { Membership, MembershipIndexes, Tray }
import ./state { State }

pub type Memberships = store.Table<Text, Membership, store.InMemory, MembershipIndexes>

// An open tray can close sooner than it would have, but not in the past. A closed one stays closed,
// and keeps its time, since the league goes by it.
pub fn keeps_its_terms(was: Tray, now: Tray, time: Moment) -> Bool {
  if now.puzzle != was.puzzle or now.par != was.par { return false }
  if was.is_closed { return now.is_closed and now.closes_at == was.closes_at }
  (now.closes_at == was.closes_at or time <= now.closes_at < was.closes_at)
    and (now.closes_at <= time or not now.is_closed)
}

pub fn closes_on_time(was: Tray, now: Tray?, time: Moment) -> Bool {
  was.closes_at <= time and now == Tray { ..was, is_closed: true }
}

// This is the rule as NOTES.md gives it. It doesn't use `kind_of`, or a slip there would change it.
pub fn are_twins(one: Puzzle, par: Int, other: Tray) -> Bool {
  ours = (one.count_marked(:heavy), one.count_marked(:light))
  (heavy, light) = (other.puzzle.count_marked(:heavy), other.puzzle.count_marked(:light))
  par == other.par
    and one.count_marked(:either) == other.puzzle.count_marked(:either)
    and (ours == (heavy, light) or ours == (light, heavy))
}

// They've started the team, or asked to join it and been let in by a member.
pub fn was_let_in(before: State, after: State, tx: Tx, person_id: Str, team_id: Str) -> Bool {
  is_founder =
    person_id == tx.user_id and not before.teams.has(team_id) and after.teams.has(team_id)
  is_founder
    or (before.requests.get(person_id) == team_id and before.team_of(tx.user_id) == team_id)
}

// An answer ends one person's request, may let them in, and does nothing else. So a request isn't
// lost along the way when a member answers another, plays or leaves.
pub fn only_answers(before: State, after: State, person_id: Str) -> Bool {
  State { names, trays, teams, memberships, requests, seats, games, messages } = after
  requests.all_changes(before.requests, (id, _, _) => id == person_id)
    and memberships.all_changes(before.memberships, (id, _, _) => id == person_id)
    and names.all_changes(before.names, (_, _, _) => false)
    and trays.all_changes(before.trays, (_, _, _) => false)
    and teams.all_changes(before.teams, (_, _, _) => false)
    and seats.all_changes(before.seats, (_, _, _) => false)
    and games.all_changes(before.games, (_, _, _) => false)
    and messages.all_changes(before.messages, (_, _, _) => false)
}

// It's now, or else just after a teammate's time, if the clock hasn't passed that.
pub fn is_time_of_joining(before: State, tx: Tx, team_id: Str, since: Moment) -> Bool {
  since == tx.now
    or before.joining_times(team_id).any(time => time >= tx.now and since == time + 1ms)
}

// Only a teammate who joined before them can remove them.
pub fn left_or_was_removed(before: State, tx: Tx, person_id: Str, theirs: Membership) -> Bool {
  if person_id == tx.user_id { return true }
  own = before.memberships.get(tx.user_id) else return false
  own.team_id == theirs.team_id and own.since < theirs.since
}

// What a player may do. `was` is none for a game that's just beginning.
pub fn is_fair_play(was: Game?, now: Game, tray: Tray, tx: Tx) -> Bool {
  earlier = was else return is_fresh(now, tray, tx)
  keeps_weighings(earlier, now, tx)
    and (takes_a_seat(earlier, now, tx) or ends_turn(earlier, now, tx))
}

// Whoever begins a game goes first, and has their whole ten minutes.
fn is_fresh(game: Game, tray: Tray, tx: Tx) -> Bool {
  game.inquiry.puzzle == tray.puzzle
    and game.inquiry.steps.is_empty()
    and game.players.first() == tx.user_id
    and game.former_players.is_empty()
    and game.turn == 0
    and game.turn_began == tx.now
}

// What anyone may do, which is to move those who are off the team from the queue to the former
// players. The turn stays as it was, unless its player has gone, and then the next one's begins.
pub fn only_loses_leavers(
  was: Game,
  now: Game,
  members: Memberships,
  team_id: Str,
  time: Moment,
) -> Bool {
  is_same_turn = now.players.first() == was.players.first()
  has_same_weighings(was, now)
    and now.players == was.players.filter(id => members.get(id)?.team_id == team_id)
    and now.former_players.all(id => {
      was.former_players.has(id) or (was.players.has(id) and members.get(id)?.team_id != team_id)
    })
    and if is_same_turn { has_same_turn(was, now) } else { begins_next_turn(was, now, time) }
}

fn has_same_turn(was: Game, now: Game) -> Bool {
  now.turn == was.turn and now.turn_began == was.turn_began
}

fn begins_next_turn(was: Game, now: Game, time: Moment) -> Bool {
  was.turn.checked_add(1) == now.turn and now.turn_began == time
}

pub fn forgets_nobody(was: Game, now: Game) -> Bool {
  if has_moved_on(was, now) and now.former_players == was.former_players { return true }
  was.players.all(id => now.players.has(id) or now.former_players.has(id))
    and was.former_players.all(id => now.players.has(id) or now.former_players.has(id))
}

// Nobody is in the queue twice, or a former player twice, or both at once.
pub fn lists_each_once(game: Game) -> Bool {
  claim result == game.has_no_repeats()

  everyone = game.players + game.former_players
  Set.of(everyone).size == everyone.size
}

fn has_same_weighings(was: Game, now: Game) -> Bool {
  now.inquiry == was.inquiry and now.weighers == was.weighers
}

// The weighings so far stay. The player whose turn it is may add one whose answer isn't known, and
// that ends their turn.
fn keeps_weighings(was: Game, now: Game, tx: Tx) -> Bool {
  if has_same_weighings(was, now) { return true }
  count = was.inquiry.steps.size
  was.players.first() == tx.user_id
    and now.inquiry.puzzle == was.inquiry.puzzle
    and now.inquiry.steps.size == count + 1
    and now.inquiry.steps[..count] == was.inquiry.steps
    and balance.is_telling(was.inquiry.fitting(), now.inquiry.steps[count].weighing)
    and now.weighers == was.weighers + [tx.user_id]
    and has_moved_on(was, now)
}

// Someone can put themselves at the back of the queue, and their turn begins if it was empty. After
// the win, that's only for someone who had played before it.
fn takes_a_seat(was: Game, now: Game, tx: Tx) -> Bool {
  now.players == was.players + [tx.user_id]
    and now.former_players == was.former_players.filter(id => id != tx.user_id)
    and (was.former_players.has(tx.user_id) or not was.inquiry.is_solved())
    and now.turn == was.turn
    and now.turn_began == if was.players.is_empty() { tx.now } else { was.turn_began }
}

// Until the win, the queue moves when its first player says so. Once they've kept the others
// waiting, it also moves for any of those.
fn ends_turn(was: Game, now: Game, tx: Tx) -> Bool {
  may_skip = was.players.has(tx.user_id) and tx.now >= was.turn_began + 10m
  (was.players.first() == tx.user_id or may_skip)
    and not was.inquiry.is_solved()
    and has_moved_on(was, now)
    and now.former_players == was.former_players
    and begins_next_turn(was, now, tx.now)
}

pub fn has_moved_on(was: Game, now: Game) -> Bool {
  not was.players.is_empty() and now.players == was.players[1..] + [was.players[0]]
}

// ## What no change that these rules allow can do

// A member is never locked out of their game, and a call that was meant for one turn never lands on
// another, since each has a higher number than the last.
pub proof fn nobody_is_cheated(
  was: Game,
  now: Game,
  tray: Tray,
  tx: Tx,
  members: Memberships,
  team_id: Text,
) {
  require is_fair_play(was, now, tray, tx) or only_loses_leavers(was, now, members, team_id, tx.now)
  claim every id: Text {
    if members.row(id)?.team_id == team_id {
      (not was.players.has(id) or now.players.has(id))
        and (was.former_players.has(id) or not now.former_players.has(id))
    }
  }

  claim now.turn >= was.turn
  claim if now.turn == was.turn and not was.players.is_empty() {
    now.players.first() == was.players.first()
      and now.turn_began == was.turn_began
      and now.inquiry == was.inquiry
  }
}
