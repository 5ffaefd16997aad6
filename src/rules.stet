// How a row may change. `State.rules` applies these to every change, whichever mutation made it.
import server/saved_state { Tx }
import server/store
import ./balance
import ./game { Game }
import ./rows { Membership, MembershipIndexes, Tray }
import ./state { State }

pub type Memberships = store.Table<Text, Membership, store.InMemory, MembershipIndexes>

// A tray can close sooner than it would have, but never later.
pub fn keeps_its_terms(was: Tray, now: Tray) -> Bool {
  now.puzzle == was.puzzle and now.par == was.par and now.closes_at <= was.closes_at
}

pub fn was_let_in(before: State, tx: Tx, person_id: Str, team_id: Str) -> Bool {
  is_founder = person_id == tx.user_id and not before.teams.has(team_id)
  is_founder
    or (before.requests.get(person_id) == team_id and before.team_of(tx.user_id) == team_id)
}

// What a player may do. `was` is none for a game that's just beginning.
pub fn is_fair_play(was: Game?, now: Game, tray: Tray, tx: Tx) -> Bool {
  earlier = was else return now.inquiry.puzzle == tray.puzzle and now.inquiry.steps.is_empty()
  keeps_weighings(earlier, now, tx) and respects_turn(earlier, now, tx)
}

// What anyone may do, which is to take those who are off the team out of the queue. The turn stays
// as it was, unless its player has gone, and then the next one's begins.
pub fn only_loses_leavers(
  was: Game,
  now: Game,
  members: Memberships,
  team_id: Str,
  time: Moment,
) -> Bool {
  is_same_turn = now.players.first() == was.players.first()
  has_same_weighings(was, now)
    and now.players == was.players.filter(id => members.get(id)?.team_id == team_id)
    and now.turn_began == if is_same_turn { was.turn_began } else { time }
}

pub fn forgets_nobody(was: Game, now: Game) -> Bool {
  if has_moved_on(was, now) and now.former_players == was.former_players { return true }
  was.players.all(id => now.players.has(id) or now.former_players.has(id))
    and was.former_players.all(id => now.players.has(id) or now.former_players.has(id))
}

fn has_same_weighings(was: Game, now: Game) -> Bool {
  now.inquiry == was.inquiry and now.weighers == was.weighers
}

// The weighings so far stay. The player whose turn it is may add one whose answer isn't known, and
// that ends their turn.
fn keeps_weighings(was: Game, now: Game, tx: Tx) -> Bool {
  if has_same_weighings(was, now) { return true }
  count = was.inquiry.steps.size
  was.players.first() == tx.user_id
    and now.inquiry.puzzle == was.inquiry.puzzle
    and now.inquiry.steps.size == count + 1
    and now.inquiry.steps[..count] == was.inquiry.steps
    and balance.is_telling(was.inquiry.fitting(), now.inquiry.steps[count].weighing)
    and now.weighers == was.weighers + [tx.user_id]
    and has_moved_on(was, now)
}

// A newcomer can join the back of the queue, and their turn begins if it was empty. Otherwise it
// moves only when its first player says so, or has kept the others waiting.
fn respects_turn(was: Game, now: Game, tx: Tx) -> Bool {
  if now.players == was.players + [tx.user_id] {
    return now.turn_began == if was.players.is_empty() { tx.now } else { was.turn_began }
  }

  may_end = was.players.first() == tx.user_id or tx.now >= was.turn_began + 10m
  may_end and has_moved_on(was, now) and now.turn_began == tx.now
}

pub fn has_moved_on(was: Game, now: Game) -> Bool {
  not was.players.is_empty() and now.players == was.players[1..] + [was.players[0]]
}
