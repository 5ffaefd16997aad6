// How seats, games and messages may change. rules.stet has the other tables.
import server/private_rows { Private }
import server/saved_state { Tx }
import server/store
import ./balance
import ./game { Game }
import ./rows { GameKey, Membership, MembershipIndexes, Tray }
import ./state { State }

pub type Memberships = store.Table<Text, Membership, store.InMemory, MembershipIndexes>

// main.stet lets only `State.rules` and `State.invariants` get here, so don't list this there.
fn opened<T>(stored: Private<T>?, team_id: Str) -> read T? {
  from stored

  (try stored).read(private_rows.read_as(team_id))
}

// Tests each game that changed, as it was and as it is next.
fn all_game_changes(before: State, after: State, holds: fn(GameKey, Game?, Game?) -> Bool) -> Bool {
  after.games.all_changes(before.games, (key, was, next) => {
    holds(key, opened(was, key.1), opened(next, key.1))
  })
}

// Whether they have a seat with this team on this tray, and are on the team.
fn is_seated_member(db: State, person_id: Str, tray_id: Str, team_id: Str) -> Bool {
  db.seats.get((tray_id, person_id)) == team_id and db.team_of(person_id) == team_id
}

// ## Seats

pub fn check_seats(before: State, after: State, edit tx: Tx) {
  one_team_each = after.seats.all_changes(before.seats, (key, old_team, new_team) => {
    old_team is none
      and new_team == before.team_of(key.1)
      and new_team == before.team_of(tx.user_id)
  })

  kept_one_team_each = tx.keeps_rule("a person plays a tray for one team, their own", one_team_each)
  proved require kept_one_team_each

  // A seat shows someone the game, and is their one try at the tray.
  come_with_turns = after.seats.all_changes(before.seats, (key, _, new_team) => {
    (tray_id, person_id) = key
    team_id = new_team else return true
    game = opened(after.games.get((tray_id, team_id)), team_id) else return false
    after.takes_moves(tray_id, tx.now) and game.players.has(person_id)
  })

  kept_come_with_turns =
    tx.keeps_rule("a seat is in an open game, and comes with turns", come_with_turns)
  proved require kept_come_with_turns

  // A seat's row stays when its player goes, so a new row is a first seat.
  no_onlookers = after.seats.all_changes(before.seats, (key, _, new_team) => {
    team_id = new_team else return true
    stored = before.games.get((key.0, team_id))
    stored is none or (opened(stored, team_id) is some(game) and not game.inquiry.is_solved())
  })

  kept_no_onlookers =
    tx.keeps_rule("nobody gets a first seat in a game that has been won", no_onlookers)
  proved require kept_no_onlookers
}

// ## Games

pub fn check_games(before: State, after: State, edit tx: Tx) {
  fair_play = all_game_changes(before, after, (key, old_game, new_game) => {
    (tray_id, team_id) = key
    tray = after.trays.get(tray_id) else return false
    next = new_game else return false
    if tray.is_closed { return false }
    if old_game is some(was) and only_loses_leavers(was, next, after.memberships, team_id, tx.now) {
      return true
    }

    tx.now < tray.closes_at
      and is_seated_member(after, tx.user_id, tray_id, team_id)
      and is_fair_play(old_game, next, tray, tx)
  })

  kept_fair_play = tx.keeps_rule("a game goes forward, turn by turn, while it's open", fair_play)
  proved require kept_fair_play

  nobody_forgotten = all_game_changes(before, after, (_, old_game, new_game) => {
    was = old_game else return true
    new_game is some(next) and forgets_nobody(was, next)
  })

  kept_nobody_forgotten =
    tx.keeps_rule("a game lists everyone who has played in it", nobody_forgotten)
  proved require kept_nobody_forgotten

  // These two keep everyone who is off a team out of the order of turns in its open games.
  only_members_queue = all_game_changes(before, after, (key, old_game, new_game) => {
    next = new_game else return true
    if old_game is some(was) and has_moved_on(was, next) { return true }
    next.players.all(id => {
      (old_game is some(was) and was.players.has(id)) or is_seated_member(after, id, key.0, key.1)
    })
  })

  kept_only_members_queue =
    tx.keeps_rule("only a member with a seat is given turns", only_members_queue)
  proved require kept_only_members_queue

  leavers_go = after.memberships.all_changes(before.memberships, (person_id, was, next) => {
    team_id = was?.team_id else return true
    next?.team_id == team_id or after.open_trays().all(tray_id => {
      game = opened(after.games.get((tray_id, team_id)), team_id) else return true
      not game.players.has(person_id)
    })
  })

  kept_leavers_go = tx.keeps_rule("no game waits for someone who is off its team", leavers_go)
  proved require kept_leavers_go
}

// This rule is for `State.invariants`, so a start tests it on every saved game too.
pub fn games_list_each_once(before: State, after: State) -> Bool {
  all_game_changes(before, after, (_, old_game, new_game) => {
    next = new_game else return true
    lists_each_once(next) or (old_game is some(was) and not lists_each_once(was))
  })
}

// What a player may do. `was` is none for a game that's just beginning.
fn is_fair_play(was: Game?, next: Game, tray: Tray, tx: Tx) -> Bool {
  earlier = was else return is_fresh(next, tray, tx)
  keeps_weighings(earlier, next, tx)
    and (takes_a_seat(earlier, next, tx) or ends_turn(earlier, next, tx))
}

// Whoever begins a game goes first, and has their whole ten minutes.
fn is_fresh(game: Game, tray: Tray, tx: Tx) -> Bool {
  game.inquiry.puzzle == tray.puzzle
    and game.inquiry.steps.is_empty()
    and game.players.first() == tx.user_id
    and game.former_players.is_empty()
    and game.turn == 0
    and game.turn_began == tx.now
}

// What anyone may do, which is to move those who are off the team from the queue to the former
// players. The turn stays as it was, unless its player has gone, and then the next one's begins.
pub fn only_loses_leavers(
  was: Game,
  next: Game,
  members: Memberships,
  team_id: Str,
  now: Moment,
) -> Bool {
  is_same_turn = next.players.first() == was.players.first()
  has_same_weighings(was, next)
    and next.players == was.players.filter(id => members.get(id)?.team_id == team_id)
    and next.former_players.all(id => {
      was.former_players.has(id) or (was.players.has(id) and members.get(id)?.team_id != team_id)
    })
    and if is_same_turn { has_same_turn(was, next) } else { begins_next_turn(was, next, now) }
}

fn has_same_turn(was: Game, next: Game) -> Bool {
  next.turn == was.turn and next.turn_began == was.turn_began
}

fn begins_next_turn(was: Game, next: Game, now: Moment) -> Bool {
  was.turn.checked_add(1) == next.turn and next.turn_began == now
}

fn forgets_nobody(was: Game, next: Game) -> Bool {
  if has_moved_on(was, next) and next.former_players == was.former_players { return true }
  was.players.all(id => next.players.has(id) or next.former_players.has(id))
    and was.former_players.all(id => next.players.has(id) or next.former_players.has(id))
}

// Nobody is in the queue twice, or a former player twice, or both at once.
pub fn lists_each_once(game: Game) -> Bool {
  claim result == game.has_no_repeats()

  everyone = game.players + game.former_players
  Set.of(everyone).size == everyone.size
}

fn has_same_weighings(was: Game, next: Game) -> Bool {
  next.inquiry == was.inquiry and next.weighers == was.weighers
}

// The weighings so far stay. The player whose turn it is may add one whose answer isn't known, and
// that ends their turn.
fn keeps_weighings(was: Game, next: Game, tx: Tx) -> Bool {
  if has_same_weighings(was, next) { return true }
  count = was.inquiry.steps.size
  was.players.first() == tx.user_id
    and next.inquiry.puzzle == was.inquiry.puzzle
    and next.inquiry.steps.size == count + 1
    and next.inquiry.steps[..count] == was.inquiry.steps
    and balance.is_telling(was.inquiry.fitting(), next.inquiry.steps[count].weighing)
    and next.weighers == was.weighers + [tx.user_id]
    and has_moved_on(was, next)
}

// Someone can put themselves at the back of the queue, and their turn begins if it was empty. After
// the win, that's only for someone who had played before it.
fn takes_a_seat(was: Game, next: Game, tx: Tx) -> Bool {
  next.players == was.players + [tx.user_id]
    and next.former_players == was.former_players.filter(id => id != tx.user_id)
    and (was.former_players.has(tx.user_id) or not was.inquiry.is_solved())
    and next.turn == was.turn
    and next.turn_began == if was.players.is_empty() { tx.now } else { was.turn_began }
}

// Until the win, the queue moves when its first player says so. Once they've kept the others
// waiting, it also moves for any of those.
fn ends_turn(was: Game, next: Game, tx: Tx) -> Bool {
  may_skip = was.players.has(tx.user_id) and tx.now >= was.turn_began + 10m
  (was.players.first() == tx.user_id or may_skip)
    and not was.inquiry.is_solved()
    and has_moved_on(was, next)
    and next.former_players == was.former_players
    and begins_next_turn(was, next, tx.now)
}

fn has_moved_on(was: Game, next: Game) -> Bool {
  not was.players.is_empty() and next.players == was.players[1..] + [was.players[0]]
}

// No change that these rules allow locks a member out of their game. Nor does a call that was meant
// for one turn land on another, since each has a higher number than the last.
pub proof fn nobody_is_cheated(
  was: Game,
  next: Game,
  tray: Tray,
  tx: Tx,
  members: Memberships,
  team_id: Text,
) {
  require is_fair_play(was, next, tray, tx)
    or only_loses_leavers(was, next, members, team_id, tx.now)
  claim every id: Text {
    if members.row(id)?.team_id == team_id {
      (not was.players.has(id) or next.players.has(id))
        and (was.former_players.has(id) or not next.former_players.has(id))
    }
  }

  claim next.turn >= was.turn
  claim if next.turn == was.turn and not was.players.is_empty() {
    next.players.first() == was.players.first()
      and next.turn_began == was.turn_began
      and next.inquiry == was.inquiry
  }
}

// ## Messages

pub fn check_messages(before: State, after: State, edit tx: Tx) {
  truly_signed = after.messages.all_changes(before.messages, (key, was, next) => {
    (tray_id, team_id, _) = key
    message = opened(next, team_id) else return false
    was is none
      and is_seated_member(after, tx.user_id, tray_id, team_id)
      and message.author_id == tx.user_id
      and message.sent_at == tx.now
  })

  kept_truly_signed =
    tx.keeps_rule("a player writes only as themselves, in their game", truly_signed)
  proved require kept_truly_signed

  sent_in_play = after.messages.all_changes(before.messages, (key, _, _) => {
    (tray_id, team_id, _) = key
    game = opened(after.games.get((tray_id, team_id)), team_id) else return false
    after.takes_moves(tray_id, tx.now)
      and game.players.has(tx.user_id)
      and not game.inquiry.is_solved()
  })

  kept_sent_in_play =
    tx.keeps_rule("only those in the queue write, until the game ends", sent_in_play)
  proved require kept_sent_in_play

  // Messages are kept for good, and are the only rows that one player can keep adding.
  talk_fits = after.messages.all_changes(before.messages, (key, _, _) => {
    after.messages.count_under((key.0, key.1)) <= 1000
  })

  kept_talk_fits = tx.keeps_rule("a game's talk holds at most 1,000 messages", talk_fits)
  proved require kept_talk_fits
}
