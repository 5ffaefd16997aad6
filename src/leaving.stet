// Taking people who are off a team out of the order of turns in its open games.
import server/private_rows { Private }
import server/rules
import ./access { is_on, is_still_open, saved_game }
import ./game { Game }
import ./game_rules
import ./rows { GameKey }
import ./state { database, State }

// For when the server starts. An older release may have saved a game that still seats someone who
// is off its team.
pub fn unseat_earlier_leavers() {
  database.change(
    rules.no_caller(),
    (db, tx) => unseat_leavers(edit db, db.games.all().keys(), tx.now),
  )
}

pub fn unseat_leavers(edit db: State, games: [GameKey], now: Moment) {
  claim identical(db, State { ..old db, games: db.games })
  claim only_unseats(old db, db, now)
  claim every key in games { has_no_leavers(db, key) }

  for done, key in games {
    invariant only_unseats(old db, db, now)
    invariant every i in 0..done { has_no_leavers(db, games[i]) }

    if without_leavers(db, key, now) is some(row) { db.games.put(key, row) }
  }
}

// The row to save for an open game whose order of turns has someone who is off its team, or else
// none. Even an editor who isn't playing can cause that, so the game is given back sealed.
fn without_leavers(db: State, key: GameKey, now: Moment) -> Private<Game>? {
  claim (result is none) == has_no_leavers(db, key)
  claim if result is some(row) { is_unseated(db, key, row, now) }

  (tray_id, team_id) = key
  if (try db.trays.get(tray_id)).is_closed { return none }
  stored = try db.games.get(key)
  game = try stored.read(private_rows.read_as(team_id))
  leavers = game.players.filter(id => db.team_of(id) != team_id)
  if leavers.is_empty() { return none }
  proof losing_leavers_is_fair(db, team_id, game, now)
  Private(team_id, game.after_losing(leavers, now))
}

// ## What the rules' proofs need to know

// Whether this game, if it's open, has only members of its team in the order of turns.
pub spec fn has_no_leavers(db: State, key: GameKey) -> Bool {
  game = saved_game(db, key.0, key.1) else return true
  not is_still_open(db, key.0) or every id in game.players { is_on(db, id, key.1) }
}

spec fn only_unseats(before: State, after: State, now: Moment) -> Bool {
  every key: GameKey {
    identical(after.games.row(key), before.games.row(key))
      or (after.games.row(key) is some(row) and is_unseated(before, key, row, now))
  }
}

// Whether `row` is this open game, with its leavers made former players.
spec fn is_unseated(db: State, key: GameKey, row: Private<Game>, now: Moment) -> Bool {
  was = saved_game(db, key.0, key.1) else return false
  next = row.read(private_rows.read_as(key.1)) else return false
  is_still_open(db, key.0) and is_fair_loss(db, key.1, was, next, now)
}

spec fn is_fair_loss(db: State, team_id: Str, was: Game, next: Game, now: Moment) -> Bool {
  game_rules.only_loses_leavers(was, next, db.memberships, team_id, now)
    and (every id in next.players { was.players.has(id) and is_on(db, id, team_id) })
    and (every id in was.players { next.players.has(id) or next.former_players.has(id) })
    and (every id in was.former_players { next.former_players.has(id) })
    and if was.has_no_repeats() { next.has_no_repeats() }
}

proof fn losing_leavers_is_fair(db: State, team_id: Text, was: Game, now: Moment) {
  spec leavers = was.players.filter(id => db.team_of(id) != team_id)

  require not leavers.is_empty()

  claim if was.after_losing(leavers, now) returns next { is_fair_loss(db, team_id, was, next, now) }

  if was.after_losing(leavers, now) returns next {
    // The code filters out the leavers, and the rule keeps the members, which comes to the same.
    prove every id in was.players { leavers.has(id) == (db.team_of(id) != team_id) }
    prove next.players == was.players.filter(id => db.memberships.get(id)?.team_id == team_id)

    // The first player changes just when the turn ends.
    prove leavers.has(leavers[0])
    prove (next.players.first() == was.players.first()) == not leavers.has(was.players[0])
    prove game_rules.only_loses_leavers(was, next, db.memberships, team_id, now)

    // The leavers come from the queue, once each, so nobody is forgotten or listed twice.
    prove every id in leavers { was.players.has(id) }
    prove if was.has_no_repeats() { leavers.all_distinct(id => id) }
  }
}
