// Playing a tray: sitting down to it, and taking turns.
import calls { Seen }
import server/backend { Now, Tx, User }
import server/private_rows { Private }
import ../share/puzzle { Explanation, Weighing }
import ./access
import ./account
import ./game { Game }
import ./review { Review }
import ./rows { Tray }
import ./state { State }

// The turn that a player was looking at. A call that was meant for an earlier one is refused.
pub data Turn { tray_id: Text, number: Int }

pub data Player { key id: Text, name: Text, is_me: Bool }

// `players` begins with the one whose turn it is. A game that only one person has played has no
// talk.
pub data MyGame {
  team_name: Text,
  players: List<Player>,
  turn: Turn,
  may_skip: Bool,
  has_talk: Bool,
  fitting: List<Explanation>,
  review: Review,
}

// How someone stands with a tray.
pub type Seating =
  | no_team
  | not_begun(team_name: Text)
  | begun_without_me(team_name: Text)
  | back_on_team(team_name: Text)  // the one that they played for, and they have yet to sit again
  | played_for(team_name: Text)    // a team that they're no longer on
  | seated(game: MyGame)

export query mine(user: User, db: State, now: Now, tray_id: Text) -> Seating {
  _ = access.tray(db, tray_id)
  if access.game_to_see(db, user, tray_id) is some((team_id, game)) {
    return :seated(MyGame {
      team_name: db.team_name(team_id),
      players: game.players.map(id => Player {
        id,
        name: account.name_of(db, id),
        is_me: id == user.id,
      }),
      turn: Turn { tray_id, number: game.turn },
      may_skip: not game.is_turn_of(user.id) and game.has_kept_waiting(now),
      has_talk: game.all_players().size > 1,
      fitting: game.inquiry.fitting(),
      review: review.of_game(db, game),
    })
  }

  without_seat(db, user, tray_id)
}

// How someone stands if they have no game to see. This doesn't look inside any.
pub fn without_seat(db: State, user: User, tray_id: Str) -> Seating {
  if db.seats.get((tray_id, user.id)) is some(played_for) {
    name = db.team_name(played_for)
    return if db.team_of(user.id) == played_for { :back_on_team(name) } else { :played_for(name) }
  }

  team_id = db.team_of(user.id) else return :no_team
  team_name = db.team_name(team_id)
  if db.games.has((tray_id, team_id)) {
    :begun_without_me(team_name)
  } else {
    :not_begun(team_name)
  }
}

// Begins the team's game, or joins it if a teammate already has. It does nothing for someone who
// has played this tray for another team.
export mutation sit_down(edit db: State, edit tx: Tx, tray_id: Text) {
  tray = access.tray_to_play(db, tx, tray_id)
  played_for = db.seats.get((tray_id, tx.user_id))
  if played_for is not none and played_for != db.team_of(tx.user_id) { return }
  team_id = db.team_of(tx.user_id) else fail calls.invalid("Start or join a team first.")
  if played_for is none { db.seats.insert((tray_id, tx.user_id), team_id) }
  if db.games.has((tray_id, team_id)) {
    join_late(edit db, tx, tray_id, is_first_seat: played_for is none)
  } else {
    begin(edit db, tx, tray_id, tray, team_id)
  }
}

fn begin(edit db: State, tx: Tx, tray_id: Str, tray: Tray, team_id: Str) {
  require db.seats.get((tray_id, tx.user_id)) == team_id and db.team_of(tx.user_id) == team_id

  var players: List<Text> = [tx.user_id]
  for person_id in db.members_of(team_id) {
    invariant db.seats.row((tray_id, tx.user_id)) == team_id
    invariant every key: (Text, Text) {
      db.seats.row(key) == (old db).seats.row(key)
        or ((old db).seats.row(key) is none and key.0 == tray_id and players.has(key.1))
    }

    invariant players.has(tx.user_id) and players.all_distinct(id => id)
    invariant every id in players {
      db.team_of(id) == team_id and db.seats.row((tray_id, id)) == team_id
    }

    if db.seats.has((tray_id, person_id)) { continue }
    db.seats.insert((tray_id, person_id), team_id)
    players.push(person_id)
  }

  save(edit db, tray_id, team_id, Game(tray.puzzle, players, tx.now))
}

// A refusal undoes the new seat, so it doesn't use up their one try.
fn join_late(edit db: State, tx: Tx, tray_id: Str, is_first_seat: Bool) {
  (team_id, game) = access.game_to_take_seat_in(db, tx, tray_id)
  if game.inquiry.is_solved() {
    if is_first_seat {
      fail calls.invalid(
        "Your team has already solved this tray. You can see its game once the tray closes."
      )
    }

    // An older release let people look on after the win. They keep that seat, and get no turns.
    if not game.former_players.has(tx.user_id) { return }
  }

  if game.players.has(tx.user_id) { return }
  save(edit db, tray_id, team_id, game.after_seating(tx.user_id, tx.now))
}

export mutation weigh(edit db: State, edit tx: Tx, seen: Seen<Turn>, weighing: Weighing) {
  (team_id, game) = game_at_turn(db, tx, seen)
  if not game.is_turn_of(tx.user_id) { fail calls.forbidden("It isn't your turn.") }
  if game.inquiry.objection_to(weighing) is some(objection) { fail calls.invalid(objection) }
  save(edit db, seen.value.tray_id, team_id, game.after_weighing(weighing, tx.now))
}

// Passes the caller's own turn, or skips that of a teammate who has kept the others waiting.
export mutation end_turn(edit db: State, edit tx: Tx, seen: Seen<Turn>) {
  (team_id, game) = game_at_turn(db, tx, seen)
  if not game.is_turn_of(tx.user_id) and not game.has_kept_waiting(tx.now) {
    fail calls.forbidden("Give your teammate ten minutes before you skip their turn.")
  }

  save(edit db, seen.value.tray_id, team_id, game.after_turn(tx.now))
}

fn game_at_turn(db: State, tx: Tx, seen: Seen<Turn>) -> (Text, Game) {
  tray_id = seen.value.tray_id
  (team_id, game) = access.game_to_play(db, tx, tray_id)
  seen.check_unchanged(
    Turn { tray_id, number: game.turn },
    message: "That turn is over. Have another look at the balance.",
  )
  (team_id, game)
}

fn save(edit db: State, tray_id: Str, team_id: Str, take game: Game) {
  db.games.put((tray_id, team_id), Private(team_id, game))
}
