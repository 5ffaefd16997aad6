// Who may see and do what. Queries and mutations get their rows from these functions, and don't
// test the user themselves.
import calls
import server/backend { Tx, User }
import server/private_rows { Private }
import ./game { Game }
import ./rows { Message, Tray }
import ./state { Messages, State }

// ## Trays

// Everyone who is signed in may see every tray.
pub fn tray(db: State, id: Str) -> Tray {
  db.trays.get(id) else fail calls.not_found("There's no such tray. It may have been removed.")
}

const has_closed = "This tray has closed."

pub fn open_tray(db: State, id: Str) -> Tray {
  found = tray(db, id)
  if found.is_closed { fail calls.invalid(has_closed) }
  found
}

// Moves stop at the closing time, without waiting for the closing to be saved.
pub fn tray_to_play(db: State, tx: Tx, id: Str) -> Tray {
  found = tray(db, id)
  if found.is_closed or tx.now >= found.closes_at { fail calls.invalid(has_closed) }
  found
}

pub fn closed_tray(db: State, id: Str) -> Tray {
  found = tray(db, id)
  if not found.is_closed {
    fail calls.forbidden("You can see that once the tray has closed.")
  }

  found
}

// ## Teams

// Everyone who is signed in may see every team, even one whose last member has gone.
pub fn check_team_exists(db: State, id: Str) {
  if not db.teams.has(id) { fail calls.not_found("There's no such team.") }
}

// Returns the caller's team, if this person is asking to join it.
pub fn team_asked_for(db: State, tx: Tx, person_id: Str) -> Text {
  if db.requests.get(person_id) is some(team_id)
      and db.team_of(tx.user_id) == team_id
      and db.team_of(person_id) is none {
    return team_id
  }

  fail calls.not_found("They're no longer asking to join your team.")
}

// Going by seniority keeps a newcomer from taking over a team and its results.
pub fn may_remove(db: State, remover_id: Str, person_id: Str) -> Bool {
  mine = db.memberships.get(remover_id) else return false
  theirs = db.memberships.get(person_id) else return false
  mine.team_id == theirs.team_id and mine.since < theirs.since
}

// ## Games

const not_playing = "You aren't playing this tray."

pub spec fn is_still_open(db: State, tray_id: Str) -> Bool {
  db.trays.row(tray_id) is some(posted) and not posted.is_closed
}

pub spec fn is_on(db: State, person_id: Str, team_id: Str) -> Bool {
  db.memberships.row(person_id)?.team_id == team_id
}

// Whether they've had a seat with this team on this tray, and are on the team now.
spec fn plays_for(db: State, person_id: Str, tray_id: Str, team_id: Str) -> Bool {
  db.seats.row((tray_id, person_id)) == team_id and is_on(db, person_id, team_id)
}

pub spec fn saved_game(db: State, tray_id: Str, team_id: Str) -> Game? {
  db.games.row((tray_id, team_id))?.read(private_rows.read_as(team_id))
}

// Whether they play for this team, and aren't waiting to take a seat again on an open tray.
spec fn may_see(db: State, person_id: Str, tray_id: Str, team_id: Str) -> Bool {
  plays_for(db, person_id, tray_id, team_id)
    and db.trays.row(tray_id) is not none
    and saved_game(db, tray_id, team_id) is some(game)
    and not (is_still_open(db, tray_id) and game.former_players.has(person_id))
}

// The game that the user has a seat in, with its team's id. A player who went off that team and was
// let back in has to take a seat again, unless the tray has closed.
pub fn game_to_see(db: State, user: User, tray_id: Str) -> (Text, Game)? {
  claim every team_id: Text {
    (result?.0 == team_id) == may_see(db, user.id, tray_id, team_id)
  }

  claim if result is some((team_id, game)) {
    identical(saved_game(db, tray_id, team_id), some(game))
  }

  (team_id, game) = try game_ever_seated_in(db, user.id, tray_id)
  is_open = not (try db.trays.get(tray_id)).is_closed
  if is_open and game.former_players.has(user.id) { return none }
  (team_id, game)
}

// Unlike `game_to_see`, this is also for someone who is back on the team and has yet to sit again.
// So a reply mustn't show it.
pub fn game_to_take_seat_in(db: State, tx: Tx, tray_id: Str) -> (Text, Game) {
  claim if succeeds { plays_for(db, tx.user_id, tray_id, result.0) }

  _ = tray_to_play(db, tx, tray_id)
  game_ever_seated_in(db, tx.user_id, tray_id) else fail calls.forbidden(not_playing)
}

// For someone in the order of turns of a game that hasn't ended, whoever's turn it is.
pub fn game_to_play(db: State, tx: Tx, tray_id: Str) -> (Text, Game) {
  (team_id, game) = game_to_take_seat_in(db, tx, tray_id)

  // This comes first, since someone who has yet to sit again mustn't learn of the win.
  if game.former_players.has(tx.user_id) { fail calls.forbidden(not_playing) }
  if game.inquiry.is_solved() {
    fail calls.invalid("Your team has already found the odd weight.")
  }

  // This comes last, since an older release's onlooker has no turns, but can see the win.
  if not game.players.has(tx.user_id) { fail calls.forbidden(not_playing) }
  (team_id, game)
}

// Their team's game, if they've ever had a seat in it.
fn game_ever_seated_in(db: State, person_id: Str, tray_id: Str) -> (Text, Game)? {
  claim if result is some((team_id, game)) {
    plays_for(db, person_id, tray_id, team_id)
      and identical(saved_game(db, tray_id, team_id), some(game))
  }

  team_id = try db.team_of(person_id)
  if db.seats.get((tray_id, person_id)) != team_id { return none }
  stored = try db.games.get((tray_id, team_id))
  (team_id, try stored.read(private_rows.read_as(team_id)))
}

pub fn game_to_review(db: State, user: User, tray_id: Str, team_id: Str) -> Game {
  claim if succeeds {
    identical(saved_game(db, tray_id, team_id), some(result))
      and (may_see(db, user.id, tray_id, team_id) or not is_still_open(db, tray_id))
  }

  if game_to_see(db, user, tray_id) is some((own_team, game)) and own_team == team_id {
    return game
  }

  _ = closed_tray(db, tray_id)
  stored = db.games.get((tray_id, team_id))
  stored?.read(private_rows.read_as(team_id)) else fail calls.not_found("That team didn't play.")
}

// The newest messages in the user's own game, with their ids. Someone who only looked on after the
// win gets none.
pub fn messages(db: State, user: User, tray_id: Str, limit: Int) -> List<(Text, Message)> {
  claim every (id, message) in result {
    db.seats.row((tray_id, user.id)) is some(team_id)
      and may_see(db, user.id, tray_id, team_id)
      and saved_game(db, tray_id, team_id) is some(game)
      and (game.players.has(user.id) or game.former_players.has(user.id))
      and db.messages.row((tray_id, team_id, id))?.read(private_rows.read_as(team_id)) == message
  }

  (team_id, game) = game_to_see(db, user, tray_id) else return []
  if not game.all_players().has(user.id) { return [] }
  newest_messages(db.messages, tray_id, team_id, limit)
}

// This is given only the table that it reads, so that a proof can tell that no game affects it.
fn newest_messages(
  saved: Messages,
  tray_id: Str,
  team_id: Str,
  limit: Int,
) -> List<(Text, Message)> {
  claim every (id, message) in result {
    saved.row((tray_id, team_id, id))?.read(private_rows.read_as(team_id)) == message
  }

  reader = private_rows.read_as(team_id)
  newest = saved.all().under((tray_id, team_id)).reversed().limit(limit).to_list()
  prove every (key, _) in newest { key.0 == tray_id and key.1 == reader.owner }

  newest.filter_map(((key, stored)) => (key.2, try stored.read(reader)))
}

// ## Scores

// All that's told of a game before its review is.
pub data Score { team_id: Text, players: List<Text>, weighings: Int, is_solved: Bool }

// Whose scores on a tray someone may see.
type Visible = nobodys | winners | everyones

fn visible_scores(db: State, user: User, tray_id: Str) -> Visible {
  posted = db.trays.get(tray_id) else return :nobodys
  if posted.is_closed { return :everyones }
  (_, game) = game_to_see(db, user, tray_id) else return :nobodys
  if game.inquiry.is_solved() { :winners } else { :nobodys }
}

fn Visible.has(self, score: Score) -> Bool {
  self is :everyones or (self is :winners and score.is_solved)
}

// The claims below go by these three, and not by `visible_scores`, so a slip there can't change
// them.
spec fn is_closed(db: State, tray_id: Str) -> Bool {
  db.trays.row(tray_id) is some(posted) and posted.is_closed
}

spec fn has_won(db: State, user: User, tray_id: Str) -> Bool {
  game_to_see(db, user, tray_id) is some((_, own)) and own.inquiry.is_solved()
}

spec fn may_see_score(db: State, user: User, tray_id: Str, team_id: Str) -> Bool {
  saved_game(db, tray_id, team_id) is some(game)
    and (is_closed(db, tray_id) or (has_won(db, user, tray_id) and game.inquiry.is_solved()))
}

// It's none for someone who may see nobody's.
pub fn scores(db: State, user: User, tray_id: Str) -> List<Score>? {
  claim (result is not none) == (is_closed(db, tray_id) or has_won(db, user, tray_id))

  // Each score is a saved game's, and none that may be shown is left out.
  claim if result is some(shown) {
    every score in shown {
      is_true_score(db, tray_id, score) and may_see_score(db, user, tray_id, score.team_id)
    }
  }

  claim if result is some(shown) {
    every team_id: Text {
      if may_see_score(db, user, tray_id, team_id) {
        any score in shown { score.team_id == team_id }
      }
    }
  }

  // Each team comes once, and the order tells nothing.
  claim if result is some(shown) { shown.strictly_sorted((a, b) => a.team_id < b.team_id) }

  visible = visible_scores(db, user, tray_id)
  if visible is :nobodys { return none }
  keys = db.games.keys_in(:under(tray_id))
  all = keys.map(key => {
    game = db.games.get(key)?.read(private_rows.read_as(key.1)) else panic("it's its team's")
    score_of(key.1, game)
  })

  // `all` has each of the tray's games, truly, and in the order of their keys.
  prove every team_id: Text {
    if db.games.row((tray_id, team_id)) is not none { keys.has((tray_id, team_id)) }
  }

  prove every i, key in keys {
    all.has(all[i]) and is_true_score(db, tray_id, all[i]) and all[i].team_id == key.1
  }

  prove every score in all { is_true_score(db, tray_id, score) }
  prove every key in keys { key.0 == tray_id }
  prove keys.strictly_sorted((a, b) => a.1 < b.1)
  prove all.strictly_sorted((a, b) => a.team_id < b.team_id)
  all.filter(score => visible.has(score))
}

// What `scores` has for one team, without reading every other team's game.
pub fn team_score(db: State, user: User, tray_id: Str, team_id: Str) -> Score? {
  claim (result is not none) == may_see_score(db, user, tray_id, team_id)
  claim if result is some(score) {
    score.team_id == team_id and is_true_score(db, tray_id, score)
  }

  visible = visible_scores(db, user, tray_id)
  if visible is :nobodys { return none }
  stored = try db.games.get((tray_id, team_id))
  score = score_of(team_id, try stored.read(private_rows.read_as(team_id)))
  if visible.has(score) { score } else { none }
}

pub spec fn is_true_score(db: State, tray_id: Str, score: Score) -> Bool {
  saved_game(db, tray_id, score.team_id) is some(game)
    and score.players == game.players + game.former_players
    and score.weighings == game.inquiry.steps.size
    and score.is_solved == game.inquiry.is_solved()
}

fn score_of(team_id: Str, game: Game) -> Score {
  Score {
    team_id,
    players: game.all_players(),
    weighings: game.inquiry.steps.size,
    is_solved: game.inquiry.is_solved(),
  }
}
