// Proves that teams can't see each other's work: if a game that's hidden from someone had gone any
// other way, each query would give them the same reply, or the same refusal. Nothing calls this.
import server/backend { Now, Staff, User }
import server/members { Members }
import server/private_rows { Private }
import ../share/puzzle { Puzzle }
import ./access { Score }
import ./account
import ./fresh
import ./game { Game }
import ./games
import ./league
import ./lobby
import ./results
import ./review
import ./standings
import ./state { State }
import ./talk
import ./teams
import ./trays
import ./twins

// Every query that takes the State, with its parameters. Add a case for each new one.
pub type Query =
  | my_name
  | fresh(editor: Staff, in_form: Puzzle?)
  | my_game(tray_id: Text)
  | league
  | open_trays
  | closed_trays(before: Text?)
  | team_results(team_id: Text)
  | team_review(tray_id: Text, team_id: Text)
  | par_review(tray_id: Text)
  | standings(tray_id: Text)
  | talk(tray_id: Text)
  | my_team
  | other_teams
  | tray(id: Text)
  | twin(editor: Staff, puzzle: Puzzle)

// A team's game on a tray, and another way that it might have gone.
pub data Secret { tray_id: Text, team_id: Text, instead: Game }

// Whether the tray is open, and the person is off the team, or has no seat in its game, or has yet
// to take theirs again. This doesn't use access.stet's tests, or a slip there would change it too.
spec fn is_hidden(db: State, secret: Secret, person_id: Str) -> Bool {
  game = access.saved_game(db, secret.tray_id, secret.team_id) else return false
  db.trays.row(secret.tray_id) is some(tray)
    and not tray.is_closed
    and (db.memberships.row(person_id)?.team_id != secret.team_id
      or db.seats.row((secret.tray_id, person_id)) != secret.team_id
      or (game.former_players.has(person_id) and secret.instead.former_players.has(person_id)))
}

// The one exception. Someone whose own team has won the tray is told which others have, with how
// many weighings, and who played for them.
spec fn may_tell_by_score(db: State, secret: Secret, person_id: Str) -> Bool {
  own_team = db.seats.row((secret.tray_id, person_id)) else return false
  own_game = access.saved_game(db, secret.tray_id, own_team) else return false
  game = access.saved_game(db, secret.tray_id, secret.team_id) else return false
  own_team != secret.team_id
    and db.memberships.row(person_id)?.team_id == own_team
    and own_game.inquiry.is_solved()
    and not has_same_score(game, secret.instead)
}

// The exception is for the tray's standings, and for the page of a team that has begun it.
spec fn shows_scores(db: State, query: Query, tray_id: Str) -> Bool {
  match query {
    :standings(id) => id == tray_id
    :team_results(team_id) => db.games.row((tray_id, team_id)) is not none
    else => false
  }
}

spec fn has_same_score(one: Game, other: Game) -> Bool {
  if not one.inquiry.is_solved() { return not other.inquiry.is_solved() }
  other.inquiry.is_solved()
    and one.inquiry.steps.size == other.inquiry.steps.size
    and one.players + one.former_players == other.players + other.former_players
}

pub fn a_hidden_game_changes_no_reply(
  db: State,
  accounts: Members,
  secret: Secret,
  user: User,
  now: Now,
  query: Query,
) -> ProofOnly<Bool> fails nothing {
  proved require is_hidden(db, secret, user.id)
  proved require not (shows_scores(db, query, secret.tray_id)
    and may_tell_by_score(db, secret, user.id))
  claim result

  other = swapped(copy db, secret)
  prove is_swapped(db, other, secret)
  match query {
    :my_name => agree(db, other, it => account.my_name(user, it))
    :fresh(editor, in_form) => agree(db, other, it => fresh.find(editor, it, in_form))
    :my_game(tray_id) => agree(db, other, it => games.mine(user, it, now, tray_id))
    :league => league_agrees(db, other, secret, user)
    :open_trays => agree(db, other, it => lobby.open(user, it))
    :closed_trays(before) => closed_trays_agree(db, other, secret, user, before)
    :team_results(team_id) => team_results_agree(db, other, secret, user, team_id)
    :team_review(tray_id, team_id) =>
      agree(db, other, it => review.of_team(user, it, tray_id, team_id))
    :par_review(tray_id) => agree(db, other, it => review.of_par(user, it, tray_id))
    :standings(tray_id) => standings_agree(db, other, secret, user, tray_id)
    :talk(tray_id) => agree(db, other, it => talk.latest(user, it, tray_id))
    :my_team => agree(db, other, it => teams.own_team(user, it, accounts))
    :other_teams => agree(db, other, it => teams.others(user, it))
    :tray(id) => agree(db, other, it => trays.one(user, it, id))
    :twin(editor, puzzle) => agree(db, other, it => twins.of_puzzle(editor, it, puzzle))
  }
}

fn swapped(take db: State, secret: Secret) -> State {
  db.games.put((secret.tray_id, secret.team_id), Private(secret.team_id, secret.instead))
  db
}

type Outcome<T, E> = replied(T) | refused(E)

fn agree<T, E>(one: State, other: State, ask: fn(State) -> T fails E) -> ProofOnly<Bool> {
  first = outcome(one, ask)
  second = outcome(other, ask)
  proof_only(identical(first, second))
}

fn outcome<T, E>(db: State, ask: fn(State) -> T fails E) -> Outcome<T, E> {
  :replied(ask(db) catch failure { return :refused(failure) })
}

// ## The queries that go through all of a tray's games

spec fn is_swapped(db: State, other: State, secret: Secret) -> Bool {
  identical(other, State { ..db, games: other.games })
    and other.games.differs_only_at(db.games, (secret.tray_id, secret.team_id))
    and identical(access.saved_game(other, secret.tray_id, secret.team_id), some(secret.instead))
}

proof fn same_scores(db: State, other: State, secret: Secret, user: User, tray_id: Text) {
  require is_swapped(db, other, secret) and is_hidden(db, secret, user.id)
  require tray_id != secret.tray_id or not may_tell_by_score(db, secret, user.id)
  claim if access.scores(db, user, tray_id) returns a
      and access.scores(other, user, tray_id) returns b {
    identical(a, b)
  }

  if access.scores(db, user, tray_id) returns x and access.scores(other, user, tray_id) returns y {
    prove (x is none) == (y is none)
    if x is some(a) and y is some(b) {
      prove every score in a { b.has(score) }
      prove every score in b { a.has(score) }
      same_members_sorted(a, b, (one, next) => one.team_id < next.team_id)
    }
  }
}

proof fn same_standings(db: State, other: State, secret: Secret, user: User, tray_id: Text) {
  require is_swapped(db, other, secret) and is_hidden(db, secret, user.id)
  require tray_id != secret.tray_id or not may_tell_by_score(db, secret, user.id)
  claim if standings.ranked(db, user, tray_id) returns a
      and standings.ranked(other, user, tray_id) returns b {
    identical(a, b)
  }

  same_scores(db, other, secret, user, tray_id)
}

fn standings_agree(
  db: State,
  other: State,
  secret: Secret,
  user: User,
  tray_id: Text,
) -> ProofOnly<Bool> {
  proved require is_swapped(db, other, secret) and is_hidden(db, secret, user.id)
  proved require tray_id != secret.tray_id or not may_tell_by_score(db, secret, user.id)
  claim result

  proof same_standings(db, other, secret, user, tray_id)
  agree(db, other, it => standings.of_tray(user, it, tray_id))
}

fn league_agrees(db: State, other: State, secret: Secret, user: User) -> ProofOnly<Bool> {
  proved require is_swapped(db, other, secret) and is_hidden(db, secret, user.id)
  claim result

  closed = state.closed_page(db.trays, "", league.trays_counted).items
  a = league.results(db, user, closed)
  b = league.results(other, user, closed)
  prove every i in 0..closed.size { identical(a[i], b[i]) } by {
    same_scores(db, other, secret, user, closed[i].0)
  }

  prove identical(a, b)  // The rest of the query reads no game.
  agree(db, other, it => league.latest(user, it))
}

fn closed_trays_agree(
  db: State,
  other: State,
  secret: Secret,
  user: User,
  before: Text?,
) -> ProofOnly<Bool> {
  proved require is_swapped(db, other, secret) and is_hidden(db, secret, user.id)
  claim result

  closed = state.closed_page(db.trays, before else "", lobby.page_size).items
  a = lobby.with_results(db, user, closed)
  b = lobby.with_results(other, user, closed)
  prove every i in 0..closed.size { identical(a[i], b[i]) } by {
    same_standings(db, other, secret, user, closed[i].0)
  }

  agree(db, other, it => lobby.closed(user, it, before))
}

fn team_results_agree(
  db: State,
  other: State,
  secret: Secret,
  user: User,
  team_id: Text,
) -> ProofOnly<Bool> {
  proved require is_swapped(db, other, secret) and is_hidden(db, secret, user.id)
  proved require db.games.row((secret.tray_id, team_id)) is none
    or not may_tell_by_score(db, secret, user.id)
  claim result

  // The team has begun the same trays, so the same wins are counted, and they get the same places.
  ours = db.trays_begun_by(team_id)
  theirs = other.trays_begun_by(team_id)
  proof same_members_sorted(ours, theirs, (a, b) => a < b)
  prove every id in ours {
    identical(access.team_score(db, user, id, team_id), access.team_score(other, user, id, team_id))
  }

  counted = results.wins(db, user, team_id)
  recounted = results.wins(other, user, team_id)
  prove every win in counted { recounted.has(win) }
  prove every win in recounted { counted.has(win) }
  proof same_members_sorted(counted, recounted, (a, b) => a.tray_id < b.tray_id)
  listed = results.latest(counted)
  a = results.rows_of(db, user, listed)
  b = results.rows_of(other, user, listed)
  prove every i in 0..listed.size { identical(a[i], b[i]) } by {
    same_scores(db, other, secret, user, listed[i].tray_id)
  }

  prove identical(a, b)
  agree(db, other, it => results.of_team(user, it, team_id))
}
