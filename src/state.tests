// These tests break each rule in `State.rules` on purpose. The mutations never do, so nothing else
// would notice if a rule were weakened or removed. The same works for a rule that you add.

import ../share/puzzle { Puzzle, TraySize, marked, pans }
import ./games { dozen_in_three }
import ./inquiry { Inquiry }
import ./rows { Wording }

const editor = Role.editor.rank()
const start = Moment.epoch()

fn tray_closing_in(time: Duration) -> Tray {
  Tray {
    wording: Wording { title: "A dozen", note: "" },
    puzzle: Puzzle { size: 12 },
    par: 3,
    closes_at: start + time,
  }
}

// This is no twin of the sample's trays, so it can be posted beside them.
fn smaller(tray: Tray) -> Tray { Tray { ..tray, puzzle: Puzzle { size: 11 } } }

fn closed(tray: Tray) -> Tray { Tray { ..tray, is_closed: true } }

// One tray is open, one's time has just run out, and one closed before the clock was set back. Ann
// and Bo are the Owls, Cy is the Foxes, and Di is asking to join the Owls. The Owls have made a
// weighing on each tray, and it's Bo's turn.
fn sample_state() -> State {
  var sample = State {}
  sample.trays.insert("open", tray_closing_in(1h))
  sample.trays.insert("due", tray_closing_in(0s))
  sample.trays.insert("closed", closed(tray_closing_in(5m)))
  sample.teams.insert("owls", Team { name: "Owls" })
  sample.teams.insert("foxes", Team { name: "Foxes" })
  for (person, team) in [("ann", "owls"), ("bo", "owls"), ("cy", "foxes")] {
    sample.memberships.put(person, Membership { team_id: team, since: start - 1m })
  }

  sample.requests.insert("di", "owls")
  for tray in ["open", "due", "closed"] {
    for person in ["ann", "bo"] { sample.seats.insert((tray, person), "owls") }
    put_game(edit sample, tray, "owls", after_one_weighing())
  }

  sample
}

fn new_game(size: TraySize = 12) -> Game { Game(Puzzle { size }, ["ann", "bo"], start) }

fn after_one_weighing() -> Game { new_game().after_weighing(pans("LR.........."), start) }

fn put_game(edit db: State, tray_id: Str, team_id: Str, game: Game) {
  db.games.put((tray_id, team_id), Private(team_id, game))
}

fn put_on_team(edit db: State, person_id: Str, team_id: Str) {
  db.memberships.put(person_id, Membership { team_id, since: start })
  db.requests.remove(person_id)
}

// Returns the name of the rule that stops `user_id` from making this edit, or "" if none does.
fn broken_rule(user_id: Str, role: Int = 0, make_edit: fn(edit State)) -> Text {
  rule_broken_from(sample_state(), user_id, role, make_edit)
}

fn rule_broken_from(before: State, user_id: Str, role: Int = 0, make_edit: fn(edit State)) -> Text {
  var after = copy before, tx = saved_state.fake_tx(user_id, start, role)
  make_edit(edit after)
  saved_state.run_rules(before, after, edit tx)
  if tx.broken_rule is some(broken) { "{broken.text()}" } else { "" }
}

test "only an editor can set someone else's name" {
  expect broken_rule("ann", db => db.names.put("ann", "Ann")) == ""
  expect broken_rule("bo", editor, db => db.names.put("ann", "Ann")) == ""
  expect broken_rule("bo", db => db.names.put("ann", "Ann")).contains("someone else's name")
}

test "no change gives a name a forbidden character, but an older name can keep one" {
  name = "Ants\u{202E}"
  expect broken_rule("cy", db => db.names.put("cy", name)).contains("forbidden character")
  expect broken_rule("cy", db => db.teams.put("foxes", Team { name }))
    .contains("forbidden character")

  var before = sample_state()
  before.names.put("di", name)
  before.teams.put("owls", Team { name })
  expect rule_broken_from(before, "bo", db => put_on_team(edit db, "di", "owls")) == ""
}

test "only an editor can post or change a tray" {
  (id, tray) = each(("new", smaller(tray_closing_in(1m))), ("open", tray_closing_in(1m)))
  expect broken_rule("ann", editor, db => db.trays.put(id, tray)) == ""
  expect broken_rule("ann", db => db.trays.put(id, tray)).contains("only an editor")
}

test "no tray is posted while its twin is open, or could be if the clock went back" {
  dozen = tray_closing_in(1h)
  (other, is_allowed) = each(
    (dozen, false),
    (tray_closing_in(0s), false),
    (Tray { ..dozen, puzzle: Puzzle { size: 12, pan_limit: 4 } }, false),
    (Tray { ..dozen, puzzle: Puzzle { size: 12, pan_limit: 2 }, par: 4 }, true),
    (smaller(dozen), true),
    (closed(dozen), true),
  )
  var before = State {}
  before.trays.insert("other", other)
  broken = rule_broken_from(before, "ed", editor, db => db.trays.put("new", dozen))
  expect if is_allowed { broken == "" } else { broken.contains("its twin is open") }
}

test "twins go by the counts of their marks, either way round, and not by sound weights" {
  (letters, is_allowed) = each(
    ("EEEEHHHHLLLS", false),
    ("SLLLLHHHEEEE", false),
    ("EEEEHHHHLLL", false),
    ("EEEEHHHHHLLS", true),
    ("EEEEEHHHHLLL", true),
    ("EEEEEEEEEEEE", true),
  )
  var before = State {}
  before.trays.insert("other", Tray { ..tray_closing_in(1h), puzzle: marked("EEEEHHHHLLLS", 3) })
  posted = Tray { ..tray_closing_in(1h), puzzle: marked(letters) }
  broken = rule_broken_from(before, "ed", editor, db => db.trays.put("new", posted))
  expect if is_allowed { broken == "" } else { broken.contains("its twin is open") }
}

test "nobody asks to join a team for someone else" {
  expect broken_rule("ed", db => db.requests.put("ed", "owls")) == ""
  expect broken_rule("ann", db => db.requests.put("ed", "owls")).contains("for someone else")
}

test "a request is ended by its asker or a member of that team, and not even by an editor" {
  expect broken_rule(each("di", "ann", "bo"), db => db.requests.remove("di")) == ""
  expect broken_rule(each("cy", "ed", ""), each(0, editor), db => db.requests.remove("di"))
    .contains("cancels someone else's")
}

test "a member doesn't end a request while they do something else" {
  var before = sample_state()
  before.requests.insert("ed", "owls")
  message = Private("owls", Message { author_id: "bo", sent_at: start, content: :says("Hello") })
  (deed, ends_dis) = (each(0..5), each(false, true))
  broken = rule_broken_from(before, "bo", db => {
    if ends_dis { db.requests.remove("di") }
    match deed {
      0 => put_on_team(edit db, "ed", "owls")
      1 => { db.requests.remove("ed") }
      2 => put_game(edit db, "open", "owls", after_one_weighing().after_turn(start))
      3 => db.messages.put(("open", "owls", "1"), message)
      else => db.names.put("bo", "Bo")
    }
  })

  expect if ends_dis { broken.contains("cancels someone else's") } else { broken == "" }
}

test "a team that breaks up ends only the requests to join it" {
  var before = sample_state()
  before.requests.insert("ed", "foxes")
  (asker, is_allowed) = each(("ed", true), ("di", false))
  broken = rule_broken_from(before, "cy", db => {
    db.memberships.remove("cy")
    db.requests.remove(asker)
  })

  expect if is_allowed { broken == "" } else { broken.contains("cancels someone else's") }
}

test "joining a team takes a request and a welcome" {
  expect broken_rule("bo", db => put_on_team(edit db, "di", "owls")) == ""
  (caller, person, team) = each(("di", "di", "owls"), ("cy", "di", "owls"), ("cy", "di", "foxes"))
  expect broken_rule(caller, db => put_on_team(edit db, person, team)).contains("a welcome")
}

test "joining a team uses up the request, and gives no seniority" {
  (since, keeps_request) = each((start, true), (start - 1ms, false), (start + 1ms, false))
  broken = broken_rule("bo", db => {
    db.memberships.put("di", Membership { team_id: "owls", since })
    if not keeps_request { db.requests.remove("di") }
  })

  expect broken.contains("a welcome")
}

// Returns the rule that stops Ann from letting Di in, if Bo's seniority counts from `bos_time`.
fn rule_against_joining_after(bos_time: Moment, since: Moment) -> Text {
  var before = sample_state()
  before.memberships.put("bo", Membership { team_id: "owls", since: bos_time })
  rule_broken_from(before, "ann", db => {
    db.memberships.put("di", Membership { team_id: "owls", since })
    db.requests.remove("di")
  })
}

test "a newcomer is junior to every teammate" {
  expect rule_against_joining_after(start - 1ms, start) == ""
  expect rule_against_joining_after(each(start, start + 1h), start).contains("junior to every")
  expect rule_against_joining_after(start + 1h, start + 1h + 1ms) == ""
  expect rule_against_joining_after(start + 1h, start + 2h).contains("a welcome")
}

test "nobody changes when a member joined" {
  earlier = Membership { team_id: "owls", since: start - 1h }
  expect broken_rule(each("ann", "bo"), db => db.memberships.put("bo", earlier))
    .contains("a welcome")
}

// Returns the rule that stops Ed from making these parts of a new team.
fn rule_against_founding(has_row: Bool, has_member: Bool) -> Text {
  broken_rule("ed", db => {
    if has_row { db.teams.put("moles", Team { name: "Moles" }) }
    if has_member { put_on_team(edit db, "ed", "moles") }
  })
}

test "a team begins with its founder on it" {
  expect rule_against_founding(true, true) == ""
  expect rule_against_founding(true, false).contains("its members'")
  expect rule_against_founding(false, true).contains("a welcome")
}

test "no outsider renames a team, not even an editor" {
  renamed = Team { name: "Fools" }
  expect broken_rule("cy", editor, db => db.teams.put("owls", renamed)).contains("its members'")
}

test "no team takes another's name, but two that an older release let through can stay" {
  twin = Team { name: "Owls\u{200B}" }
  expect broken_rule("cy", db => db.teams.put("foxes", twin)).contains("another's name")

  var before = sample_state()
  before.teams.put("foxes", twin)
  expect rule_broken_from(before, "bo", db => put_on_team(edit db, "di", "owls")) == ""
}

test "a team stays while it has a member or a game" {
  (has_member, has_game) = (each(true, false), each(true, false))
  var before = sample_state()
  if not has_member { before.memberships.remove("cy") }
  if has_game { put_game(edit before, "closed", "foxes", new_game()) }
  broken = rule_broken_from(before, "cy", db => db.teams.remove("foxes"))
  expect if has_member or has_game { broken.contains("stays while") } else { broken == "" }
}

// Ann has been an Owl longest, and Cy a Fox for longer still. Bo and Di joined the Owls together.
fn rule_against_taking_off(person_id: Str, user_id: Str, role: Int = 0) -> Text {
  var before = sample_state()
  for tray in ["open", "due"] { before.games.remove((tray, "owls")) }
  before.memberships.put("ann", Membership { team_id: "owls", since: start - 1h })
  before.memberships.put("cy", Membership { team_id: "foxes", since: start - 2h })
  for person in ["bo", "di"] { put_on_team(edit before, person, "owls") }
  rule_broken_from(before, user_id, role, db => db.memberships.remove(person_id))
}

test "a member can leave, or be removed by a teammate who joined before them" {
  expect rule_against_taking_off("bo", each("bo", "ann")) == ""
  expect rule_against_taking_off("bo", each("cy", "di", "ed", "")).contains("senior teammate")
  expect rule_against_taking_off("ann", "bo").contains("senior teammate")
  expect rule_against_taking_off("bo", "ed", editor).contains("only by disabling")
}

test "a tray keeps its puzzle, and never reopens" {
  (id, time) = (each("due", "closed"), each(5m, 1h))
  expect broken_rule("ed", editor, db => db.trays.put(id, tray_closing_in(time)))
    .contains("reopens")
  expect broken_rule("ed", editor, db => db.trays.put("open", smaller(tray_closing_in(1h))))
    .contains("keeps its puzzle")
  expect broken_rule("ed", editor, db => db.trays.remove("open")).contains("keeps its puzzle")
}

test "not even an editor changes a tray's marks" {
  remarked = Tray { ..tray_closing_in(1h), puzzle: marked("EEEEEEEEEEES") }
  expect broken_rule("ed", editor, db => db.trays.put("open", remarked))
    .contains("keeps its puzzle")
}

test "a tray can be closed now or later, but not in the past" {
  (id, time, is_allowed) = each(
    ("open", 0s, true),
    ("open", 1m, true),
    ("open", 0s - 1ms, false),
    ("due", 0s - 1ms, false),
    ("new", 1ms, true),
    ("new", 0s, false),
  )
  tray = if id == "new" { smaller(tray_closing_in(time)) } else { tray_closing_in(time) }
  broken = broken_rule("ed", editor, db => db.trays.put(id, tray))
  expect if is_allowed { broken == "" } else { broken.contains("backdated") }
}

test "a tray isn't closed ahead of its closing time, and that time then stays" {
  expect broken_rule("ed", editor, db => db.trays.put("open", closed(tray_closing_in(0s)))) == ""
  (id, time) = each(("open", 1h), ("new", 1h), ("closed", 1m), ("closed", 1h))
  expect broken_rule("ed", editor, db => db.trays.put(id, closed(tray_closing_in(time))))
    .contains("backdated")
}

test "it takes no editor to close a tray whose time is up, if nothing else about it changes" {
  due = closed(tray_closing_in(0s))
  expect broken_rule("", db => db.trays.put("due", due)) == ""
  (id, tray) = each(
    ("open", due),
    ("open", closed(tray_closing_in(1h))),
    ("due", Tray { ..due, wording: Wording { title: "Twelve", note: "" } }),
  )
  expect broken_rule("", db => db.trays.put(id, tray)).contains("only an editor")
}

test "a closed tray can still be reworded, but no tray's par changes" {
  reworded = Tray { ..closed(tray_closing_in(5m)), wording: Wording { title: "Twelve", note: "" } }
  expect broken_rule("ed", editor, db => db.trays.put("closed", reworded)) == ""
  expect broken_rule("ed", editor, db => db.trays.put("closed", Tray { ..reworded, par: 4 }))
    .contains("keeps its puzzle")
}

test "a person plays a tray for one team, their own" {
  expect rule_against_beginning(Game { ..new_game(), players: ["cy"] }) == ""
  expect broken_rule("cy", db => db.seats.put(("open", "cy"), "owls")).contains("one team")
  expect broken_rule("ann", db => db.seats.put(("open", "cy"), "foxes")).contains("one team")
  expect broken_rule("ann", db => db.seats.remove(("open", "ann"))).contains("one team")
}

// Returns the rule that stops a seat for Di, a new Owl, that doesn't put her in the queue.
fn rule_against_looking_on(user_id: Str, tray_id: Str, game: Game) -> Text {
  var before = sample_state()
  put_on_team(edit before, "di", "owls")
  put_game(edit before, tray_id, "owls", game)
  rule_broken_from(before, user_id, db => db.seats.put((tray_id, "di"), "owls"))
}

test "a seat is in an open game, and comes with turns" {
  (user_id, game) = (each("di", "ann"), each(new_game(), won_game()))
  expect rule_against_looking_on(user_id, each("open", "due", "closed"), game)
    .contains("comes with turns")
  expect broken_rule("cy", db => db.seats.put(("open", "cy"), "foxes")).contains("in an open game")
}

// The same for a seat that does put her in the queue.
fn rule_against_seating(tray_id: Str, game: Game) -> Text {
  var before = sample_state()
  put_on_team(edit before, "di", "owls")
  put_game(edit before, tray_id, "owls", game)
  rule_broken_from(before, "di", db => {
    db.seats.put((tray_id, "di"), "owls")
    put_game(edit db, tray_id, "owls", game.after_seating("di", start))
  })
}

test "nobody gets a first seat in a game that has been won, or whose time is up" {
  expect rule_against_seating("open", new_game()) == ""
  expect rule_against_seating("open", won_game()).contains("has been won")
  expect rule_against_seating(each("due", "closed"), new_game()).contains("in an open game")
}

fn may_save(user_id: Str, game: Game, tray_id: Str = "open") -> Bool {
  broken_rule(user_id, db => put_game(edit db, tray_id, "owls", game)) == ""
}

test "only the player whose turn it is can weigh or pass, and only on an open tray" {
  game = after_one_weighing()
  next = each(game.after_weighing(pans("..LR........"), start), game.after_turn(start))
  expect may_save("bo", next)
  expect not may_save(each("ann", "cy"), next)
  expect not may_save("bo", next, tray_id: each("due", "closed"))
}

test "a weighing ends the turn, and is never changed or taken back" {
  game = after_one_weighing()
  twice = game.after_weighing(pans("..LR........"), start)
  expect not may_save("bo", Game { ..twice, players: game.players })
  expect not may_save("bo", new_game())

  rewritten = new_game().after_weighing(pans("LLRR........"), start)
  expect not may_save("bo", rewritten.after_weighing(pans("....LR......"), start))
  expect broken_rule("bo", db => db.games.remove(("open", "owls"))).contains("goes forward")
}

test "a weighing whose answer is already known is never saved" {
  game = after_one_weighing()
  inquiry = Inquiry { ..game.inquiry, steps: game.inquiry.steps + game.inquiry.steps }
  expect not may_save("bo", Game { ..game.after_turn(start), inquiry, weighers: ["ann", "bo"] })
}

// Returns the rule that stops Cy from beginning the open tray with this game. Fay is a Fox too.
fn rule_against_beginning(game: Game) -> Text {
  var before = sample_state()
  put_on_team(edit before, "fay", "foxes")
  rule_broken_from(before, "cy", db => {
    for person in game.players { db.seats.put(("open", person), "foxes") }
    put_game(edit db, "open", "foxes", game)
  })
}

test "a game begins with the tray's own puzzle and no weighings, at its beginner's first turn" {
  fresh = Game { ..new_game(), players: ["cy", "fay"] }
  expect rule_against_beginning(fresh) == ""
  game = each(
    Game { ..fresh, inquiry: new_game(size: 3).inquiry },
    Game { ..fresh, inquiry: after_one_weighing().inquiry, weighers: ["cy"] },
    Game { ..fresh, players: ["fay", "cy"] },
    Game { ..fresh, players: ["cy"], former_players: ["fay"] },
    Game { ..fresh, turn: 1 },
    Game { ..fresh, turn_began: start - 10m },
    Game { ..fresh, turn_began: start + 1m },
  )
  expect rule_against_beginning(game).contains("goes forward")
}

test "a turn that ends is counted once, the next begins then, and nobody is made a former player" {
  game = after_one_weighing()
  next = each(game.after_weighing(pans("..LR........"), start), game.after_turn(start))
  expect not may_save("bo", Game { ..next, turn: each(0, 1, 3) })
  expect not may_save("bo", Game { ..next, turn_began: start - 10m })
  expect not may_save("bo", Game { ..next, former_players: ["di"] })
}

// Whether this person may change the Owls' game from `was` to `next`. Di is an Owl, and has a seat.
fn may_change(user_id: Str, was: Game, next: Game) -> Bool {
  var before = sample_state()
  put_on_team(edit before, "di", "owls")
  before.seats.put(("open", "di"), "owls")
  put_game(edit before, "open", "owls", was)
  rule_broken_from(before, user_id, db => put_game(edit db, "open", "owls", next)) == ""
}

fn won_game() -> Game {
  var game = new_game()
  for layout in dozen_in_three { game = game.after_weighing(pans(layout), start) }
  game
}

test "a turn is skipped only by someone in the queue, after ten minutes, and before the win" {
  waited = Game { ..after_one_weighing(), turn_began: start - 10m, former_players: ["di"] }
  expect may_change("ann", waited, waited.after_turn(start))
  expect not may_change("di", waited, waited.after_turn(start))

  too_soon = Game { ..waited, turn_began: start - 10m + 1ms }
  expect not may_change("ann", too_soon, too_soon.after_turn(start))
  expect not may_change("bo", won_game(), won_game().after_turn(start))
}

test "taking a seat puts the caller at the back, and changes nothing else" {
  game = Game { ..after_one_weighing(), turn_began: start - 1m, former_players: ["ed"] }
  seated = game.after_seating("di", start)
  expect may_change("di", game, seated) and not may_change("ann", game, seated)
  wrong = each(
    Game { ..seated, players: ["di", "bo", "ann"] },
    Game { ..seated, former_players: ["ed", "gus"] },
    Game { ..seated, turn: game.turn + 1 },
    Game { ..seated, turn_began: start },
  )
  expect not may_change("di", game, wrong)
}

test "nobody is in a game twice, in the queue or out of it" {
  game = after_one_weighing()
  expect not may_save("ann", game.after_seating("ann", start))
  expect rule_against_beginning(Game { ..new_game(), players: ["cy", "fay", "cy"] })
    .contains("nobody twice")
  without_bo = game.after_losing(["bo"], start)
  expect not may_save_as_one_goes("bo", Game { ..without_bo, former_players: ["bo", "bo"] })
  expect not game_rules.lists_each_once(Game { ..game, former_players: ["ann"] })
}

test "after the win, only someone who had played before it can take a seat" {
  (former_players, is_allowed): (List<Text>, Bool) = each((["di"], true), ([], false))
  game = Game { ..won_game(), former_players }
  expect may_change("di", game, game.after_seating("di", start)) == is_allowed
}

fn may_write(user_id: Str, author_id: Str) -> Bool {
  message = Private("owls", Message { author_id, sent_at: start, content: :says("Hello") })
  broken_rule(user_id, db => db.messages.put(("open", "owls", "1"), message)) == ""
}

test "a player writes only as themselves, in their game" {
  expect may_write("ann", "ann") and not may_write("ann", "bo") and not may_write("cy", "cy")
}

// Returns the rule that stops Ann from writing in this game.
fn rule_against_writing(tray_id: Str, game: Game, sent_at: Moment = start) -> Text {
  var before = sample_state()
  put_game(edit before, tray_id, "owls", game)
  message = Private("owls", Message { author_id: "ann", sent_at, content: :says("Hello") })
  rule_broken_from(before, "ann", db => db.messages.put((tray_id, "owls", "1"), message))
}

test "a message has its true time, and comes from the queue of a game that hasn't ended" {
  expect rule_against_writing("open", new_game()) == ""
  expect rule_against_writing("open", new_game(), sent_at: start - 1m).contains("as themselves")
  (tray_id, game) = each(
    ("due", new_game()),
    ("closed", new_game()),
    ("open", won_game()),
    ("open", new_game().after_losing(["ann"], start)),
  )
  expect rule_against_writing(tray_id, game).contains("until the game ends")
}

test "a game's talk holds at most 1,000 messages" {
  (tray_id, count, is_allowed) =
    each(("open", 999, true), ("open", 1000, false), ("closed", 1000, true))
  message = Private("owls", Message { author_id: "ann", sent_at: start, content: :says("Hello") })
  var before = sample_state()
  for number in 0..count { before.messages.put((tray_id, "owls", "{number}"), message) }
  broken = rule_broken_from(before, "ann", db => db.messages.put(("open", "owls", "new"), message))
  expect if is_allowed { broken == "" } else { broken.contains("at most 1,000") }
}

test "someone who is off the team can't move its game or write in it, though they had a seat" {
  message = Private("owls", Message { author_id: "bo", sent_at: start, content: :says("Hello") })
  weighed = after_one_weighing().after_weighing(pans("..LR........"), start)
  var before = sample_state()
  put_on_team(edit before, "bo", "foxes")
  expect rule_broken_from(before, "bo", db => put_game(edit db, "open", "owls", weighed))
    .contains("goes forward")
  expect rule_broken_from(before, "bo", db => db.messages.put(("open", "owls", "1"), message))
    .contains("in their game")
}

test "only a member with a seat is given turns" {
  (second, is_allowed) = each(("fay", true), ("ann", false), ("ed", false), ("gus", false))
  var before = sample_state()
  for member in ["ed", "fay"] { put_on_team(edit before, member, "foxes") }
  for seated in ["cy", "fay", "gus"] { before.seats.insert(("open", seated), "foxes") }
  game = Game(Puzzle { size: 12 }, ["cy", second], start)
  broken = rule_broken_from(before, "cy", db => put_game(edit db, "open", "foxes", game))
  expect if is_allowed { broken == "" } else { broken.contains("is given turns") }
}

test "nobody goes off a team and stays in the order of its turns" {
  leaver = each("ann", "bo")
  expect broken_rule(leaver, db => db.memberships.remove(leaver)).contains("no game waits")
}

// Whether someone may save this game as they leave the Owls, which makes them an outsider.
fn may_save_as_one_goes(leaver: Str, game: Game) -> Bool {
  broken = broken_rule(leaver, db => {
    db.memberships.remove(leaver)
    for tray in ["open", "due"] { put_game(edit db, tray, "owls", game) }
  })

  broken == ""
}

test "when someone goes, they lose their place in the queue, and nothing else is changed" {
  game = after_one_weighing()
  (without_ann, without_bo) = (game.after_losing(["ann"], start), game.after_losing(["bo"], start))
  expect may_save_as_one_goes("ann", without_ann) and may_save_as_one_goes("bo", without_bo)
  expect not may_save_as_one_goes("bo", game.after_losing(["bo", "ann"], start))
  expect not may_save_as_one_goes("bo", Game { ..without_bo, former_players: [] })
  expect not may_save_as_one_goes("ann", Game { ..without_ann, weighers: ["bo"] })
  expect not may_save_as_one_goes("ann", Game { ..without_ann, turn_began: start + 1m })
  expect not may_save_as_one_goes("bo", Game { ..without_bo, turn_began: start - 1m })
  expect not may_save_as_one_goes("ann", Game { ..without_ann, turn: game.turn + 1 })
  expect not may_save_as_one_goes("bo", Game { ..without_bo, turn: game.turn })
  expect not may_save_as_one_goes("bo", Game { ..without_bo, former_players: ["bo", "di"] })
}

test "an outsider can't lock a member out, or spoil a turn, when nobody has gone" {
  game = after_one_weighing()
  expect not may_save(
    "cy",
    each(Game { ..game, former_players: ["ann"] }, Game { ..game, turn: 7 }),
  )
}
