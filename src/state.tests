// These tests break each rule in `State.rules` on purpose. The mutations never do, so nothing else
// would notice if a rule were weakened or removed. The same works for a rule that you add.

const editor = Role.editor.rank()
const start = Moment.epoch()

fn tray_closing_in(time: Duration) -> Tray {
  Tray {
    wording: Wording { title: "A dozen", note: "" },
    puzzle: Puzzle { size: 12 },
    par: 3,
    closes_at: start + time,
  }
}

// One tray is open, and one has just closed. Ann and Bo are the Owls, Cy is the Foxes, and Di is
// asking to join the Owls.
fn sample_state() -> State {
  var sample = State {}
  sample.trays.insert("open", tray_closing_in(1h))
  sample.trays.insert("closed", tray_closing_in(0s))
  sample.teams.insert("owls", Team { name: "Owls" })
  sample.teams.insert("foxes", Team { name: "Foxes" })
  for (person, team) in [("ann", "owls"), ("bo", "owls"), ("cy", "foxes")] {
    put_on_team(edit sample, person, team)
  }

  sample.requests.insert("di", "owls")
  sample
}

fn put_on_team(edit db: State, person_id: Str, team_id: Str) {
  db.memberships.put(person_id, Membership { team_id, since: start })
}

// Returns the name of the rule that stops `user_id` from making this edit, or "" if none does.
fn broken_rule(user_id: Str, role: Int = 0, make_edit: fn(edit State)) -> Text {
  before = sample_state()
  var after = copy before, tx = saved_state.fake_tx(user_id, start, role)
  make_edit(edit after)
  saved_state.run_rules(before, after, edit tx)
  if tx.broken_rule is some(broken) { "{broken.text()}" } else { "" }
}

test "only an editor can set someone else's name" {
  expect broken_rule("ann", db => db.names.put("ann", "Ann")) == ""
  expect broken_rule("bo", editor, db => db.names.put("ann", "Ann")) == ""
  expect broken_rule("bo", db => db.names.put("ann", "Ann")).contains("someone else's name")
}

test "only an editor can post or change a tray" {
  id = each("new", "open")
  expect broken_rule("ann", editor, db => db.trays.put(id, tray_closing_in(1m))) == ""
  expect broken_rule("ann", db => db.trays.put(id, tray_closing_in(1m))).contains("only an editor")
}

test "nobody asks to join a team for someone else" {
  expect broken_rule("ed", db => db.requests.put("ed", "owls")) == ""
  expect broken_rule("ann", db => db.requests.put("ed", "owls")).contains("for someone else")
}

test "joining a team takes a request and a welcome" {
  expect broken_rule("bo", db => put_on_team(edit db, "di", "owls")) == ""
  (caller, person, team) = each(("di", "di", "owls"), ("cy", "di", "owls"), ("cy", "di", "foxes"))
  expect broken_rule(caller, db => put_on_team(edit db, person, team)).contains("a welcome")
}
