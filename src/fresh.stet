// Finds an editor a puzzle that no tray has used.
import random
import server/backend { Staff }
import ../share/puzzle { Marks, Puzzle, Suspicion, max_weights }
import ./par_table { par_of }
import ./rows { Kind, kind_of }
import ./rules
import ./state { State }

// One puzzle of each kind whose par is 3 or 4, in a jumbled order.
const offers: List<Puzzle> = one_of_each_kind()

// `in_form` is the puzzle that the editor is looking at, unless its marks have too few suspects.
// Returns none if every kind has been used.
export query find(_editor: Staff, db: State, in_form: Puzzle?) -> Puzzle? {
  claim if succeeds and result is some(offer) { is_fresh(db, offer) }

  shown = in_form.map(kind)
  newest = db.trays.all().reversed().limit(1).values().first()?.kind()

  // It goes on from the form's puzzle, so that pressing again and again doesn't go to and fro.
  start = offers.find_where(offer => kind(offer) == shown) else 0
  in_turn = List.filled_by(offers.size, i => (start + i) % offers.size)
  unused = in_turn.filter(at => is_unused(db, offers[at]))
  best = try unused.min_by(at => {
    offered = kind(offers[at])
    (offered == shown, is_near(offered, shown), is_near(offered, newest))
  })

  offers[best]
}

// Whether it's no twin of any tray, open or closed.
spec fn is_fresh(db: State, puzzle: Puzzle) -> Bool {
  every id: Text {
    if db.trays.row(id) is some(tray) { not rules.are_twins(puzzle, par_of(puzzle), tray) }
  }
}

fn kind(puzzle: Puzzle) -> Kind { kind_of(puzzle, par_of(puzzle)) }

fn is_unused(db: State, puzzle: Puzzle) -> Bool {
  claim if result { is_fresh(db, puzzle) }

  db.trays.count_by(it => it.kind, kind(puzzle).index_key()) == 0
}

// A near copy has about as many weights under each suspicion, whatever its par.
fn is_near(ours: Kind, other: Kind?) -> Bool {
  theirs = other else return false
  (ours.unmarked - theirs.unmarked).abs()
      + (ours.commoner - theirs.commoner).abs()
      + (ours.rarer - theirs.rarer).abs()
    <= 3
}

// Shuffling first varies their pans and their sound weights too.
fn one_of_each_kind() -> List<Puzzle> {
  var puzzles = every_puzzle().filter(it => par_of(it) is 3 | 4), rng = random.new(1)
  rng.shuffle(edit puzzles)
  var by_kind = Map.of(puzzles, it => (kind(it), copy it)).values()
  rng.shuffle(edit by_kind)
  by_kind
}

// In each, the weights that have the same mark are together.
fn every_puzzle() -> List<Puzzle> {
  var puzzles = List<Puzzle>()
  for size in 3..=max_weights {
    for suspects in par_table.positions(size) {
      var listed = List.filled(suspects.either, Suspicion.either)
      listed.grow_by(suspects.heavy, :heavy)
      listed.grow_by(suspects.light, :light)
      listed.grow_by(size - listed.size, :sound)
      marks = Marks.of(listed) else continue
      for pan_limit in 1..=size / 2 { puzzles.push(Puzzle { size, pan_limit, marks }) }
    }
  }

  puzzles
}
