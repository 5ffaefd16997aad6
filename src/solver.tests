import ../share/puzzle { Explanation, Place }
import ./balance

test "with roomy pans, par is two for up to four weights, and three for up to a dozen" {
  size = each(3..=12)
  expect par(Puzzle { size }) == if size <= 4 { 2 } else { 3 }
}

test "with one weight to a pan, each weighing clears two, and the last pair takes one more" {
  size = each(3..=12)
  expect par(Puzzle { size, pan_limit: 1 }) == (size + 1) / 2
}

test "every tray that can be posted can be solved" {
  set_time_limit(2m)
  expect best_inquiry(Puzzle { size: each(3..=12), pan_limit: each(1..=6) }).is_solved()
}

// ## A plain search, which tries every weighing

fn every_weighing(puzzle: Puzzle) -> List<Weighing> {
  var layouts: List<List<Place>> = [[]]
  for _ in 0..puzzle.size {
    layouts = layouts.flat_map(places => Place.all.map(place => places + [place]))
  }

  layouts.map(places => Weighing { places }).filter(it => puzzle.objection_to(it) is none)
}

fn can_win(fitting: [Explanation], weighings: [Weighing], within: Int) -> Bool {
  if fitting.all(it => it.weight == fitting[0].weight) { return true }
  within > 0 and weighings.any(weighing => {
    kept = balance.kept_by(fitting, weighing, balance.answer_to(fitting, weighing))
    can_win(kept, weighings, within - 1)
  })
}

test "nobody can beat par on a small tray" {
  set_time_limit(2m)
  puzzle = Puzzle { size: each(3..=7), pan_limit: each(1..=3) }
  expect not can_win(puzzle.explanations(), every_weighing(puzzle), par(puzzle) - 1)
}
