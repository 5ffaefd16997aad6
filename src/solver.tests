import ../share/puzzle {
  Explanation, PanLimit, Place, TraySize, drawn_puzzle, every_marking, marked, max_weights,
}
import ./balance

test "with roomy pans, par is two for up to four weights, and three for up to a dozen" {
  size = each(3..=12)
  expect par_of(Puzzle { size }) == if size <= 4 { 2 } else { 3 }
}

test "with one weight to a pan, each weighing clears two, and the last pair takes one more" {
  size = each(3..=12)
  expect par_of(Puzzle { size, pan_limit: 1 }) == (size + 1) / 2
}

test "every tray that can be posted can be solved" {
  set_time_limit(5m)
  plain = Puzzle { size: each(3..=12), pan_limit: each(1..=6) }
  for puzzle in [plain] + every_marking(plain.size).map(it => marked(it, plain.pan_limit)) {
    best = best_inquiry(puzzle)
    expect best.is_solved() and best.steps.size == par_of(puzzle)
  }
}

// ## A plain search, which tries every weighing

fn every_weighing(puzzle: Puzzle) -> List<Weighing> {
  var layouts: List<List<Place>> = [[]]
  for _ in 0..puzzle.size {
    layouts = layouts.flat_map(places => Place.all.map(place => places + [place]))
  }

  layouts.map(places => Weighing { places }).filter(it => puzzle.objection_to(it) is none)
}

fn can_win(fitting: [Explanation], weighings: [Weighing], within: Int) -> Bool {
  if fitting.all(it => it.weight == fitting[0].weight) { return true }
  within > 0 and weighings.any(weighing => {
    kept = balance.kept_by(fitting, weighing, balance.answer_to(fitting, weighing))
    can_win(kept, weighings, within - 1)
  })
}

test "nobody can beat par on a small tray" {
  set_time_limit(2m)
  puzzle = Puzzle { size: each(3..=7), pan_limit: each(1..=3) }
  expect not can_win(puzzle.explanations(), every_weighing(puzzle), par_of(puzzle) - 1)
}

test "par can be made, and on a small tray can't be beaten, whatever order the marks are in" (
  size: TraySize,
  pan_limit: PanLimit,
  marks: [Suspicion; max_weights],
) {
  set_time_limit(2m)
  puzzle = drawn_puzzle(size, pan_limit, marks)
  best = best_inquiry(puzzle)
  expect best.is_solved() and best.steps.size == par_of(puzzle)
  expect size > 6 or not can_win(puzzle.explanations(), every_weighing(puzzle), par_of(puzzle) - 1)
}

// ## A second balance, which is quick enough to try every weighing of a dozen

// Sets of weights, with a bit for each. None of this uses the real balance.
data Suspects { heavy: Int, light: Int }
data Pans { left: Int, right: Int }

fn size_of(set: Int) -> Int { u16(set).count_ones() }

fn every_load(puzzle: Puzzle) -> List<Pans> {
  var loads: List<Pans> = [Pans { left: 0, right: 0 }]
  for weight in 0..puzzle.size {
    bit = 1 << weight
    loads = loads.flat_map(it => {
      [it, Pans { ..it, left: it.left | bit }, Pans { ..it, right: it.right | bit }]
    })
  }

  loads.filter(it => size_of(it.left) == size_of(it.right) and size_of(it.left) <= puzzle.pan_limit)
}

fn Suspects.doubt(self) -> (Int, Int) {
  (size_of(@heavy) + size_of(@light), size_of(@heavy | @light))
}

fn Suspects.after(self, pans: Pans) -> Suspects {
  off = ~(pans.left | pans.right)
  var kept = Suspects { heavy: @heavy & off, light: @light & off }
  for (low, high) in [(pans.left, pans.right), (pans.right, pans.left)] {
    tilted = Suspects { heavy: @heavy & low, light: @light & high }
    if tilted.doubt() > kept.doubt() { kept = tilted }
  }

  kept
}

// `known` lets it skip a position that is an earlier one with its weights renamed, but it never
// skips a weighing.
fn Suspects.fewest_weighings(self, loads: [Pans], edit known: List<Int?>) -> Int {
  suspects = size_of(@heavy | @light)
  if suspects == 1 { return 0 }
  shape = (suspects * 13 + size_of(@heavy)) * 13 + size_of(@light)
  if known[shape] is some(count) { return count }
  var fewest = Int.max_value()
  for load in loads {
    next = @after(load)
    if next != self {
      fewest = min(fewest, 1 + next.fewest_weighings(loads, edit known))
    }
  }

  known[shape] = fewest
  fewest
}

fn at_start(letters: Str) -> Suspects {
  var heavy = 0, light = 0
  for weight, letter in letters.bytes {
    if letter is 'E' | 'H' { heavy |= 1 << weight }
    if letter is 'E' | 'L' { light |= 1 << weight }
  }

  Suspects { heavy, light }
}

test "par is the fewest weighings that win, on every tray that can be posted" {
  set_time_limit(5m)
  plain = Puzzle { size: each(3..=12), pan_limit: each(1..=6) }
  loads = every_load(plain)
  var known = List<Int?>.filled(13 * 13 * 13, none)
  expect par_of(plain) == at_start("E".repeat(plain.size)).fewest_weighings(loads, edit known)
  for letters in every_marking(plain.size) {
    expect (letters, par_of(marked(letters, plain.pan_limit)))
      == (letters, at_start(letters).fewest_weighings(loads, edit known))
  }
}
