// The fewest weighings that beat the balance, from every position. The balance treats the weights
// under one suspicion alike, so a position is just how many there are under each.
import ../share/puzzle { Explanation, Puzzle, Suspicion, max_weights, suspicion_of }

// How many weights may be odd either way, only heavy and only light. The rest are sound.
pub data Suspects { either: Int, heavy: Int, light: Int }

// It's worked out as the program is built, so no request waits for a search. The key has the tray's
// size, and how many weights fit on a pan.
const fewest: Map<(Int, Int, Suspects), Int> = solve_all()

pub fn par_of(puzzle: Puzzle) -> Int { weighings_left(puzzle, puzzle.explanations()) }

// How many more weighings a perfect player needs, once only these explanations fit.
pub fn weighings_left(puzzle: Puzzle, fitting: [Explanation]) -> Int {
  held = List.filled_by(puzzle.size, weight => suspicion_of(weight, fitting))
  fewest[(puzzle.size, puzzle.pan_capacity(), suspects_among(held))]
}

fn suspects_among(held: [Suspicion]) -> Suspects {
  Suspects {
    either: held.count(it => it == :either),
    heavy: held.count(it => it == :heavy),
    light: held.count(it => it == :light),
  }
}

// Every position on a tray of this size. Each comes after all those that a weighing can lead to.
pub fn positions(size: Int) -> List<Suspects> {
  Suspects { either: size, heavy: size, light: size }.groups(at_most: size)
}

fn solve_all() -> Map<(Int, Int, Suspects), Int> {
  var solved = Map<(Int, Int, Suspects), Int>()
  for size in 3..=max_weights {
    for position in positions(size) {
      outcomes = position.outcomes(size)
      for capacity in 1..=size / 2 {
        solved[(size, capacity, position)] = if position.count() <= 1 {
          0
        } else {
          rest = outcomes
            .filter((_, load) => load <= capacity)
            .map((next, _) => solved[(size, capacity, next)])
          1 + (rest.min() else panic("one suspect can always be weighed without another"))
        }
      }
    }
  }

  solved
}

// Each position that a telling weighing leads to, and the fewest weights that it puts on a pan.
fn Suspects.outcomes(self, size: Int) -> Map<Suspects, Int> {
  var loads = Map<Suspects, Int>()
  for left in @groups(at_most: size / 2) {
    // Swapping the pans can change the answer, so this tries both ways round.
    for right in @without(left).groups(at_most: size / 2) {
      // Sound weights have to make up the difference.
      if (left.count() - right.count()).abs() > size - @count() { continue }
      (next, load) = (@after(left, right), max(left.count(), right.count()))
      if next != self { loads[next] = min(load, loads.get(next) else load) }
    }
  }

  loads
}

// What the balance's answer leaves, with these on the pans. It's balance.answer_to, in counts.
fn Suspects.after(self, left: Suspects, right: Suspects) -> Suspects {
  var kept = @without(left).without(right)
  for (low, high) in [(left, right), (right, left)] {
    tilted = Suspects { either: 0, heavy: low.either + low.heavy, light: high.either + high.light }
    if tilted.doubt() > kept.doubt() { kept = tilted }
  }

  kept
}

// How many explanations there are, and how many weights they name.
fn Suspects.doubt(self) -> (Int, Int) { (@count() + @either, @count()) }

fn Suspects.count(self) -> Int { @either + @heavy + @light }

fn Suspects.without(self, some_of: Suspects) -> Suspects {
  Suspects {
    either: @either - some_of.either,
    heavy: @heavy - some_of.heavy,
    light: @light - some_of.light,
  }
}

// Each way to choose some of them, in the order of `either`, then `heavy` and then `light`.
fn Suspects.groups(self, at_most: Int) -> List<Suspects> {
  var groups = List<Suspects>()
  for either in 0..=min(@either, at_most) {
    for heavy in 0..=min(@heavy, at_most - either) {
      for light in 0..=min(@light, at_most - either - heavy) {
        groups.push(Suspects { either, heavy, light })
      }
    }
  }

  groups
}
