// Finds the fewest weighings that beat the balance. That number is a tray's par.
import ../share/puzzle { Puzzle, Suspicion, Weighing, Weight, suspicion_of }
import ./inquiry { Inquiry }

// The search goes a weighing at a time, so the first win that it finds is a shortest one.
pub fn best_inquiry(puzzle: Puzzle) -> Inquiry {
  var waiting = Deque<Inquiry>(), seen = Set<List<Int>>()
  waiting.push_back(Inquiry { puzzle })
  loop {
    so_far = waiting.pop_front() else panic("any tray of three or more weights can be solved")
    for weighing in distinct_weighings(so_far) {
      if so_far.objection_to(weighing) is not none { continue }
      next = so_far.after(weighing)
      if next.is_solved() { return next }
      shape = groups(next).map(group => Int(group.size))
      if seen.has(shape) { continue }
      seen.add(shape)
      waiting.push_back(next)
    }
  }
}

pub fn par(puzzle: Puzzle) -> Int { best_inquiry(puzzle).steps.size }

// The weights that are under each suspicion. The balance treats those in one group alike, so all
// that matters is how many there are, and how many go on each pan.
fn groups(so_far: Inquiry) -> List<List<Weight>> {
  fitting = so_far.fitting()
  var grouped = List.filled(Suspicion.all.size, List<Weight>())
  for weight in 0..so_far.puzzle.size { grouped[Int(suspicion_of(weight, fitting))].push(weight) }
  grouped
}

// One weighing for each way to share out the groups evenly, with the smallest first.
fn distinct_weighings(so_far: Inquiry) -> List<Weighing> {
  var weighings: List<Weighing> = [so_far.puzzle.empty_pans()]
  for group in groups(so_far) { weighings = weighings.flat_map(it => with_group(it, group)) }
  weighings.retain(it => it.count_on(:left) == it.count_on(:right))
  weighings.sorted_by(it => it.count_on(:left))
}

// Each way to add some of a group to the pans.
fn with_group(weighing: Weighing, group: [Weight]) -> List<Weighing> {
  var ways = List<Weighing>()
  for used in 0..=group.size {
    for on_left in 0..=used {
      var places = copy weighing.places
      for i, weight in group[..used] {
        places[weight] = if i < on_left { :left } else { :right }
      }

      ways.push(Weighing { places })
    }
  }

  ways
}
