// Finds a perfect game, which beats the balance in as many weighings as the tray's par.
import ../share/puzzle { Puzzle, Suspicion, Weighing, Weight, suspicion_of }
import ./inquiry { Inquiry }
import ./par_table { par_of }

pub fn best_inquiry(puzzle: Puzzle) -> Inquiry {
  var so_far = Inquiry { puzzle }
  for to_go in reverse 0..par_of(puzzle) { make_best_weighing(edit so_far, to_go) }
  so_far
}

// That's the first one that leaves just `to_go` more to be made.
fn make_best_weighing(edit so_far: Inquiry, to_go: Int) {
  for weighing in distinct_weighings(so_far) {
    if so_far.objection_to(weighing) is not none { continue }
    next = so_far.after(weighing)
    if par_table.weighings_left(next.puzzle, next.fitting()) != to_go { continue }
    so_far = next
    return
  }

  panic("some weighing keeps to par")
}

// The weights that are under each suspicion. The balance treats those in one group alike, so all
// that matters is how many there are, and how many go on each pan.
fn groups(so_far: Inquiry) -> List<List<Weight>> {
  fitting = so_far.fitting()
  var grouped = List.filled(Suspicion.all.size, List<Weight>())
  for weight in 0..so_far.puzzle.size { grouped[Int(suspicion_of(weight, fitting))].push(weight) }
  grouped
}

// One weighing for each way to share out the groups evenly, with the smallest first.
fn distinct_weighings(so_far: Inquiry) -> List<Weighing> {
  var weighings: List<Weighing> = [so_far.puzzle.empty_pans()]
  for group in groups(so_far) { weighings = weighings.flat_map(it => with_group(it, group)) }
  weighings.retain(it => it.count_on(:left) == it.count_on(:right))
  weighings.sorted_by(it => it.count_on(:left))
}

// Each way to add some of a group to the pans.
fn with_group(weighing: Weighing, group: [Weight]) -> List<Weighing> {
  var ways = List<Weighing>()
  for used in 0..=group.size {
    for on_left in 0..=used {
      var places = copy weighing.places
      for i, weight in group[..used] {
        places[weight] = if i < on_left { :left } else { :right }
      }

      ways.push(Weighing { places })
    }
  }

  ways
}
