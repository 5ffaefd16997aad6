// How the page words the puzzle.
import locale
import ../../share/names { set_apart }
import ../../share/puzzle {
  Answer, Explanation, Puzzle, Suspicion, Weighing, Weight, max_weights, suspicion_of,
}

pub fn letter(weight: Weight) -> Text { "ABCDEFGHIJKL"[weight..weight + 1] }

pub fn name_list(names: [Text]) -> Text { locale.list(names.map(name => set_apart(name))) }

pub fn weighings(count: Int) -> Text { count.with_noun("weighing", "weighings") }

pub table mark(given: Suspicion) -> Str {
  :either => "unmarked"
  :heavy  => "heavy if odd"
  :light  => "light if odd"
  :sound  => "sound"
}

// As in "A B unmarked; C heavy if odd; D E sound".
pub fn marks(puzzle: Puzzle) -> Text {
  in_groups(puzzle.all_marks(), Suspicion.all.map(given => (given, mark(given))))
}

// `held` has each weight's suspicion. This lists the weights under each that has a label.
fn in_groups(held: [Suspicion], labels: [(Suspicion, Str)]) -> Text {
  var parts = List<Text>()
  for (labeled, label) in labels {
    var weights = List<Weight>()
    for weight, its_suspicion in held {
      if its_suspicion == labeled { weights.push(weight) }
    }

    if not weights.is_empty() { parts.push("{letters(weights)} {label}") }
  }

  parts.join("; ")
}

pub fn puzzle_summary(puzzle: Puzzle) -> Text {
  var counts = List<Text>()
  for given in [Suspicion.heavy, :light, :sound] {
    count = puzzle.count_marked(given)
    if count > 0 { counts.push("{count} {mark(given)}") }
  }

  marked = if counts.is_empty() { "" } else { " ({counts.join(", ")})" }
  limit = if puzzle.has_small_pans() { ", {puzzle.pan_limit} to a pan" } else { "" }
  "{puzzle.size} weights{marked}{limit}"
}

pub fn moment(at: Moment) -> Text {
  "{locale.moment_date(at, :month_and_day)}, {locale.moment_time(at)}"
}

fn letters(weights: [Weight]) -> Text { weights.map(letter).join(" ") }

pub fn weighing(pans: Weighing) -> Text {
  "{letters(pans.weights_on(:left))} against {letters(pans.weights_on(:right))}"
}

pub fn weighed(pans: Weighing, given: Answer) -> Text { "{weighing(pans)}, and {answer(given)}" }

pub table answer(given: Answer) -> Str {
  :level       => "the pans stayed level"
  :left_sinks  => "the left pan sank"
  :right_sinks => "the right pan sank"
}

pub table suspicion(held: Suspicion) -> Str {
  :either => "either?"
  :heavy  => "heavy?"
  :light  => "light?"
  :sound  => "sound"
}

pub fn still_fitting(count: Int, puzzle: Puzzle) -> Text {
  total = puzzle.explanations().size
  if count == total {
    "All {total} explanations fit."
  } else {
    "{count} of {total} explanations still fit."
  }
}

// As in "A B heavy; E light; I J either way".
pub fn explanations(listed: [Explanation]) -> Text {
  held = List.filled_by(max_weights, weight => suspicion_of(weight, listed))
  in_groups(held, [(:heavy, "heavy"), (:light, "light"), (:either, "either way")])
}

pub fn verdict(culprit: Weight, fitting: [Explanation]) -> Text {
  match suspicion_of(culprit, fitting) {
    :heavy => "It's {letter(culprit)}, and it's heavy"
    :light => "It's {letter(culprit)}, and it's light"
    else => "It's {letter(culprit)}, whether heavy or light"
  }
}

pub fn against_par(over: Int) -> Text {
  if over == 0 { "on par" } else { "{over} over par" }
}
