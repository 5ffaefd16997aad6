// The contrary balance. No weight is ever chosen to be the odd one. The balance keeps every
// explanation that fits its answers so far, and gives the answer that keeps the most.
import ../share/puzzle { Answer, Explanation, Puzzle, Weighing, Weight, max_weights }

// The explanations that would still fit if the weighing got this answer.
pub fn kept_by(fitting: [Explanation], weighing: Weighing, answer: Answer) -> List<Explanation> {
  fitting.filter(explanation => explanation.predicts(weighing) == answer)
}

// The weight that all of these explanations name, if they agree on one.
pub fn culprit(fitting: [Explanation]) -> Weight? {
  claim every weight: Weight {
    (result == weight) == (fitting.size > 0 and every other in fitting { other.weight == weight })
  }

  first = try fitting.first()
  if fitting.all(other => other.weight == first.weight) { first.weight } else { none }
}

pub fn answer_to(fitting: [Explanation], weighing: Weighing) -> Answer {
  claim every other: Answer {
    kept_by(fitting, weighing, other).size <= kept_by(fitting, weighing, result).size
  }

  // It never paints itself into a corner.
  claim if fitting.size > 0 { kept_by(fitting, weighing, result).size > 0 }

  // It never concedes a win that an equally good answer would have put off.
  claim every other: Answer {
    if kept_by(fitting, weighing, other).size == kept_by(fitting, weighing, result).size
        and culprit(kept_by(fitting, weighing, result)) is not none {
      culprit(kept_by(fitting, weighing, other)) is not none
    }
  }

  // The whole order, which leaves it just one answer to give.
  claim every other: Answer {
    other == result or is_preferred(fitting, weighing, result, other)
  }

  level = kept_by(fitting, weighing, :level)
  left = kept_by(fitting, weighing, :left_sinks)
  right = kept_by(fitting, weighing, :right_sinks)
  if helps_less(right, level) and helps_less(right, left) { return :right_sinks }
  if helps_less(left, level) { :left_sinks } else { :level }
}

// Of two answers that keep equally many explanations, the one with more suspects helps less.
fn helps_less(kept: [Explanation], other: [Explanation]) -> Bool {
  if kept.size != other.size { return kept.size > other.size }
  suspect_count(kept) > suspect_count(other)
}

fn suspect_count(fitting: [Explanation]) -> Int {
  claim result == suspects(fitting)

  named = Set.of(fitting.map(it => it.weight))

  // Neither list has a repeat, and each has all of the other's weights.
  spec listed = range_list(0, max_weights).filter(weight => fitting.any(it => it.weight == weight))
  spec found = named.keys()
  prove every weight in found {
    range_list(0, max_weights)[weight] == weight and listed.has(weight)
  }

  prove every weight in listed { named.has(weight) and found.has(weight) }
  proof pigeonhole(found, weight => Int(weight), listed)
  proof pigeonhole(listed, weight => weight, found.map(weight => Int(weight)))
  named.size
}

// Whether the explanations disagree on what the weighing would do. If they don't, it's no use.
pub fn is_telling(fitting: [Explanation], weighing: Weighing) -> Bool {
  claim result == any one in fitting {
    any other in fitting { one.predicts(weighing) != other.predicts(weighing) }
  }

  kept_by(fitting, weighing, answer_to(fitting, weighing)).size < fitting.size
}

// ## The order of answers, as NOTES.md gives it

// More explanations come first, then more suspects, and then level, left and right, in that order.
spec fn is_preferred(
  fitting: [Explanation],
  weighing: Weighing,
  answer: Answer,
  other: Answer,
) -> Bool {
  ours = fitting.filter(it => it.predicts(weighing) == answer)
  theirs = fitting.filter(it => it.predicts(weighing) == other)
  if ours.size != theirs.size { return ours.size > theirs.size }
  if suspects(ours) != suspects(theirs) { return suspects(ours) > suspects(theirs) }
  (answer, other) is (:level, _) | (:left_sinks, :right_sinks)
}

// How many weights are named by at least one of the explanations.
spec fn suspects(fitting: [Explanation]) -> Int {
  range_list(0, max_weights).count(weight => fitting.any(it => it.weight == weight))
}
