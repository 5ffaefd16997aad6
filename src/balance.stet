// The contrary balance. No weight is ever chosen to be the odd one. The balance keeps every
// explanation that fits its answers so far, and gives the answer that keeps the most.
import ../share/puzzle { Answer, Explanation, Puzzle, Weighing, Weight }

// The explanations that would still fit if the weighing got this answer.
pub fn kept_by(fitting: [Explanation], weighing: Weighing, answer: Answer) -> List<Explanation> {
  fitting.filter(explanation => explanation.predicts(weighing) == answer)
}

// The weight that all of these explanations name, if they agree on one.
pub fn culprit(fitting: [Explanation]) -> Weight? {
  claim every weight: Weight {
    (result == weight) == (fitting.size > 0 and every other in fitting { other.weight == weight })
  }

  first = try fitting.first()
  if fitting.all(other => other.weight == first.weight) { first.weight } else { none }
}

pub fn answer_to(fitting: [Explanation], weighing: Weighing) -> Answer {
  claim every other: Answer {
    kept_by(fitting, weighing, other).size <= kept_by(fitting, weighing, result).size
  }

  // It never paints itself into a corner.
  claim if fitting.size > 0 { kept_by(fitting, weighing, result).size > 0 }

  // It never concedes a win that an equally good answer would have put off.
  claim every other: Answer {
    if kept_by(fitting, weighing, other).size == kept_by(fitting, weighing, result).size
        and culprit(kept_by(fitting, weighing, result)) is not none {
      culprit(kept_by(fitting, weighing, other)) is not none
    }
  }

  level = kept_by(fitting, weighing, :level)
  left = kept_by(fitting, weighing, :left_sinks)
  right = kept_by(fitting, weighing, :right_sinks)
  if helps_less(right, level) and helps_less(right, left) { return :right_sinks }
  if helps_less(left, level) { :left_sinks } else { :level }
}

// Of two answers that keep equally many explanations, the one with more suspects helps less.
fn helps_less(kept: [Explanation], other: [Explanation]) -> Bool {
  if kept.size != other.size { return kept.size > other.size }
  suspect_count(kept) > suspect_count(other)
}

fn suspect_count(fitting: [Explanation]) -> Int { Set.of(fitting.map(it => it.weight)).size }

// Whether the explanations disagree on what the weighing would do. If they don't, it's no use.
pub fn is_telling(fitting: [Explanation], weighing: Weighing) -> Bool {
  kept_by(fitting, weighing, answer_to(fitting, weighing)).size < fitting.size
}
