import ../share/puzzle { pans }

fn first_answer(layout: Str) -> Answer {
  answer_to(Puzzle { size: layout.size }.explanations(), pans(layout))
}

test "the balance gives the answer that keeps the most" {
  expect first_answer("LLLRRR......") == :level       // It keeps 12, where a tilt would keep 6.
  expect first_answer("LLLLLRRRRR..") == :left_sinks  // It keeps 10, where level would keep 4.
}

test "a tie goes to the answer that leaves more suspects, and then to the left" {
  // Staying level would keep two explanations as well, but both would name the third weight.
  expect first_answer("LR.") == :left_sinks
  expect first_answer("LLLLRRRR....") == :left_sinks
}

test "a tie between equally many suspects leaves the pans level" {
  fitting = [0, 1, 2].map(weight => Explanation { weight, fault: :heavy })
  expect answer_to(fitting, pans("LR.")) == :level
}

test "the right pan sinks when that keeps more" {
  fitting = [0, 1, 2].map(weight => Explanation { weight, fault: :light })
  expect answer_to(fitting, pans("LL.RR")) == :right_sinks
}

test "a weighing of weights that are known to be sound tells nothing" {
  fitting = kept_by(Puzzle { size: 6 }.explanations(), pans("LR...."), :level)
  expect not is_telling(fitting, pans("LR...."))
  expect is_telling(fitting, pans("L.R..."))
}
