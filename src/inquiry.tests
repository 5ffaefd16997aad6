import ../share/puzzle {
  PanLimit, Place, Suspicion, TraySize, drawn_puzzle, marked, max_weights, pans,
}

pub fn played(puzzle: Puzzle, layouts: [Str]) -> Inquiry {
  var inquiry = Inquiry { puzzle }
  for layout in layouts { inquiry = inquiry.after(pans(layout)) }
  inquiry
}

test "the classic three weighings beat a dozen, and two don't" {
  two = played(Puzzle { size: 12 }, ["LLLLRRRR....", "LLR.LR..R..."])
  expect two.steps.map(it => it.answer) == [Answer.left_sinks, Answer.level]
  expect two.fitting() == [
    Explanation { weight: 3, fault: :heavy },
    Explanation { weight: 6, fault: :light },
    Explanation { weight: 7, fault: :light },
  ]
  expect not two.is_solved()
  expect two.after(pans("......LR....")).culprit() == 3
}

test "a team wins without knowing whether the weight is heavy or light" {
  inquiry = played(Puzzle { size: 4 }, ["LR..", "L.R."])
  expect inquiry.fitting().size == 2 and inquiry.culprit() == 3
  expect inquiry.objection_to(pans("L..R")) == "Your team has already found the odd weight."
}

test "an answer that the balance wouldn't give can't be part of an inquiry" {
  expect is_fair(Puzzle { size: 4 }, [Step { weighing: pans("LR.."), answer: :level }])
  expect not is_fair(Puzzle { size: 4 }, [Step { weighing: pans("LR.."), answer: :left_sinks }])
}

test "an answer can't rest on an explanation that the marks rule out" {
  steps = [Step { weighing: pans("LR.."), answer: :level }]
  expect is_fair(marked("EEEE"), steps) and not is_fair(marked("EESS"), steps)
}

// ## A plain model, which adds up masses

// What a real balance does when weight `odd` is `excess` grams over the others' 100.
fn real_answer(weighing: Weighing, odd: Int, excess: Int) -> Answer {
  var left = 0, right = 0
  for weight, place in weighing.places {
    grams = if weight == odd { 100 + excess } else { 100 }
    if place == :left { left += grams }
    if place == :right { right += grams }
  }

  if left > right { :left_sinks } else if right > left { :right_sinks } else { :level }
}

// Puts each pair of free weights on opposite pans, so that the weighing is usually allowed.
fn paired_off(puzzle: Puzzle, pairs: [(Weight, Weight)]) -> Weighing {
  var places = List.filled(puzzle.size, Place.tray)
  for (first, second) in pairs {
    (left, right) = (first % puzzle.size, second % puzzle.size)
    if left == right or places[left] != :tray or places[right] != :tray { continue }
    places[left] = :left
    places[right] = :right
  }

  Weighing { places }
}

test "an inquiry agrees with real masses on a real balance" (
  size: TraySize,
  pan_limit: PanLimit,
  marks: [Suspicion; max_weights],
  turns: List<List<(Weight, Weight)>>,
) {
  puzzle = each(Puzzle { size, pan_limit }, drawn_puzzle(size, pan_limit, marks))
  var inquiry = Inquiry { puzzle }, worlds = List<(Int, Int)>()
  for odd in 0..puzzle.size { worlds.extend([(odd, 1), (odd, -1)]) }
  if puzzle.marks is not none {
    worlds.retain(
      ((odd, excess)) => (marks[odd], excess) is not (:sound, _) | (:heavy, -1) | (:light, 1)
    )
  }

  for pairs in turns {
    weighing = paired_off(puzzle, pairs)
    if inquiry.objection_to(weighing) is not none { continue }
    inquiry = inquiry.after(weighing)
    answer = inquiry.steps[inquiry.steps.size - 1].answer
    answers = worlds.map(((odd, excess)) => real_answer(weighing, odd, excess))
    worlds.retain(((odd, excess)) => real_answer(weighing, odd, excess) == answer)

    expect 0 < worlds.size < answers.size
    expect Answer.all.all(other => answers.count(it => it == other) <= worlds.size)
    expect inquiry.fitting().map(it => (Int(it.weight), if it.fault == :heavy { 1 } else { -1 }))
      == worlds
    expect inquiry.is_solved() == worlds.all(world => world.0 == worlds[0].0)
  }
}
