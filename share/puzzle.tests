// Reads a weighing such as "LL.RR.", which has a character for each weight.
pub fn pans(layout: Str) -> Weighing {
  Weighing {
    places: layout.bytes.map(letter => match letter {
      'L' => Place.left
      'R' => Place.right
      else => Place.tray
    }),
  }
}

// Reads marks such as "EHLS": unmarked, heavy if odd, light if odd and sound.
pub fn marked(letters: Str, pan_limit: PanLimit = 6) -> Puzzle {
  marks = letters.bytes.map(letter => match letter {
    'H' => Suspicion.heavy
    'L' => Suspicion.light
    'S' => Suspicion.sound
    else => Suspicion.either
  })

  Puzzle { size: letters.size, pan_limit, marks: Marks.of(marks) else panic("too few suspects") }
}

// For a generated test. The first `size` marks are used, unless they have too few suspects.
pub fn drawn_puzzle(
  size: TraySize,
  pan_limit: PanLimit,
  marks: [Suspicion; max_weights],
) -> Puzzle {
  Puzzle { size, pan_limit, marks: Marks.of(marks[..size]) }
}

// One order of the marks for each count of them that can be posted.
pub fn every_marking(size: Int) -> List<Text> {
  var markings = List<Text>()
  for sound in 0..=size - 2 {
    for heavy in 0..=size - sound {
      for light in 0..=size - sound - heavy {
        markings.push(
          ("H".repeat(heavy) + "S".repeat(sound) + "L".repeat(light)).pad_end(size, 'E')
        )
      }
    }
  }

  markings
}

test "a game starts with just the explanations that the marks allow" {
  expect marked("SLEH").explanations() == [
    Explanation { weight: 1, fault: :light },
    Explanation { weight: 2, fault: :heavy },
    Explanation { weight: 2, fault: :light },
    Explanation { weight: 3, fault: :heavy },
  ]
  expect marked("EEEE").explanations() == Puzzle { size: 4 }.explanations()
}

test "an explanation predicts what the pans' masses would do" (
  weighing: Weighing,
  explanation: Explanation,
) {
  // An ordinary weight adds nothing, since both pans have equally many.
  var excess_on_left = 0
  for weight, place in weighing.places {
    if weight != explanation.weight { continue }
    excess = if explanation.fault == :heavy { 1 } else { -1 }
    if place == :left { excess_on_left += excess }
    if place == :right { excess_on_left -= excess }
  }

  expect explanation.predicts(weighing) == match excess_on_left {
    1 => Answer.left_sinks
    0 => Answer.level
    else => Answer.right_sinks
  }
}

test "a weighing that isn't allowed is told why" {
  puzzle = Puzzle { size: 6, pan_limit: 2 }
  expect puzzle.objection_to(pans("LL.RR.")) is none
  expect puzzle.objection_to(pans("......")) == "Put some weights on the pans."
  expect puzzle.objection_to(pans("LL.R..")) == "Put the same number of weights on each pan."
  expect puzzle.objection_to(pans("LLLRRR")) == "Each pan holds only 2."
  expect puzzle.objection_to(pans("L.....R")) == "This tray has 6 weights."
}
