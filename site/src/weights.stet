// Pictures of the brass weights.
import ../../share/puzzle { Puzzle, Suspicion, Weight }
import ./words

// For use inside an <svg>. It's 40 wide and 48 high, and stands on the point (x, y).
pub view WeightShape(weight: Weight, is_sound: Bool, x: F64 = 0.0, y: F64 = 0.0) {
  <g class="weight-shape" class.is-sound={is_sound} transform="translate({x} {y})">
    <path d="M-4 -34v-4a7 5.5 0 1 1 8 0v4z"/>
    <path d="M-13 -35h26q4 0 4.5 4l2.5 28q0 3 -3 3h-34q-3 0 -3 -3l2.5 -28q.5 -4 4.5 -4z"/>
    <path class="shine" d="M-13 -30l-2 25"/>
    <text y="-11">{words.letter(weight)}</text>
  </g>
}

pub view WeightPicture(weight: Weight, is_sound: Bool = false) {
  <svg class="weight" viewBox="-21 -49 42 50" aria-hidden="true">
    <WeightShape weight={weight} is_sound={is_sound}/>
  </svg>
}

pub view TrayPicture(marks: [Suspicion]) {
  <div class="tray-picture" role="img" aria-label="A tray of {marks.size} weights">
    for weight, mark in marks key weight {
      <WeightPicture weight={weight} is_sound={mark == :sound}/>
    }
  </div>
}

// The tray, with each weight's mark written under it.
pub view MarkedTray(marks: [Suspicion]) {
  if marks.all(mark => mark == :either) {
    <TrayPicture marks={marks}/>
  } else {
    <ul class="tray-picture marked" aria-label="A tray of {marks.size} weights">
      for weight, mark in marks key weight {
        <li class="is-{mark.name}">
          <WeightPicture weight={weight} is_sound={mark == :sound}/>
          <span class="sr-only">"{words.letter(weight)}: "</span>
          <span class="mark">{words.mark(mark)}</span>
        </li>
      }
    </ul>
  }
}

// For where there's no picture of the tray, or it shows what has been found out since.
pub view MarksLine(puzzle: Puzzle) {
  if puzzle.has_marks() {
    <p class="marks"><strong>"Marks: "</strong>"{words.marks(puzzle)}."</p>
  }
}
