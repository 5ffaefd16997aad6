// A game's weighings, each with what it ruled out.
import ../../share/names { set_apart }
import ../../share/puzzle { Answer, Explanation, Fault, Puzzle }
import ../../src/review { Review, Round }
import ./words

view RoundList(puzzle: Puzzle, review: Review) {
  if review.rounds.is_empty() { <p class="empty">"Nothing was weighed."</p> }
  <ol class="rounds">
    for i, round in review.rounds key i {
      <li class="card round">
        <div class="stack">
          <div>
            <small class="muted byline">
              "Weighing {i + 1}"
              if review.weighers.get(i) is some(name) { ", by {set_apart(name)}" }
            </small>
            <h3>{words.weighed(round.weighing, round.answer)}</h3>
          </div>
          <Choices round={round}/>
        </div>
        <div class="stack">
          <Chart puzzle={puzzle} round={round}/>
          <p class="ruled-out">
            <strong>"Ruled out {round.ruled_out.size}: "</strong>
            "{words.explanations(round.ruled_out)}. That leaves {round.fitting.size}."
          </p>
        </div>
      </li>
    }
  </ol>
}

// Shows why the balance answered as it did.
view Choices(round: Round) {
  live total = round.ruled_out.size + round.fitting.size

  <dl class="choices" aria-label="How many explanations each answer would keep">
    for choice in round.choices key choice.answer {
      <div class.given={choice.answer == round.answer}>
        <dt>{choice_label(choice.answer)}</dt>
        <dd class="bar"><span style.width="{100 * choice.kept / @total}%"></span></dd>
        <dd class="kept">"keeps {choice.kept}"</dd>
      </div>
    }
  </dl>
}

table choice_label(answer: Answer) -> Str {
  :left_sinks  => "Left sinks"
  :level       => "Level"
  :right_sinks => "Right sinks"
}

// A cell for each explanation. The sentence below it says the same to a screen reader.
view Chart(puzzle: Puzzle, round: Round) {
  live allowed = puzzle.explanations()

  <div class="chart" aria-hidden="true">
    for fault in Fault.all key fault {
      <div class="if-{fault.name}">
        <small>{fault.name}</small>
        for weight in 0..puzzle.size {
          explanation = Explanation { weight, fault }
          <span
            class.fits={round.fitting.has(explanation)}
            class.cut={round.ruled_out.has(explanation)}
            class.barred={not @allowed.has(explanation)}
          >
            if @allowed.has(explanation) { {words.letter(weight)} }
          </span>
        }
      </div>
    }
  </div>
}

pub view Rounds(title: Str, puzzle: Puzzle, review: Review) {
  <section>
    <header>
      <h2>{title}</h2>
      <p class="chart legend" aria-hidden="true">
        <small><span class="fits"></span>"still fits"</small>
        <small><span class="cut"></span>"ruled out here"</small>
        <small><span></span>"ruled out earlier"</small>
        if puzzle.has_marks() {
          <small><span class="barred"></span>"excluded by its mark"</small>
        }
      </p>
    </header>
    <RoundList puzzle={puzzle} review={review}/>
  </section>
}
