// How a game ended.
import ../../share/names { set_apart }
import ../../src/review { Review }
import ../../src/trays { ShownTray }
import ./scale { Scale }
import ./weights { WeightPicture }
import ./words

pub view Outcome(tray: ShownTray, who: Str, review: Review) {
  live count = review.rounds.size

  if review.culprit is some(weight) and review.rounds.last() is some(round) {
    <div class="felt outcome" role="status">
      <Scale weighing={round.weighing} answer={round.answer}/>
      <div>
        <WeightPicture weight={weight}/>
        <h2>{words.verdict(weight, round.fitting)}</h2>
        <p>
          "{set_apart(who)} found it in {words.weighings(@count)}, {words.against_par(@count - tray.par)}."
        </p>
      </div>
    </div>
  } else if not tray.is_open {
    <p class="alert">"The tray closed before {set_apart(who)} found the odd weight."</p>
  }
}
