// What the game is, for a visitor and for a new player.
import ../../share/puzzle { Place, Weighing }
import ./layout { Shell }
import ./scale { Scale }
import ./sign_in { SignInForm }

const three_a_side = Weighing { places: [Place.left, :left, :left, :right, :right, :right] }

pub view Welcome() {
  <main class="welcome">
    <div class="felt poster">
      <h1>"The Contrary Balance"</h1>
      <p>
        "One weight is heavy, or perhaps light. Your team has to find it, with a balance that never lies and never helps."
      </p>
      <Scale weighing={three_a_side} answer={:left_sinks}/>
    </div>
    <SignInForm/>
  </main>
}

view GuideScreen() at "/how-to-play" in Shell {
  <title>"How to play"</title>
  <h1>"How to play"</h1>
  <div class="columns">
    <ol class="steps">
      <li>
        <h2>"One weight is odd"</h2>
        <p>
          "The weights on a tray look alike, but one is heavy or light. With an unmarked dozen, that makes 24 explanations: A is heavy, A is light, B is heavy, and so on."
        </p>
      </li>
      <li>
        <h2>"Read the marks"</h2>
        <p>
          "Some trays give you a start. A weight that's marked \"heavy if odd\" can't be light, one that's \"light if odd\" can't be heavy, and a \"sound\" one isn't the odd one, though you can still put it on a pan. An unmarked weight may be odd either way. You begin with just the explanations that the marks allow."
        </p>
      </li>
      <li>
        <h2>"Take turns to weigh"</h2>
        <p>
          "On your turn, put the same number of weights on each pan. Between turns, you can talk to your team and suggest weighings."
        </p>
      </li>
      <li>
        <h2>"The balance is contrary"</h2>
        <p>
          "No weight was picked in advance. The balance gives whichever answer leaves the most explanations standing, and on a tie, the most suspects. It never contradicts itself, and every team that weighs as you do gets the same answers."
        </p>
      </li>
      <li>
        <h2>"Corner it"</h2>
        <p>
          "You win when every explanation that's left names the same weight. The fewer weighings you need, the higher you place. Par is the fewest that can do it."
        </p>
      </li>
    </ol>
    <div class="stack">
      <div class="felt poster"><Scale weighing={three_a_side} answer={:level}/></div>
      <p>
        "Weigh three against three from an unmarked dozen, and the pans will stay level. That keeps 12 explanations, where tilting either way would keep only 6."
      </p>
      <p class="muted">
        "So you can't get lucky. Look for a weighing whose three possible answers are about equally good for you."
      </p>
      <p class="muted">"When a tray closes, you can see how every other team went about it."</p>
    </div>
  </div>
}
