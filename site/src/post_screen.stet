// Where an editor posts a tray.
import calls
import router
import ../../share/puzzle { PanLimit, Puzzle, TraySize, max_weights }
import ../../share/terms { Term }
import ../../src/account
import ../../src/trays { Wording }
import ./layout { Field, Shell }
import ./weights { TrayPicture }
import ./words

view PostScreen() at "/new-tray" in Shell {
  live is_editor = await Server.account.is_editor()

  <title>"Post a tray"</title>
  <h1>"Post a tray"</h1>
  if @is_editor { <PostForm/> } else { <p class="empty">"Only an editor can post a tray."</p> }
}

view PostForm() {
  var size: TraySize = 12
  var pan_limit: PanLimit = 6
  live puzzle = Puzzle { size: @size, pan_limit: @pan_limit }
  live latest_par = Server.trays.par_for(@puzzle)
  live par = calls.keep_previous(@latest_par)

  action post(wording: Wording, term: Term) {
    skip if running

    id = await Server.trays.post(wording, @puzzle, term)
    router.push("/trays/{id}")
  }

  <div class="columns">
    <form class="card" on.submit={post(form)}>
      <Field label="Title" name="title" required autocomplete="off"/>
      <div><label>"A note for the teams" <textarea name="note"></textarea></label></div>
      <label>
        "Weights: {@size}"
        <input type="range" aria-label="Weights" min="3" max={max_weights} value={edit @size}/>
      </label>
      <label>
        "Most weights on a pan: {@pan_limit}"
        <input
          type="range"
          aria-label="Most weights on a pan"
          min="1"
          max={max_weights / 2}
          value={edit @pan_limit}
        />
      </label>
      <label>
        "Open for"
        <select name="term" value="week">
          for term in Term.all { <option value={term.name}>{term.label}</option> }
        </select>
      </label>
      <button class="primary">"Post the tray"</button>
    </form>
    <div class="stack">
      <TrayPicture size={@size}/>
      <h2 role="status">
        {words.puzzle_summary(@puzzle)}
        if @par.value is some(par) { " · par {par}" }
      </h2>
      <p class="muted">
        "Par is the fewest weighings that can beat the balance. Small pans make for a longer game."
      </p>
      <p class="muted">
        "You don't choose the odd weight, and nobody knows it, so you can play this tray too."
      </p>
    </div>
  </div>
}
