// Where an editor posts a tray.
import calls
import icons { Icon }
import router
import ../../share/puzzle { Marks, PanLimit, Puzzle, Suspicion, TraySize, max_weights }
import ../../share/terms { Term }
import ../../src/account
import ../../src/fresh
import ../../src/trays { Wording }
import ../../src/twins
import ./layout { Field, Shell }
import ./weights { MarkedTray }
import ./words

const too_few_suspects = "At least two weights must be under suspicion."

view PostScreen() at "/new-tray" in Shell {
  live is_editor = await Server.account.is_editor()

  <title>"Post a tray"</title>
  <h1>"Post a tray"</h1>
  if @is_editor { <PostForm/> } else { <p class="empty">"Only an editor can post a tray."</p> }
}

view PostForm() {
  var size: TraySize = 12
  var pan_limit: PanLimit = 6

  // Only the first `size` are on the tray. The rest keep their marks in case they're put back.
  var marks = List.filled(max_weights, Suspicion.either)
  live puzzle = Marks.of(@marks[..@size])
    .map(valid => Puzzle { size: @size, pan_limit: @pan_limit, marks: valid })

  var is_none_left = false

  // The form stays until the new tray's page has loaded, and that tray is its twin.
  var is_posted = false

  fn find_fresh() {
    found = await Server.fresh.find(@puzzle)
    @is_none_left = found is none
    offer = found else return
    @size = offer.size
    @pan_limit = offer.pan_limit
    @marks = offer.all_marks() + List.filled(max_weights - offer.size, Suspicion.either)
  }

  action post(wording: Wording, term: Term) {
    skip if running

    chosen = @puzzle else fail calls.invalid(too_few_suspects)
    id = await Server.trays.post(wording, chosen, term)
    @is_posted = true
    router.push("/trays/{id}")
  }

  <div class="columns">
    <form class="card" on.submit={post(form)}>
      <Field label="Title" name="title" required autocomplete="off"/>
      <div><label>"A note for the teams" <textarea name="note"></textarea></label></div>
      <button type="button" on.click={await find_fresh()}>
        <Icon name={icons.sparkles}/>
        "Find a fresh puzzle"
      </button>
      if @is_none_left {
        <p class="alert" role="status">
          "No fresh puzzle is left. Every one of par 3 or 4 is the twin of some tray."
        </p>
      }
      <label>
        "Weights: {@size}"
        <input type="range" aria-label="Weights" min="3" max={max_weights} value={edit @size}/>
      </label>
      <fieldset class="mark-fields">
        <legend>"Marks"</legend>
        for weight in 0..@size {
          <label>
            {words.letter(weight)}
            <select aria-label="Mark for {words.letter(weight)}" value={edit @marks[weight]}>
              for mark in Suspicion.all { <option value={mark.name}>{words.mark(mark)}</option> }
            </select>
          </label>
        }
      </fieldset>
      <label>
        "Most weights on a pan: {@pan_limit}"
        <input
          type="range"
          aria-label="Most weights on a pan"
          min="1"
          max={max_weights / 2}
          value={edit @pan_limit}
        />
      </label>
      <label>
        "Open for"
        <select name="term" value="week">
          for term in Term.all { <option value={term.name}>{term.label}</option> }
        </select>
      </label>

      // On a phone the other column is below the button, so the summary moves here.
      <p class="summary narrow-only" role="status"><Summary puzzle={@puzzle}/></p>
      if @puzzle is some(puzzle) and not @is_posted { <TwinNotice puzzle={puzzle}/> }
      <button class="primary">"Post the tray"</button>
    </form>
    <div class="stack">
      <MarkedTray marks={@marks[..@size]}/>
      <h2 class="wide-only" role="status"><Summary puzzle={@puzzle}/></h2>
      <p class="muted">
        "Par is the fewest weighings that can beat the balance. Small pans make for a longer game."
      </p>
      <p class="muted">
        "Two trays are twins if they have the same par, as many unmarked weights, and the same numbers of heavy and light marks, either way round."
      </p>
      <p class="muted">
        "You don't choose the odd weight, and nobody knows it, so you can play this tray too."
      </p>
    </div>
  </div>
}

view Summary(puzzle: Puzzle?) {
  if puzzle is some(valid) { <SummaryWithPar puzzle={valid}/> } else { {too_few_suspects} }
}

view SummaryWithPar(puzzle: Puzzle) {
  live latest_par = Server.trays.par_for(puzzle)
  live kept_par = calls.keep_previous(@latest_par)

  {words.puzzle_summary(puzzle)}
  if @kept_par.value is some(par) { " · par {par}" }
}

view TwinNotice(puzzle: Puzzle) {
  live twin = Server.twins.of_puzzle(puzzle)

  if @twin is some(some(twin)) {
    <p
      class="alert twin"
      class.danger={twin.is_open}
      class.warning={not twin.is_open}
      role="status"
    >
      if twin.is_open {
        "\"{twin.title}\" is this puzzle's twin, so you can't post it until that has closed."
      } else {
        "\"{twin.title}\" was this puzzle's twin, and its reviews give this one away. You can still post it."
      }
    </p>
  }
}
