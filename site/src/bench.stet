// The balance and the tray, where a player loads the pans and weighs.
import calls
import icons { Icon }
import ../../share/names { set_apart }
import ../../share/puzzle { Place, Puzzle, Suspicion, Weighing, Weight, suspicion_of }
import ../../src/games { MyGame, Turn }
import ../../src/talk
import ./scale { Scale }
import ./weights { WeightPicture }
import ./words

// There's always room for this, or a weighing would move the buttons.
const longest_caption = "Last weighing: A B C D E F against G H I J K L, and the pans stayed level. 20 of 24 explanations still fit."

// `draft` is what this player has put on the pans. While that's nothing, the last weighing shows.
pub view Bench(puzzle: Puzzle, game: MyGame, edit draft: Weighing) {
  live last = game.review.rounds.last()
  live on_show = if @draft.is_empty() { @last } else { none }
  live loaded = @draft.weights_on(:left) + @draft.weights_on(:right)
  live sound = @loaded.filter(weight => suspicion_of(weight, game.fitting) == :sound)

  <div class="felt bench">
    <div class="stage">
      <Scale weighing={@on_show?.weighing else @draft} answer={@on_show?.answer} sound={@sound}/>
    </div>
    <div class="caption-band" data-longest={longest_caption}>
      <p class="caption" role="status">
        if @last is some(round) {
          <span>"Last weighing: {words.weighed(round.weighing, round.answer)}. "</span>
        }
        <strong>{words.still_fitting(game.fitting.size, puzzle)}</strong>
      </p>
    </div>
    <ul class="tiles">
      for weight in 0..puzzle.size {
        <Tile
          puzzle={puzzle}
          weight={weight}
          suspicion={suspicion_of(weight, game.fitting)}
          draft={edit @draft}
        />
      }
    </ul>
  </div>
  <Controls puzzle={puzzle} game={game} draft={edit @draft}/>
}

// A weighing can't be taken back, so no change of turn may move a button. bench.css sees to that.
view Controls(puzzle: Puzzle, game: MyGame, edit draft: Weighing) {
  live objection = puzzle.objection_to(@draft)
  live is_my_turn = game.players[0].is_me
  var suggested: Weighing? = none

  fn suggest(weighing: Weighing) {
    await Server.talk.suggest(game.turn.tray_id, weighing)
    @suggested = weighing
  }

  <div class="controls">
    <p class="muted">
      if not @draft.is_empty() {
        {@objection else ""}
      } else if @is_my_turn {
        "It's your turn. Use the arrows to put weights on the pans."
      } else {
        "It's {set_apart(game.players[0].name)}'s turn, but you can load the pans and suggest a weighing."
      }
      // This isn't a toast, whose × would lie over "Weigh" on a phone, and then go by itself.
      <span role="status">
        if @suggested == @draft { "Your suggestion is in the team talk." }
      </span>
    </p>
    <div class="buttons">
      <button class="ghost" disabled={@draft.is_empty()} on.click={@draft = puzzle.empty_pans()}>
        "Clear"
      </button>
      if game.has_talk {
        <button disabled={@objection is not none} on.click={await suggest(@draft)}>
          "Suggest"
        </button>
      }
      <div class.out-of-turn={not @is_my_turn}>
        <WeighButton
          key={game.turn.number}
          turn={game.turn}
          weighing={@draft}
          disabled={not @is_my_turn or @objection is not none}
        />
      </div>
    </div>
  </div>
}

view Tile(puzzle: Puzzle, weight: Weight, suspicion: Suspicion, edit draft: Weighing) {
  live place = @draft.place_of(weight)

  <li class="tile is-{suspicion.name}" class.away={@place != :tray}>
    <WeightPicture weight={weight}/>
    <span class="suspicion">{words.suspicion(suspicion)}</span>
    <div class="sides">
      for pan in [Place.left, Place.right] key pan {
        <button
          class="plain"
          aria-label="{words.letter(weight)} on the {pan.name} pan"
          aria-pressed={@place == pan}
          disabled={@place != pan and @draft.count_on(pan) >= puzzle.pan_capacity()}
          on.click={@draft = @draft.moving(weight, if @place == pan { :tray } else { pan })}
        >
          <Icon name={if pan == :left { icons.arrow_up_left } else { icons.arrow_up_right }}/>
        </button>
      }
    </div>
  </li>
}

view WeighButton(turn: Turn, weighing: Weighing, ...button) {
  live decision = calls.deciding_on(turn)

  <button class="primary" on.click={await Server.games.weigh(@decision.seen, weighing)} ...>
    <Icon name={icons.scale}/>
    "Weigh"
  </button>
}
