// A game that's under way.
import avatar { Avatar }
import calls
import ../../share/names { set_apart }
import ../../share/puzzle { Puzzle }
import ../../src/games { MyGame, Turn }
import ./bench { Bench }
import ./team_talk { TeamTalk }

pub view Playing(puzzle: Puzzle, game: MyGame) {
  var draft = puzzle.empty_pans()
  live weighing_count = game.review.rounds.size

  // Each weighing clears everyone's pans, so that they see its answer.
  task clear_pans {
    restart on @weighing_count

    @draft = puzzle.empty_pans()
  }

  <div class="playing">
    <div class="stack"><Bench puzzle={puzzle} game={game} draft={edit @draft}/></div>
    <aside class="stack">
      <Turns game={game}/>
      if game.has_talk {
        <TeamTalk tray_id={game.turn.tray_id} on.choose={@draft = value}/>
      }
    </aside>
  </div>
}

view Turns(game: MyGame) {
  live next = game.players[0]

  <div class="card stack turns" class.mine={@next.is_me}>
    <hgroup>
      <h2 role="status">
        if @next.is_me { "Your turn" } else { "{set_apart(@next.name)}'s turn" }
      </h2>
      <p>"{set_apart(game.team_name)} · weighing {game.review.rounds.size + 1}"</p>
    </hgroup>
    <ol class="queue" aria-label="The order of turns">
      for player in game.players {
        <li><Avatar name={player.name}/><span>{player.name}</span></li>
      }
    </ol>
    if @next.is_me and game.players.size > 1 {
      <EndTurnButton
        key={game.turn.number}
        turn={game.turn}
        label="Pass to {set_apart(game.players[1].name)}"
      />
    } else if game.may_skip {
      <EndTurnButton
        key={game.turn.number}
        turn={game.turn}
        label="Skip {set_apart(@next.name)}'s turn"
      />
    } else if not @next.is_me {
      <small class="muted">"If they're away, you can skip their turn after ten minutes."</small>
    }
  </div>
}

view EndTurnButton(turn: Turn, label: Str) {
  live decision = calls.deciding_on(turn)

  <button on.click={await Server.games.end_turn(@decision.seen)}>{label}</button>
}
