// One tray, as it stands for this player.
import ../../share/names { set_apart }
import ../../src/account
import ../../src/games { Seating }
import ../../src/trays { ShownTray }
import ./layout { Shell }
import ./outcome { Outcome }
import ./playing { Playing }
import ./rounds { Rounds }
import ./standings_table { StandingsTable }
import ./tray_tools { TrayTools }
import ./weights { MarkedTray, MarksLine }
import ./words
import ../../src/standings

view TrayScreen(id: Text) at "/trays/{id}" in Shell {
  live tray = await Server.trays.one(id)
  live seating = await Server.games.mine(id)
  live standings = await Server.standings.of_tray(id)
  live is_editor = await Server.account.is_editor()

  <title>{@tray.wording.title}</title>
  <header>
    <hgroup>
      <h1>{@tray.wording.title}</h1>
      <TrayFacts tray={@tray}/>
    </hgroup>
    if @is_editor { <TrayTools tray={@tray}/> }
  </header>
  if not @tray.wording.note.is_blank() { <p class="note">{@tray.wording.note}</p> }
  if @seating is :seated(_) or not @tray.is_open { <MarksLine puzzle={@tray.puzzle}/> }
  if @seating is :seated(game) {
    if game.review.culprit is none and @tray.is_open {
      <Playing puzzle={@tray.puzzle} game={game}/>
    } else {
      <Outcome tray={@tray} who={game.team_name} review={game.review}/>
    }
  } else if @tray.is_open {
    <Doorway tray={@tray} seating={@seating}/>
  }
  if @standings is some(rows) { <StandingsTable tray={@tray} standings={rows}/> }
  if @seating is :seated(game) and not game.review.rounds.is_empty() {
    <Rounds title="Your weighings" puzzle={@tray.puzzle} review={game.review}/>
  }
}

pub view TrayFacts(tray: ShownTray) {
  live closing = "{if tray.is_open { "closes" } else { "closed" }} {words.moment(tray.closes_at)}"

  <p class="facts muted">"{words.puzzle_summary(tray.puzzle)} · par {tray.par} · {@closing}"</p>
}

// What someone sees of an open tray if they have no seat.
view Doorway(tray: ShownTray, seating: Seating) {
  <div class="stack doorway">
    <MarkedTray marks={tray.puzzle.all_marks()}/>
    match seating {
      :no_team => {
        <p>"You need a team to play, even if it's a team of one."</p>
        <a class="button primary" href="/teams">"Start or join a team"</a>
      }
      :not_begun(team_name) => {
        <p>
          "Your team gets one try. Beginning seats all of {set_apart(team_name)}, and you go first."
        </p>
        <button class="primary" on.click={await Server.games.sit_down(tray.id)}>"Begin"</button>
      }
      :begun_without_me(team_name) => {
        <p>
          "{set_apart(team_name)} began this tray before you joined. You can only play it for one team."
        </p>
        <SeatButton tray_id={tray.id}/>
      }
      :back_on_team(team_name) => {
        <p>
          "You've played this tray for {set_apart(team_name)}. Take your seat again to carry on."
        </p>
        <SeatButton tray_id={tray.id}/>
      }
      :played_for(team_name) => {
        <p>
          "You played this tray for {set_apart(team_name)}, so you can't play it for another team."
        </p>
      }
      :seated(_) => {}  // They're shown their game instead.
    }
  </div>
}

view SeatButton(tray_id: Str) {
  <button class="primary" on.click={await Server.games.sit_down(tray_id)}>"Take a seat"</button>
}
