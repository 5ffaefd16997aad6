// The first screen, which lists the trays.
import icons { Icon }
import ../../src/account
import ../../src/teams
import ../../src/trays { ShownTray }
import ./layout { Shell }
import ./tray_screen { TrayFacts }
import ./weights { TrayPicture }

view HomeScreen() at "/" in Shell {
  live open = await Server.trays.open()
  live team = await Server.teams.mine()
  live is_editor = await Server.account.is_editor()

  <header>
    <hgroup>
      <h1>"Open trays"</h1>
      <p>"One weight is off. The balance won't lie, but it won't help you either."</p>
    </hgroup>
    if @is_editor {
      <a class="button primary" href="/new-tray"><Icon name={icons.plus}/>"Post a tray"</a>
    }
  </header>
  if @team is none {
    <p class="alert">
      <span>"You need a team to play. " <a href="/teams">"Start or join one."</a></span>
    </p>
  }
  if @open.is_empty() { <p class="empty">"No tray is open just now."</p> }
  <ul class="tray-cards">
    for tray in @open { <TrayCard tray={tray}/> }
  </ul>
}

view TrayCard(tray: ShownTray) {
  <li class="card stack">
    <TrayPicture size={tray.puzzle.size}/>
    <div>
      <h2><a href="/trays/{tray.id}">{tray.wording.title}</a></h2>
      <TrayFacts tray={tray}/>
    </div>
  </li>
}
