// The first screen, which lists the trays.
import icons { Icon }
import ../../share/names { set_apart }
import ../../src/account
import ../../src/lobby { ClosedTray, OpenTray, Progress }
import ../../src/teams
import ./layout { Shell }
import ./tray_screen { TrayFacts }
import ./weights { TrayPicture }
import ./words

view HomeScreen(before: Text? = none) at "/" in Shell {
  live open = await Server.lobby.open()
  live closed = await Server.lobby.closed(before)
  live team = await Server.teams.mine()
  live is_editor = await Server.account.is_editor()

  <header>
    <hgroup>
      <h1>"Open trays"</h1>
      <p>"One weight is off. The balance won't lie, but it won't help you either."</p>
    </hgroup>
    if @is_editor {
      <a class="button primary" href="/new-tray"><Icon name={icons.plus}/>"Post a tray"</a>
    }
  </header>
  if @team is none {
    <p class="alert">
      <span>"You need a team to play. " <a href="/teams">"Start or join one."</a></span>
    </p>
  }
  if @open.is_empty() { <p class="empty">"No tray is open just now."</p> }
  <ul class="tray-cards">
    for listed in @open key listed.tray.id { <TrayCard listed={listed}/> }
  </ul>
  if not @closed.trays.is_empty() {
    <section>
      <h2>"Closed trays"</h2>
      <ul class="list closed">
        for listed in @closed.trays key listed.tray.id { <ClosedRow listed={listed}/> }
      </ul>
      <nav class="row">
        if before is not none { <a href="/">"Newest trays"</a> }
        if @closed.next is some(next) { <a href="/?before={next}" class="end">"Older trays"</a> }
      </nav>
    </section>
  }
}

view TrayCard(listed: OpenTray) {
  live tray = listed.tray

  <li class="card stack">
    <TrayPicture marks={@tray.puzzle.all_marks()}/>
    <div>
      <h2><a href="/trays/{@tray.id}">{@tray.wording.title}</a></h2>
      <TrayFacts tray={@tray}/>
    </div>
    <div class="row">
      <ProgressBadge progress={listed.progress}/>
      <small class="muted end team-count">
        if listed.team_count == 0 {
          "No teams yet"
        } else {
          {listed.team_count.with_noun("team", "teams")}
        }
      </small>
    </div>
  </li>
}

view ProgressBadge(progress: Progress) {
  match progress {
    :not_begun => <span class="badge">"Not begun"</span>
    :begun_without_me => <span class="badge">"Your team has begun"</span>
    :played_for(team_name) => <span class="badge">"Played for {set_apart(team_name)}"</span>
    :my_turn => <span class="badge warning">"Your turn"</span>
    :waiting_for(name) => <span class="badge">"Waiting for {set_apart(name)}"</span>
    :solved(weighings) => <span class="badge success">"Solved in {weighings}"</span>
  }
}

view ClosedRow(listed: ClosedTray) {
  <li>
    <div>
      <a href="/trays/{listed.tray.id}">{listed.tray.wording.title}</a>
      <TrayFacts tray={listed.tray}/>
    </div>
    if listed.winners.is_empty() {
      <div class="winners muted">"Nobody solved it"</div>
    } else {
      <div class="winners"><Icon name={icons.trophy}/>{words.name_list(listed.winners)}</div>
    }
    if listed.my_place is some(place) { <span class="badge">"Your place: {place}"</span> }
  </li>
}
