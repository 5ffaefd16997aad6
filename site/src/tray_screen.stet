// One tray.
import ../../src/trays { ShownTray }
import ./layout { Shell }
import ./weights { TrayPicture }
import ./words

view TrayScreen(id: Text) at "/trays/{id}" in Shell {
  live tray = await Server.trays.one(id)

  <title>{@tray.wording.title}</title>
  <header>
    <hgroup>
      <h1>{@tray.wording.title}</h1>
      <TrayFacts tray={@tray}/>
    </hgroup>
  </header>
  if not @tray.wording.note.is_blank() { <p class="note">{@tray.wording.note}</p> }
  <TrayPicture size={@tray.puzzle.size}/>
}

pub view TrayFacts(tray: ShownTray) {
  live closing = "{if tray.is_open { "closes" } else { "closed" }} {words.moment(tray.closes_at)}"

  <p class="facts muted">"{words.puzzle_summary(tray.puzzle)} · par {tray.par} · {@closing}"</p>
}
