// The first screen, which lists the trays.
import ./layout { Shell }
import ../../src/trays

view HomeScreen() at "/" in Shell {
  live open = await Server.trays.open()

  <h1>"Trays"</h1>
  if @open.is_empty() { <p class="empty">"No tray is open just now."</p> }
  <ul class="list">
    for tray in @open { <li>{tray.wording.title}</li> }
  </ul>
}
