// What an editor can do to a tray that has been posted.
import calls
import editing { Draft }
import icons { Icon }
import router
import widgets/dialog
import widgets/menus
import ../../src/trays { ShownTray }
import ./layout { Field }

pub view TrayTools(tray: ShownTray) {
  live decision = calls.deciding_on(tray)
  var is_rewording = false

  fn close() {
    detail = "Games that aren't finished end unsolved, and every review opens. It can't be undone."
    if await dialog.confirm(
      "Close this tray now?",
      detail: detail,
      accept: "Close it",
      is_destructive: true,
    ) {
      await Server.trays.close(@decision.seen)
    }
  }

  fn remove() {
    if await dialog.confirm("Remove this tray?", accept: "Remove it", is_destructive: true) {
      await Server.trays.remove(@decision.seen)
      router.push("/")
    }
  }

  <menus.Menu>
    view label() { <Icon name={icons.pencil}/>"Edit" }
    <menus.MenuItem on.click={@is_rewording = true}>"Change the wording"</menus.MenuItem>
    if tray.is_open {
      <menus.MenuItem on.click={await close()}>"Close the tray now"</menus.MenuItem>
    }
    <menus.MenuItem on.click={await remove()}>"Remove the tray"</menus.MenuItem>
  </menus.Menu>
  if @is_rewording {
    <WordingDialog key={tray.id} tray={tray} on.close={@is_rewording = false}/>
  }
}

view WordingDialog(tray: ShownTray, on.close) {
  var draft = Draft.of(tray.wording)

  <dialog.Dialog aria-label="Change the wording" on.close={on.close()}>
    <form
      edits={edit @draft}
      key={tray.id}
      on.submit={
        await Server.trays.reword(tray.id, form)
        on.close()
      }
    >
      <h2>"Change the wording"</h2>
      <Field label="Title" value={edit @draft.title} required autocomplete="off"/>
      <div>
        <label>"A note for the teams" <textarea value={edit @draft.note}></textarea></label>
      </div>
      <footer>
        <button type="button" on.click={on.close()}>"Cancel"</button>
        <button class="primary">"Save"</button>
      </footer>
    </form>
  </dialog.Dialog>
}
