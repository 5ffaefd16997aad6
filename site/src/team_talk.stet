// The messages and suggestions beside a game.
import icons { Icon }
import widgets/relative_time { RelativeTime }
import ../../share/names { set_apart }
import ../../share/puzzle { Weighing }
import ../../src/talk { ShownMessage }
import ./words

// `on.choose` is given a suggested weighing, to put on the pans.
pub view TeamTalk(tray_id: Str, on.choose: Weighing) {
  live messages = Server.talk.latest(tray_id)
  var sent_count = 0

  <div class="card stack talk">
    <h2>"Team talk"</h2>
    <div class="messages" role="log" aria-label="Team talk" tabindex="0" follow={@sent_count}>
      if @messages is some(shown) {
        if shown.is_empty() {
          <small class="muted">
            "Only your team can read this. Talk it over, or load the pans and suggest a weighing."
          </small>
        }
        for message in shown {
          <MessageRow message={message} on.choose={on.choose(value)}/>
        }
      }
    </div>
    <form
      on.submit={
        await Server.talk.say(tray_id, form)
        form.reset()
        @sent_count += 1
      }
    >
      <div>
        <input name="text" aria-label="Message" placeholder="Message" required autocomplete="off"/>
      </div>
      <button class="icon" aria-label="Send"><Icon name={icons.send_horizontal}/></button>
    </form>
  </div>
}

view MessageRow(message: ShownMessage, on.choose: Weighing) {
  <div>
    <small>
      <strong>{set_apart(message.author)}</strong>
      " "
      <RelativeTime class="muted" at={message.sent_at} is_past={true}/>
    </small>
    match message.content {
      :says(text) => <p>{text}</p>
      :suggests(weighing) => {
        <div class="suggestion">
          <p>"{words.weighing(weighing)}?"</p>
          <button
            class="small"
            aria-label="Load {words.weighing(weighing)}"
            on.click={on.choose(weighing)}
          >
            "Load"
          </button>
        </div>
      }
    }
  </div>
}
