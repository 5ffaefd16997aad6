// What the players in a game say to each other, and the weighings that they suggest.
import calls
import server/backend { Tx, User }
import server/private_rows { Private }
import ../share/puzzle { Weighing }
import ./access
import ./account
import ./rows { Message }
import ./state { State }

pub type MessageText = rows.MessageText
pub type Content = rows.Content

pub data ShownMessage { key id: Text, author: Text, sent_at: Moment, content: Content }

const messages_shown = 50
const messages_kept = 1000  // for each game, so that no player can fill the server

// The oldest is first.
export query latest(user: User, db: State, tray_id: Text) -> List<ShownMessage> {
  newest_first = access.messages(db, user, tray_id, messages_shown)
  newest_first.reversed().map(((id, message)) => ShownMessage {
    id,
    author: account.name_of(db, message.author_id),
    sent_at: message.sent_at,
    content: message.content,
  })
}

export mutation say(edit db: State, edit tx: Tx, tray_id: Text, text: MessageText) {
  (team_id, _) = access.game_to_play(db, tx, tray_id)
  add(edit db, edit tx, tray_id, team_id, :says(text))
}

export mutation suggest(edit db: State, edit tx: Tx, tray_id: Text, weighing: Weighing) {
  (team_id, game) = access.game_to_play(db, tx, tray_id)
  if game.inquiry.objection_to(weighing) is some(objection) { fail calls.invalid(objection) }
  add(edit db, edit tx, tray_id, team_id, :suggests(weighing))
}

fn add(edit db: State, edit tx: Tx, tray_id: Str, team_id: Str, take content: Content) {
  if db.messages.count_under((tray_id, team_id)) >= messages_kept {
    fail calls.invalid("This game's talk is full, but you can still weigh.")
  }

  message = Message { author_id: tx.user_id, sent_at: tx.now, content }
  db.messages.insert((tray_id, team_id, tx.new_id()), Private(team_id, message))
}
