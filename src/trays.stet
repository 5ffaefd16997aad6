// The trays that editors have posted.
import server/backend { Now, User }
import ../share/puzzle { Puzzle }
import ./state { State, Tray }

pub type Wording = state.Wording

pub data ShownTray { key id: Text, wording: Wording, puzzle: Puzzle, closes_at: Moment }

fn shown(id: Str, tray: Tray) -> ShownTray {
  ShownTray { id, wording: tray.wording, puzzle: tray.puzzle, closes_at: tray.closes_at }
}

// The one that closes soonest is first.
export query open(_user: User, db: State, now: Now) -> List<ShownTray> {
  db.trays.all_by(it => it.closing).after(now).map(row => shown(row.key(), row.value()))
}
