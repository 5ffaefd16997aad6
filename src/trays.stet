// The trays that editors have posted.
import calls { Edit, Seen }
import server/backend { Now, Staff, Tx, User }
import ../share/puzzle { Puzzle }
import ../share/terms { Term }
import ./access
import ./closing
import ./par_table { par_of }
import ./rows { Tray }
import ./state { State }
import ./twins

pub type Wording = rows.Wording

pub data ShownTray {
  key id: Text,
  wording: Wording,
  puzzle: Puzzle,
  par: Int,
  closes_at: Moment,
  is_open: Bool,
}

pub fn shown(id: Str, tray: Tray) -> ShownTray {
  Tray { wording, puzzle, par, closes_at, is_closed } = tray
  ShownTray { id, wording, puzzle, par, closes_at, is_open: not is_closed }
}

export query one(_user: User, db: State, id: Text) -> ShownTray { shown(id, access.tray(db, id)) }

// Lets an editor see how hard a puzzle is before they post it.
export query par_for(_editor: Staff, puzzle: Puzzle) -> Int { par_of(puzzle) }

// Returns the new tray's id.
export mutation post(
  _editor: Staff,
  edit db: State,
  edit tx: Tx,
  wording: Wording,
  puzzle: Puzzle,
  term: Term,
) -> Text {
  id = tx.new_id()
  tray = Tray { wording, puzzle, par: par_of(puzzle), closes_at: tx.now + term.length }
  closing.close_all_due(edit db, edit tx)  // so that a twin whose time is up is no obstacle
  if twins.open_twin(db, tray.kind()) is some(twin) {
    fail calls.invalid("\"{twin.wording.title}\" is still open, and is a twin of this puzzle.")
  }

  db.trays.insert(id, tray)
  id
}

export mutation reword(_editor: Staff, edit db: State, id: Text, change: Edit<Wording>) -> Wording {
  var tray = access.tray(db, id)
  tray.wording = change.over(tray.wording)
  db.trays.put(id, tray)
  tray.wording
}

export mutation close(_editor: Staff, edit db: State, edit tx: Tx, seen: Seen<ShownTray>) {
  id = seen.value.id
  tray = access.open_tray(db, id)
  seen.check_unchanged(shown(id, tray))
  db.trays.put(id, Tray { ..tray, closes_at: min(tray.closes_at, tx.now), is_closed: true })
}

export mutation remove(_editor: Staff, edit db: State, seen: Seen<ShownTray>) {
  id = seen.value.id
  seen.check_unchanged(shown(id, access.tray(db, id)))
  if db.games.count_under(id) > 0 {
    fail calls.invalid("A team has begun this tray, so it can't be removed.")
  }

  db.trays.remove(id)
}
