// Trays that are the same puzzle, so that a review of one solves the other.
import server/backend { Staff }
import ../share/puzzle { Puzzle }
import ./par_table { par_of }
import ./rows { Kind, Tray, kind_of }
import ./state { State }

pub data Twin { title: Text, is_open: Bool }

// An open twin, or else the one that closed last.
export query of_puzzle(_editor: Staff, db: State, puzzle: Puzzle) -> Twin? {
  kind = kind_of(puzzle, par_of(puzzle))
  tray = open_twin(db, kind) else try last_to_close(db, kind)
  Twin { title: tray.wording.title, is_open: not tray.is_closed }
}

pub fn open_twin(db: State, kind: Kind) -> Tray? {
  claim (result is none) == every id: Text {
    if db.trays.row(id) is some(tray) { tray.is_closed or tray.kind() != kind }
  }

  db.trays.all_by(it => it.open.index).values().first_where(it => it.kind() == kind)
}

fn last_to_close(db: State, kind: Kind) -> Tray? {
  twins = db.trays.all_with_key(it => it.kind, kind.index_key()).to_list()
  twins.max_by(((id, tray)) => (tray.closes_at, id[..]))?.1
}
