// Who may see and do what. Queries and mutations get their rows from these functions, and don't
// test the user themselves.
import calls
import ./state { State, Tray }

// ## Trays

// Everyone who is signed in may see every tray.
pub fn tray(db: State, id: Str) -> Tray {
  db.trays.get(id) else fail calls.not_found("There's no such tray. It may have been removed.")
}
