// The rows that the server saves, and their indexes. A game's row is in game.stet.
import server/private_rows { Private }
import server/store
import ../share/names { SavedTeamName, team_name_key }
import ../share/puzzle { Puzzle, Weighing }
import ./game { Game }

// A form shows the message that follows each `where`.
pub type Title = Text
  where not it.is_blank() and it.char_count() <= 60, "Enter a title of up to 60 characters."

pub type Note = Text where it.char_count() <= 300, "Keep the note to 300 characters."

pub data Wording { title: Title, note: Note }

// A puzzle that an editor has posted. It doesn't say which weight is odd, since none is.
//
// A clock can go back, so all that's shown goes by `is_closed`, and never by the time. closing.stet
// sets that just after `closes_at`.
pub data Tray {
  wording: Wording,
  puzzle: Puzzle,
  par: Int,
  closes_at: Moment,
  is_closed: Bool = false,
}

// Two trays are twins if they're of one kind. Of the marks "heavy if odd" and "light if odd",
// `commoner` counts the one that more weights have, and `rarer` the other.
pub data Kind { par: Int, unmarked: Int, commoner: Int, rarer: Int }

pub fn kind_of(puzzle: Puzzle, par: Int) -> Kind {
  (heavy, light) = (puzzle.count_marked(:heavy), puzzle.count_marked(:light))
  Kind {
    par,
    unmarked: puzzle.count_marked(:either),
    commoner: max(heavy, light),
    rarer: min(heavy, light),
  }
}

// An index's key can't be a record.
pub type KindKey = (Int, Int, Int, Int)

pub fn Kind.index_key(self) -> KindKey { (@par, @unmarked, @commoner, @rarer) }

pub fn Tray.kind(self) -> Kind { kind_of(@puzzle, @par) }

// The first two are by closing time.
pub data TrayIndexes { open: store.Due, closed: store.Index<Moment>, kind: store.Index<KindKey> }

pub TrayIndexes is store.Indexes<Text, Tray> {
  fn add_keys(edit self, _id: Text, tray: Tray) {
    if tray.is_closed { @closed.add(tray.closes_at) } else { @open.add(tray.closes_at) }
    @kind.add(tray.kind().index_key())
  }
}

pub data Team { name: SavedTeamName }

// `State.rules` keeps a new name unique. The index can't, since older data may have a key twice.
pub data TeamIndexes { name: store.Index<Text> }

pub TeamIndexes is store.Indexes<Text, Team> {
  fn add_keys(edit self, _id: Text, team: Team) { @name.add(team_name_key(team.name)) }
}

// `since` gives a team's members their order of seniority.
pub data Membership { team_id: Text, since: Moment }
pub data MembershipIndexes { team: store.Index<Text> }

pub MembershipIndexes is store.Indexes<Text, Membership> {
  fn add_keys(edit self, _person_id: Text, membership: Membership) { @team.add(membership.team_id) }
}

pub data RequestIndexes { team: store.Index<Text> }

pub RequestIndexes is store.Indexes<Text, Text> {
  fn add_keys(edit self, _person_id: Text, team_id: Text) { @team.add(team_id) }
}

// A tray's id, and then a team's.
pub type GameKey = (Text, Text)

pub data GameIndexes { team: store.Index<Text> }

pub GameIndexes is store.Indexes<GameKey, Private<Game>> {
  fn add_keys(edit self, _key: GameKey, stored: Private<Game>) { @team.add(stored.owner) }
}

pub type MessageText = Text
  where not it.is_blank() and it.char_count() <= 500, "Write a message of up to 500 characters."

pub type Content = says(MessageText) | suggests(Weighing)
pub data Message { author_id: Text, sent_at: Moment, content: Content }
