// The teams' results over the latest closed trays.
import fields
import server/backend { User }
import ./access { Score }
import ./rows { Tray }
import ./state { State }

pub const trays_counted = 10

// `over_par` adds up only the trays that the team solved.
pub data Record { played: Int = 0, solved: Int = 0, over_par: Int = 0 }
pub data LeagueRow { place: Int, team_id: Text, team_name: Text, record: Record, is_mine: Bool }

pub LeagueRow is fields.Fields
pub Record is fields.Fields

export query latest(user: User, db: State) -> List<LeagueRow> {
  closed = state.closed_page(db.trays, "", trays_counted).items
  rows = placed(results(db, user, closed)).map(((team_id, place, record)) => LeagueRow {
    place,
    team_id,
    team_name: db.team_name(team_id),
    record,
    is_mine: db.team_of(user.id) == team_id,
  })

  rows.sorted_by(it => (it.place, it.team_name[..]))
}

// Each tray's par and scores.
pub fn results(db: State, user: User, closed: [(Text, Tray)]) -> List<(Int, List<Score>)> {
  closed.map(((tray_id, tray)) => {
    (tray.par, access.scores(db, user, tray_id) else panic("anyone may see a closed tray's"))
  })
}

// Each team's id, place and record.
fn placed(trays: [(Int, List<Score>)]) -> List<(Text, Int, Record)> {
  var records = Map<Text, Record>()
  for (par, scores) in trays {
    for score in scores {
      records.get_or_insert(score.team_id, Record {}).add(score, par)
    }
  }

  records.map((team_id, record) => {
    (copy team_id, 1 + records.count((_, other) => other.beats(record)), record)
  })
}

fn Record.add(edit self, score: Score, par: Int) {
  @played += 1
  if not score.is_solved { return }
  @solved += 1
  @over_par += score.weighings - par
}

fn Record.beats(self, other: Record) -> Bool {
  if @solved != other.solved { @solved > other.solved } else { @over_par < other.over_par }
}
