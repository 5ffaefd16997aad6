// The teams' results over the latest closed trays.
import fields
import server/backend { Now, User }
import ./access
import ./state { State }

const trays_counted = 10

// `over_par` adds up only the trays that the team solved.
pub data Record { played: Int = 0, solved: Int = 0, over_par: Int = 0 }
pub data LeagueRow { place: Int, team_id: Text, team_name: Text, record: Record, is_mine: Bool }

pub LeagueRow is fields.Fields
pub Record is fields.Fields

export query latest(user: User, db: State, now: Now) -> List<LeagueRow> {
  var records = Map<Text, Record>()
  for (tray_id, tray) in db.closed_trays(now).limit(trays_counted).to_list() {
    scores = access.scores(db, user, now, tray_id) else panic("anyone may see a closed tray's")
    for score in scores {
      records.get_or_insert(score.team_id, Record {}).add(score, tray.par)
    }
  }

  rows = records.map((team_id, record) => LeagueRow {
    place: 1 + records.count((_, other) => other.beats(record)),
    team_id,
    team_name: db.team_name(team_id),
    record,
    is_mine: db.team_of(user.id) == team_id,
  })

  rows.sorted_by(it => (it.place, it.team_name[..]))
}

fn Record.add(edit self, score: access.Score, par: Int) {
  @played += 1
  if not score.is_solved { return }
  @solved += 1
  @over_par += score.weighings - par
}

fn Record.beats(self, other: Record) -> Bool {
  if @solved != other.solved { @solved > other.solved } else { @over_par < other.over_par }
}
