// How one team has done, over all the trays that it has solved.
import fields
import server/backend { User }
import ./access
import ./rows { Tray }
import ./standings
import ./state { State }

pub const trays_listed = 5

// While the tray is open, a team that finishes later may still take the place.
pub data ResultRow {
  tray_id: Text,
  title: Text,
  weighings: Int,
  over_par: Int,
  place: Int,
  is_open: Bool,
}

// The totals go back to the team's first tray. The row with the latest closing time is first.
pub data TeamResults { team_name: Text, solved: Int, on_par: Int, latest: List<ResultRow> }

pub ResultRow is fields.Fields

pub data Win { tray_id: Text, tray: Tray, weighings: Int }

export query of_team(user: User, db: State, team_id: Text) -> TeamResults {
  team = access.team(db, team_id)
  all = wins(db, user, team_id)
  TeamResults {
    team_name: team.name,
    solved: all.size,
    on_par: all.count(win => win.weighings == win.tray.par),
    latest: latest(all).map(win => row_of(db, user, win)),
  }
}

// A win that the user may not see yet is left out here, or the totals would give it away.
pub fn wins(db: State, user: User, team_id: Text) -> List<Win> {
  db.trays_begun_by(team_id).filter_map(tray_id => win_on(db, user, tray_id, team_id))
}

fn win_on(db: State, user: User, tray_id: Text, team_id: Text) -> Win? {
  score = try access.team_score(db, user, tray_id, team_id)
  if not score.is_solved { return none }
  Win { tray_id, tray: try db.trays.get(tray_id), weighings: score.weighings }
}

// Ids sort in the order of posting, so a tie goes as it does in the list of closed trays.
pub fn latest(all: [Win]) -> List<Win> {
  var listed = all.sorted_by(win => (win.tray.closes_at, win.tray_id[..])).reversed()
  listed.truncate(trays_listed)
  listed
}

fn row_of(db: State, user: User, win: Win) -> ResultRow {
  scores = access.scores(db, user, win.tray_id) else panic("they may see this team's")
  ResultRow {
    tray_id: win.tray_id,
    title: win.tray.wording.title,
    weighings: win.weighings,
    over_par: win.weighings - win.tray.par,
    place: standings.place_for(win.weighings, scores),
    is_open: not win.tray.is_closed,
  }
}
