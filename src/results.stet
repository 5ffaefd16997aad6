// How one team has done, over all the trays that it has solved.
import fields
import server/backend { User }
import ./access
import ./rows { Tray }
import ./standings { Standing }
import ./state { State }

pub const trays_listed = 5

// While the tray is open, a team that finishes later may still take the place.
pub data ResultRow {
  tray_id: Text,
  title: Text,
  weighings: Int,
  over_par: Int,
  place: Int,
  is_open: Bool,
}

// The totals go back to the team's first tray. The row with the latest closing time is first.
pub data TeamResults { team_name: Text, solved: Int, on_par: Int, latest: List<ResultRow> }

pub ResultRow is fields.Fields

pub data Win { tray_id: Text, tray: Tray, weighings: Int }

export query of_team(user: User, db: State, team_id: Text) -> TeamResults {
  access.check_team_exists(db, team_id)
  all = wins(db, user, team_id)
  TeamResults {
    team_name: db.team_name(team_id),
    solved: all.size,
    on_par: all.count(win => win.weighings == win.tray.par),
    latest: rows_of(db, user, latest(all)),
  }
}

// A win that the user may not see yet is left out here, or the totals would give it away.
pub fn wins(db: State, user: User, team_id: Text) -> List<Win> {
  claim result.strictly_sorted((a, b) => a.tray_id < b.tray_id)  // So none comes twice.
  claim every win in result {
    db.trays.row(win.tray_id) == win.tray
      and access.saved_game(db, win.tray_id, team_id) is some(game)
      and game.inquiry.is_solved()
      and win.weighings == game.inquiry.steps.size
  }

  claim every tray_id: Text {
    (any win in result { win.tray_id == tray_id })
      == (access.team_score(db, user, tray_id, team_id) is some(score) and score.is_solved)
  }

  db.trays_begun_by(team_id).filter_map(tray_id => win_on(db, user, tray_id, team_id))
}

fn win_on(db: State, user: User, tray_id: Text, team_id: Text) -> Win? {
  score = try access.team_score(db, user, tray_id, team_id)
  if not score.is_solved { return none }
  Win { tray_id, tray: try db.trays.get(tray_id), weighings: score.weighings }
}

// Ids sort in the order of posting, so a tie goes as it does in the list of closed trays.
pub fn latest(all: [Win]) -> List<Win> {
  claim result.size == min(5, all.size) and every win in result { all.has(win) }
  claim if all.all_distinct(win => win.tray_id) { result.all_distinct(win => win.tray_id) }
  claim result.sorted((a, b) => a.tray.closes_at > b.tray.closes_at)
  claim every win in all {
    result.has(win) or every shown in result { win.tray.closes_at <= shown.tray.closes_at }
  }

  var listed = all.sorted_by(win => (win.tray.closes_at, win.tray_id[..])).reversed()
  listed.truncate(trays_listed)
  listed
}

pub fn rows_of(db: State, user: User, listed: [Win]) -> List<ResultRow> {
  listed.map(win => row_of(db, user, win))
}

fn row_of(db: State, user: User, win: Win) -> ResultRow {
  scores = access.scores(db, user, win.tray_id) else panic("they may see this team's")
  ResultRow {
    tray_id: win.tray_id,
    title: win.tray.wording.title,
    weighings: win.weighings,
    over_par: win.weighings - win.tray.par,
    place: standings.place_for(win.weighings, scores),
    is_open: not win.tray.is_closed,
  }
}

// ## What's true of every team's page

// Whether there are standings to see, and they give the team this row's weighings and place.
spec fn agrees(row: ResultRow, team_id: Text, table: List<Standing>?) -> Bool {
  teams = table else return false
  (any it in teams { it.team_id == team_id }) and every it in teams {
    if it.team_id == team_id { it.weighings == row.weighings and it.place == row.place }
  }
}

// So a row never tells this user more than its tray's page does, either.
pub proof fn rows_agree_with_the_standings(db: State, user: User, team_id: Text) {
  claim if of_team(user, db, team_id) returns shown {
    every row in shown.latest {
      if standings.of_tray(user, db, row.tray_id) returns table { agrees(row, team_id, table) }
    }
  }

  claim if of_team(user, db, team_id) returns shown {
    every row in shown.latest {
      db.trays.row(row.tray_id) is some(tray)
        and row.over_par == row.weighings - tray.par
        and row.is_open != tray.is_closed
    }
  }

  if wins(db, user, team_id) returns counted and latest(counted) returns listed {
    prove every win in listed {
      if row_of(db, user, win) returns row
          and standings.of_tray(user, db, row.tray_id) returns table {
        agrees(row, team_id, table)
      }
    } by {
      a_row_agrees(db, user, team_id, win)
    }
  }
}

proof fn a_row_agrees(db: State, user: User, team_id: Text, win: Win) {
  require access.team_score(db, user, win.tray_id, team_id) is some(score)
    and score.is_solved
    and score.weighings == win.weighings
  claim if row_of(db, user, win) returns row
      and standings.of_tray(user, db, row.tray_id) returns table {
    agrees(row, team_id, table)
  }

  if row_of(db, user, win) returns row and standings.of_tray(user, db, row.tray_id) returns table {
    scores = access.scores(db, user, win.tray_id) else return
    prove row.place == standings.place_for(win.weighings, scores)
    prove any score in scores { score.team_id == team_id }
    prove every score in scores {
      if score.team_id == team_id { score.is_solved and score.weighings == win.weighings }
    }

    teams = table else return
    prove every score in scores {
      any it in teams { it.team_id == score.team_id }
    }

    prove every it in teams {
      any score in scores {
        it.team_id == score.team_id
          and it.weighings == score.weighings
          and it.place == standings.place_of(score, scores)
      }
    }
  }
}

// The totals count each win that the user may see, once, and every row is one of those.
pub proof fn totals_count_each_win_once(db: State, user: User, team_id: Text) {
  claim if of_team(user, db, team_id) returns shown and wins(db, user, team_id) returns counted {
    shown.solved == counted.size
      and shown.on_par == counted.count(win => win.weighings == win.tray.par)
      and shown.latest.size == min(5, counted.size)
      and shown.latest.all_distinct(row => row.tray_id)
      and every row in shown.latest {
        any win in counted {
          win.tray_id == row.tray_id and win.weighings == row.weighings
        }
      }
  }
}
