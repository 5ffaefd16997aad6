// The lists of trays on the first screen.
import server/backend { User }
import ./access
import ./account
import ./games
import ./rows { Tray }
import ./standings
import ./state { State }
import ./trays { ShownTray }

// How far the user's own game has got.
pub type Progress =
  | not_begun
  | begun_without_me
  | played_for(team_name: Text)  // a team that they're no longer on
  | my_turn
  | waiting_for(name: Text)
  | solved(weighings: Int)

// `team_count` is how many teams have begun it, which says nothing of how they're doing.
pub data OpenTray { tray: ShownTray, team_count: Int, progress: Progress }
pub data ClosedTray { tray: ShownTray, winners: List<Text>, my_place: Int? }

// `next` is what to pass as `before` for the following page, if there is one.
pub data ClosedPage { trays: List<ClosedTray>, next: Text? }

pub const page_size = 10

// The one that closes soonest is first.
export query open(user: User, db: State) -> List<OpenTray> {
  db.trays.all_by(it => it.open.index).to_list().map(((id, tray)) => OpenTray {
    tray: trays.shown(id, tray),
    team_count: db.games.count_under(id),
    progress: progress_of(db, user, id),
  })
}

fn progress_of(db: State, user: User, tray_id: Str) -> Progress {
  (_, game) = access.game_to_see(db, user, tray_id) else {
    return match games.without_seat(db, user, tray_id) {
      :played_for(team_name) => :played_for(team_name)
      :begun_without_me(_) | :back_on_team(_) => :begun_without_me
      else => :not_begun
    }
  }

  if game.inquiry.is_solved() { return :solved(game.inquiry.steps.size) }
  if game.is_turn_of(user.id) {
    :my_turn
  } else {
    :waiting_for(account.name_of(db, game.players[0]))
  }
}

// The one with the latest closing time is first.
export query closed(user: User, db: State, before: Text?) -> ClosedPage {
  page = state.closed_page(db.trays, before else "", page_size)
  ClosedPage { trays: with_results(db, user, page.items), next: page.next }
}

pub fn with_results(db: State, user: User, listed: [(Text, Tray)]) -> List<ClosedTray> {
  listed.map(((id, tray)) => {
    results = standings.ranked(db, user, id) else panic("anyone may see a closed tray's")
    ClosedTray {
      tray: trays.shown(id, tray),
      winners: results.filter(it => it.place == 1).map(it => it.team_name),
      my_place: results.first_where(it => it.is_mine)?.place,
    }
  })
}
