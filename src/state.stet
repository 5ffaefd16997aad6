// The tables that the server saves. Rows are held in memory, and each change is synced to a log on
// disk before the reply is sent.
import server/members
import server/private_rows { Private }
import server/saved_state
import server/store
import ../share/names { SavedUserName, shown }
import ./game { Game }
import ./game_rules
import ./roles { Role }
import ./rows {
  GameIndexes, GameKey, Membership, MembershipIndexes, Message, RequestIndexes, Team, TeamIndexes,
  Tray, TrayIndexes,
}
import ./rules

pub type State {
  // By user id. Show these to others, and not email addresses.
  pub names: store.Table<Text, SavedUserName> = store.Table(),
  pub trays: store.Table<Text, Tray, store.InMemory, TrayIndexes> = store.Table(),  // by id
  pub teams: store.Table<Text, Team, store.InMemory, TeamIndexes> = store.Table(),  // by id

  // These are by user id, so a person is on one team, or asking to join one, at a time.
  pub memberships: store.Table<Text, Membership, store.InMemory, MembershipIndexes> = store.Table(),
  pub requests: store.Table<Text, Text, store.InMemory, RequestIndexes> = store.Table(),

  // The team that a person plays a tray for, by the tray's id and then theirs. The row stays if
  // they go off that team, so that they can't play the tray for another.
  pub seats: store.Table<(Text, Text), Text> = store.Table(),

  // These rows are owned by their team, and main.stet lists the functions that can look inside
  // them. A message's key is its game's, and then its own id.
  pub games: store.Table<GameKey, Private<Game>, store.InMemory, GameIndexes> = store.Table(),
  pub messages: store.Table<(Text, Text, Text), Private<Message>> = store.Table(),
}

pub type Trays = store.Table<Text, Tray, store.InMemory, TrayIndexes>
pub type Messages = store.Table<(Text, Text, Text), Private<Message>>

pub State is store.Tables

pub fn State.takes_moves(self, tray_id: Str, now: Moment) -> Bool {
  @trays.get(tray_id) is some(tray) and not tray.is_closed and now < tray.closes_at
}

// Their ids.
pub fn State.open_trays(self) -> List<Text> {
  claim every id: Text {
    result.has(id) == (@trays.row(id) is some(tray) and not tray.is_closed)
  }

  @trays.all_by(it => it.open.index).keys()
}

// Some closed trays, with their ids. The one with the latest closing time is first.
pub fn closed_page(trays: Trays, cursor: Str, size: Int) -> store.Page<(Text, Tray)> {
  claim every (id, _) in result.items { trays.row(id) is some(tray) and tray.is_closed }

  closed = trays.all_by(it => it.closed).reversed()

  // This tests each tray again, since a proof doesn't know that a page keeps to its index.
  closed.page(cursor, size, (id, tray) => if tray.is_closed {
    some((copy id, copy tray))
  } else {
    none
  })
}

pub fn State.team_of(self, person_id: Str) -> Text? { @memberships.get(person_id)?.team_id }

// Each reply gets a team's name from here, so none has a character that turns the text around it.
pub fn State.team_name(self, team_id: Str) -> Text {
  shown(@teams.get(team_id)?.name else panic("a team stays while it has members or games"))
}

// Their ids, in the order that they joined.
pub fn State.members_of(self, team_id: Str) -> List<Text> {
  members = @memberships.all_with_key(it => it.team, team_id).to_list()
  members.sorted_by(member => member.1.since).map(member => member.0)
}

pub fn State.joining_times(self, team_id: Str) -> List<Moment> {
  @memberships.all_with_key(it => it.team, team_id).to_list().map(member => member.1.since)
}

// Their ids.
pub fn State.trays_begun_by(self, team_id: Str) -> List<Text> {
  claim every id: Text {
    result.has(id) == (@games.row((id, team_id))?.owner == team_id)
  }

  claim result.strictly_sorted((a, b) => a < b)

  // The index goes by a row's owner, and a proof doesn't know that its key names the same team.
  owned = @games.all_with_key(it => it.team, team_id).keys()
  prove every id: Text {
    owned.has((id, team_id)) == (@games.row((id, team_id))?.owner == team_id)
  }

  keys = owned.filter(key => key.1 == team_id)
  prove every id: Text { keys.has((id, team_id)) == owned.has((id, team_id)) }
  prove keys.strictly_sorted((a, b) => a.0 < b.0)
  ids = keys.map(key => key.0)
  prove every i, key in keys { ids.has(ids[i]) and ids[i] == key.0 }
  ids
}

pub fn State.applicants_to(self, team_id: Str) -> List<Text> {
  @requests.all_with_key(it => it.team, team_id).keys()
}

pub const database = saved_state.Database<State>.new()

// Users sign in with an email address that they've shown is theirs. Their session is in a cookie.
pub const store_options: saved_state.Options = saved_state.Options {
  members: members.Options {
    token_transport: :cookie,
    names: :confirmed_emails,
    // So that an admin who leaves can be removed by another. Any admin can then demote or disable
    // the rest.
    top_role: Role.admin.rank(),
  },
}

pub State is saved_state.Stored {
  keeps_members = true
  keeps_jobs = true
  staff_role = Role.editor.rank()  // The lowest rank for an export that takes `Staff`.

  // This runs after every change, and on all the rows when a new build starts. So what it says is
  // also true of those that an older release saved.
  fn invariants(before: State, after: State, edit checks: saved_state.Checks) {
    listed_once = game_rules.games_list_each_once(before, after)
    kept_listed_once = checks.keeps_rule("a game lists nobody twice", listed_once)
    proved require kept_listed_once
  }

  // This runs after every change, whichever mutation, job or sign-up made it. If a rule is broken,
  // nothing is saved. `stet prove` shows that no mutation breaks one that has a `proved require`.
  fn rules(before: State, after: State, edit tx: saved_state.Tx) {
    // A new table won't compile until it's listed here. Give it a check below too.
    State {
      names: _,
      trays: _,
      teams: _,
      memberships: _,
      requests: _,
      seats: _,
      games: _,
      messages: _,
    } = after

    // Keep one rule here. A function with no `proved require` of its own has to prove those of the
    // functions that it calls, and can't leave them to each mutation.
    names_usable = rules.new_names_can_be_used(before, after)
    kept_names_usable = tx.keeps_rule("a new name has no forbidden character", names_usable)
    proved require kept_names_usable

    rules.check_names(before, after, edit tx)
    rules.check_trays(before, after, edit tx)
    rules.check_teams(before, after, edit tx)
    rules.check_memberships(before, after, edit tx)
    rules.check_requests(before, after, edit tx)
    game_rules.check_seats(before, after, edit tx)
    game_rules.check_games(before, after, edit tx)
    game_rules.check_messages(before, after, edit tx)
  }
}
