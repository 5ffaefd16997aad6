// The tables that the server saves, and their rules. Rows are held in memory, and each change is
// synced to a log on disk before the reply is sent.
import server/members
import server/private_rows { Private }
import server/saved_state
import server/store
import ../share/names { can_be_used, shown }
import ./game { Game }
import ./roles { Role }
import ./rows {
  GameIndexes, GameKey, Membership, MembershipIndexes, Message, RequestIndexes, Team, TeamIndexes,
  Tray, TrayIndexes, UserName,
}
import ./rules

pub type State {
  // By user id. Show these to others, and not email addresses.
  pub names: store.Table<Text, UserName> = store.Table(),
  pub trays: store.Table<Text, Tray, store.InMemory, TrayIndexes> = store.Table(),  // by id
  pub teams: store.Table<Text, Team, store.InMemory, TeamIndexes> = store.Table(),  // by id

  // These are by user id, so a person is on one team, or asking to join one, at a time.
  pub memberships: store.Table<Text, Membership, store.InMemory, MembershipIndexes> = store.Table(),
  pub requests: store.Table<Text, Text, store.InMemory, RequestIndexes> = store.Table(),

  // The team that a person plays a tray for, by the tray's id and then theirs. The row stays if
  // they go off that team, so that they can't play the tray for another.
  pub seats: store.Table<(Text, Text), Text> = store.Table(),

  // These rows are owned by their team, and only access.stet can look inside them. A message's key
  // is its game's, and then its own id.
  pub games: store.Table<GameKey, Private<Game>, store.InMemory, GameIndexes> = store.Table(),
  pub messages: store.Table<(Text, Text, Text), Private<Message>> = store.Table(),
}

pub type Trays = store.Table<Text, Tray, store.InMemory, TrayIndexes>
pub type Messages = store.Table<(Text, Text, Text), Private<Message>>

pub State is store.Tables

pub fn State.takes_moves(self, tray_id: Str, now: Moment) -> Bool {
  @trays.get(tray_id) is some(tray) and not tray.is_closed and now < tray.closes_at
}

// Their ids.
pub fn State.open_trays(self) -> List<Text> {
  claim every id: Text {
    result.has(id) == (@trays.row(id) is some(tray) and not tray.is_closed)
  }

  @trays.all_by(it => it.open.index).keys()
}

// Some closed trays, with their ids. The one with the latest closing time is first.
pub fn closed_page(trays: Trays, cursor: Str, size: Int) -> store.Page<(Text, Tray)> {
  claim every (id, _) in result.items { trays.row(id) is some(tray) and tray.is_closed }

  closed = trays.all_by(it => it.closed).reversed()

  // This tests each tray again, since a proof doesn't know that a page keeps to its index.
  closed.page(cursor, size, (id, tray) => if tray.is_closed {
    some((copy id, copy tray))
  } else {
    none
  })
}

pub fn State.team_of(self, person_id: Str) -> Text? { @memberships.get(person_id)?.team_id }

// Each reply gets a team's name from here, so none has a character that turns the text around it.
pub fn State.team_name(self, team_id: Str) -> Text {
  shown(@teams.get(team_id)?.name else panic("a team stays while it has members or games"))
}

// Their ids, in the order that they joined.
pub fn State.members_of(self, team_id: Str) -> List<Text> {
  members = @memberships.all_with_key(it => it.team, team_id).to_list()
  members.sorted_by(member => member.1.since).map(member => member.0)
}

pub fn State.joining_times(self, team_id: Str) -> List<Moment> {
  @memberships.all_with_key(it => it.team, team_id).to_list().map(member => member.1.since)
}

// Their ids.
pub fn State.trays_begun_by(self, team_id: Str) -> List<Text> {
  claim every id: Text {
    result.has(id) == (@games.row((id, team_id))?.owner == team_id)
  }

  claim result.strictly_sorted((a, b) => a < b)

  // The index goes by a row's owner, and a proof doesn't know that its key names the same team.
  owned = @games.all_with_key(it => it.team, team_id).keys()
  prove every id: Text {
    owned.has((id, team_id)) == (@games.row((id, team_id))?.owner == team_id)
  }

  keys = owned.filter(key => key.1 == team_id)
  prove every id: Text { keys.has((id, team_id)) == owned.has((id, team_id)) }
  prove keys.strictly_sorted((a, b) => a.0 < b.0)
  ids = keys.map(key => key.0)
  prove every i, key in keys { ids.has(ids[i]) and ids[i] == key.0 }
  ids
}

pub fn State.applicants_to(self, team_id: Str) -> List<Text> {
  @requests.all_with_key(it => it.team, team_id).keys()
}

pub const database = saved_state.Database<State>.new()

// Users sign in with an email address that they've shown is theirs. Their session is in a cookie.
pub const store_options: saved_state.Options = saved_state.Options {
  members: members.Options {
    token_transport: :cookie,
    names: :confirmed_emails,
    // So that an admin who leaves can be removed by another. Any admin can then demote or disable
    // the rest.
    top_role: Role.admin.rank(),
  },
}

pub State is saved_state.Stored {
  keeps_members = true
  keeps_jobs = true
  staff_role = Role.editor.rank()  // The lowest rank for an export that takes `Staff`.

  // This runs after every change, and on all the rows when a new build starts. So what it says is
  // also true of those that an older release saved.
  fn invariants(before: State, after: State, edit checks: saved_state.Checks) {
    listed_once = after.games.all_changes(before.games, (key, old_game, new_game) => {
      reader = private_rows.read_as(key.1)
      now = new_game?.read(reader) else return true
      rules.lists_each_once(now)
        or (old_game?.read(reader) is some(was) and not rules.lists_each_once(was))
    })

    kept_listed_once = checks.keeps_rule("a game lists nobody twice", listed_once)
    proved require kept_listed_once
  }

  // This runs after every change, whichever mutation, job or sign-up made it. If a rule is broken,
  // nothing is saved. `stet prove` shows that no mutation breaks one that has a `proved require`.
  fn rules(before: State, after: State, edit tx: saved_state.Tx) {
    State { names, trays, teams, memberships, requests, seats, games, messages } = after
    is_editor = tx.role >= Role.editor.rank()

    only_own_name = names.all_changes(before.names, (member_id, _, _) => member_id == tx.user_id)
    tx.guard_rule("only an editor can set someone else's name", only_own_name or is_editor)

    usable_names = names.all_new_values(before.names, name => name, name => can_be_used(name))
      and teams.all_new_values(before.teams, team => team.name, name => can_be_used(name))

    kept_usable_names = tx.keeps_rule("a new name has no forbidden character", usable_names)
    proved require kept_usable_names

    by_editors = trays.all_changes(before.trays, (_, old_tray, new_tray) => {
      is_editor or (old_tray is some(was) and rules.closes_on_time(was, new_tray, tx.now))
    })

    kept_by_editors =
      tx.keeps_rule("only an editor posts or changes a tray, but it closes on time", by_editors)
    proved require kept_by_editors

    same_terms = trays.all_changes(before.trays, (id, old_tray, new_tray) => {
      now = new_tray else return games.count_under(id) == 0
      was = old_tray else return tx.now < now.closes_at and not now.is_closed
      rules.keeps_its_terms(was, now, tx.now)
    })

    kept_same_terms =
      tx.keeps_rule("a tray keeps its puzzle, and never reopens or is backdated", same_terms)
    proved require kept_same_terms

    // Only a new tray is tested, since older data may have twins that are open.
    no_twins = trays.all_changes(before.trays, (id, old_tray, new_tray) => {
      posted = new_tray else return true
      old_tray is not none or after.open_trays().all(other_id => {
        other = trays.get(other_id) else return true
        other_id == id or not rules.are_twins(posted.puzzle, posted.par, other)
      })
    })

    kept_no_twins = tx.keeps_rule("no tray is posted while its twin is open", no_twins)
    proved require kept_no_twins

    own_requests = requests.all_changes(before.requests, (person_id, _, request) => {
      request is none or person_id == tx.user_id
    })

    kept_own_requests = tx.keeps_rule("nobody asks to join a team for someone else", own_requests)
    proved require kept_own_requests

    own_teams = teams.all_changes(before.teams, (id, old_team, new_team) => {
      if new_team is none {
        return memberships.count_by(it => it.team, id) == 0
          and games.count_by(it => it.team, id) == 0
      }

      (if old_team is none { after } else { before }).team_of(tx.user_id) == id
    })

    kept_own_teams =
      tx.keeps_rule("a team is its members', and stays while it has any, or games", own_teams)
    proved require kept_own_teams

    own_names = teams.all_new_values(
      before.teams,
      team => team.name,
      name => { teams.count_by(it => it.name, rows.team_name_key(name)) == 1 },
    )

    tx.guard_rule("no team takes another's name", own_names)

    // Joining uses up the request, or whoever then left could be brought back without asking.
    were_let_in = memberships.all_changes(before.memberships, (person_id, _, membership) => {
      Membership { team_id, since } = membership else return true
      rules.was_let_in(before, after, tx, person_id, team_id)
        and rules.is_time_of_joining(before, tx, team_id, since)
        and not requests.has(person_id)
    })

    kept_were_let_in = tx.keeps_rule("joining a team takes a request and a welcome", were_let_in)
    proved require kept_were_let_in

    requests_wait = requests.all_changes(before.requests, (person_id, request, _) => {
      team_id = request else return true
      person_id == tx.user_id
        or (before.team_of(tx.user_id) == team_id and rules.only_answers(before, after, person_id))
        or memberships.count_by(it => it.team, team_id) == 0
        or tx.members.get(person_id)?.disabled == true
    })

    kept_requests_wait = tx.keeps_rule("nobody cancels someone else's request", requests_wait)
    proved require kept_requests_wait

    // Seniority goes by `since`, though two changes may have one time, and a clock can go back.
    join_last = memberships.all_changes(before.memberships, (person_id, _, membership) => {
      Membership { team_id, since } = membership else return true
      teammates = memberships.all_with_key(it => it.team, team_id).to_list()
      teammates.all(((id, theirs)) => id == person_id or theirs.since < since)
    })

    kept_join_last = tx.keeps_rule("a newcomer is junior to every teammate", join_last)
    proved require kept_join_last

    fair_exits = memberships.all_changes(before.memberships, (person_id, membership, _) => {
      is_editor or rules.left_or_was_removed(before, tx, person_id, membership else return true)
    })

    kept_fair_exits =
      tx.keeps_rule("only a senior teammate or an editor takes someone off a team", fair_exits)
    proved require kept_fair_exits

    // A proof doesn't know what the library does to an account, so this one is only checked.
    by_disabling = memberships.all_changes(before.memberships, (person_id, membership, _) => {
      rules.left_or_was_removed(before, tx, person_id, membership else return true)
        or tx.members.get(person_id)?.disabled == true
    })

    tx.guard_rule("an editor takes someone off a team only by disabling them", by_disabling)

    one_seat = seats.all_changes(before.seats, (key, old_team, new_team) => {
      old_team is none
        and new_team == before.team_of(key.1)
        and new_team == before.team_of(tx.user_id)
    })

    kept_one_seat = tx.keeps_rule("a person plays a tray for one team, their own", one_seat)
    proved require kept_one_seat

    // A seat shows someone the game, and is their one try at the tray.
    real_seats = seats.all_changes(before.seats, (key, _, team) => {
      (tray_id, person_id) = key
      team_id = team else return true
      game = games.get((tray_id, team_id))?.read(private_rows.read_as(team_id)) else return false
      after.takes_moves(tray_id, tx.now) and game.players.has(person_id)
    })

    kept_real_seats = tx.keeps_rule("a seat is in an open game, and comes with turns", real_seats)
    proved require kept_real_seats

    // A seat's row stays when its player goes, so a new row is a first seat.
    no_onlookers = seats.all_changes(before.seats, (key, _, team) => {
      team_id = team else return true
      stored = before.games.get((key.0, team_id)) else return true
      stored.read(private_rows.read_as(team_id)) is some(game) and not game.inquiry.is_solved()
    })

    kept_no_onlookers =
      tx.keeps_rule("nobody gets a first seat in a game that has been won", no_onlookers)
    proved require kept_no_onlookers

    fair_play = games.all_changes(before.games, (key, old_game, new_game) => {
      (tray_id, team_id) = key
      reader = private_rows.read_as(team_id)
      tray = trays.get(tray_id) else return false
      now = new_game?.read(reader) else return false
      if tray.is_closed { return false }
      if old_game?.read(reader) is some(was)
          and rules.only_loses_leavers(was, now, memberships, team_id, tx.now) {
        return true
      }

      tx.now < tray.closes_at
        and seats.get((tray_id, tx.user_id)) == team_id
        and after.team_of(tx.user_id) == team_id
        and rules.is_fair_play(old_game?.read(reader), now, tray, tx)
    })

    kept_fair_play = tx.keeps_rule("a game goes forward, turn by turn, while it's open", fair_play)
    proved require kept_fair_play

    all_listed = games.all_changes(before.games, (key, old_game, new_game) => {
      reader = private_rows.read_as(key.1)
      was = old_game?.read(reader) else return true
      new_game?.read(reader) is some(now) and rules.forgets_nobody(was, now)
    })

    kept_all_listed = tx.keeps_rule("a game lists everyone who has played in it", all_listed)
    proved require kept_all_listed

    // These two keep everyone who is off a team out of the order of turns in its open games.
    members_queue = games.all_changes(before.games, (key, old_game, new_game) => {
      (tray_id, team_id) = key
      reader = private_rows.read_as(team_id)
      now = new_game?.read(reader) else return true
      if old_game?.read(reader) is some(was) and rules.has_moved_on(was, now) { return true }
      now.players.all(id => {
        (old_game?.read(reader) is some(was) and was.players.has(id))
          or (after.team_of(id) == team_id and seats.get((tray_id, id)) == team_id)
      })
    })

    kept_members_queue = tx.keeps_rule("only a member with a seat is given turns", members_queue)
    proved require kept_members_queue

    leavers_go = memberships.all_changes(before.memberships, (person_id, old_one, new_one) => {
      team_id = old_one?.team_id else return true
      new_one?.team_id == team_id or after.open_trays().all(tray_id => {
        stored = games.get((tray_id, team_id)) else return true
        game = stored.read(private_rows.read_as(team_id)) else return true
        not game.players.has(person_id)
      })
    })

    kept_leavers_go = tx.keeps_rule("no game waits for someone who is off its team", leavers_go)
    proved require kept_leavers_go

    own_words = messages.all_changes(before.messages, (key, old_message, new_message) => {
      (tray_id, team_id, _) = key
      message = new_message?.read(private_rows.read_as(team_id)) else return false
      old_message is none
        and seats.get((tray_id, tx.user_id)) == team_id
        and after.team_of(tx.user_id) == team_id
        and message.author_id == tx.user_id
        and message.sent_at == tx.now
    })

    kept_own_words = tx.keeps_rule("a player writes only as themselves, in their game", own_words)
    proved require kept_own_words

    in_play = messages.all_changes(before.messages, (key, _, _) => {
      (tray_id, team_id, _) = key
      game = games.get((tray_id, team_id))?.read(private_rows.read_as(team_id)) else return false
      after.takes_moves(tray_id, tx.now)
        and game.players.has(tx.user_id)
        and not game.inquiry.is_solved()
    })

    kept_in_play = tx.keeps_rule("only those in the queue write, until the game ends", in_play)
    proved require kept_in_play

    // Messages are kept for good, and are the only rows that one player can keep adding.
    talk_fits = messages.all_changes(before.messages, (key, _, _) => {
      messages.count_under((key.0, key.1)) <= 1000
    })

    kept_talk_fits = tx.keeps_rule("a game's talk holds at most 1,000 messages", talk_fits)
    proved require kept_talk_fits
  }
}
