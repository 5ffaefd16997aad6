import tasks
import test_tabs { css }
import server/saved_state
import server/scenarios { TestClient, becomes_true, move_clock, wait }
import ../share/names { SavedTeamName }
import ./account { joined, joined_as, signed_in }
import ./main { play }
import ./old_stores { play_on_old }
import ./people { disable, invited }

with scenarios

// Has someone join the app and start a team.
pub fn founder(name: Str, team: NewTeamName) -> TestClient {
  person = joined(name)
  person.send(Server.teams.start(team))
  person
}

// Has someone join the app, and be let into the team that `host` is on.
pub fn recruit(name: Str, host: TestClient) -> TestClient {
  person = joined(name)
  move_to_team(person, host)
  person
}

pub fn move_to_team(person: TestClient, host: TestClient) {
  person.send(Server.teams.leave())
  ask(person, my_team(host).name)
  host.send(Server.teams.let_in(my_team(host).applicants[0].id))
}

pub fn id_of_team(outsider: TestClient, name: Str) -> Text {
  teams = outsider.send(Server.teams.others())
  copy (teams.first_where(it => it.name == name) else panic("it isn't listed")).id
}

pub fn ask(person: TestClient, team: Str) {
  person.send(Server.teams.ask_to_join(id_of_team(person, team)))
}

pub fn my_team(member: TestClient) -> MyTeam {
  member.send(Server.teams.mine()) else panic("they have no team")
}

test "only a member of the team that was asked can let someone in, or turn them away" {
  play(() => {
    (ann, cy, bo) = (founder("ann", "Owls"), founder("cy", "Foxes"), joined("bo"))
    ask(bo, "Owls")
    bo_id = my_team(ann).applicants[0].id
    for outsider in [cy, copy bo] {
      expect outsider.send(Server.teams.let_in(bo_id)) fails e and e.kind is :not_found
      expect outsider.send(Server.teams.turn_away(bo_id)) fails e and e.kind is :not_found
    }

    ann.send(Server.teams.let_in(bo_id))
    expect my_team(bo).members.map(it => it.name) == ["ann", "bo"]
    expect my_team(ann).applicants.is_empty()
  })
}

test "someone who has changed their mind can't be let in from a screen that's behind" {
  play(() => {
    (ann, _, bo) = (founder("ann", "Owls"), founder("cy", "Foxes"), joined("bo"))
    ask(bo, "Owls")
    bo_id = my_team(ann).applicants[0].id
    match each(0..3) {
      0 => bo.send(Server.teams.stop_asking())
      1 => ask(bo, "Foxes")
      else => bo.send(Server.teams.start("Moles"))
    }

    expect ann.send(Server.teams.let_in(bo_id)) fails e and e.message.contains("no longer asking")
  })
}

test "a request waits while someone else asks, and is answered" {
  play(() => {
    ann = founder("ann", "Owls")
    for name in ["bo", "cy"] { ask(joined(name), "Owls") }
    waiting = my_team(ann).applicants
    expect waiting.map(it => it.name) == ["bo", "cy"]
    ann.send(each(Server.teams.let_in(waiting[1].id), Server.teams.turn_away(waiting[1].id)))
    expect my_team(ann).applicants.map(it => it.name) == ["bo"]
  })
}

type Event = asker_leaves | asker_disabled | other_disabled | one_removed | one_leaves | all_leave

test "a request ends if its asker goes or its team breaks up, and outlasts other comings and goings" {
  play(() => {
    (ann, (bo, _)) = (founder("ann", "Owls"), invited("bo"))
    di = recruit("di", ann)
    di_id = my_team(ann).members[1].id
    ask(bo, "Owls")
    event = Event.all[each(0..Event.all.size)]
    match event {
      :asker_leaves => bo.send(Server.teams.leave())
      :asker_disabled => disable("bo")
      :other_disabled => disable("di")
      :one_removed => ann.send(Server.teams.remove(di_id))
      :one_leaves => ann.send(Server.teams.leave())
      :all_leave => for member in [ann, di] { member.send(Server.teams.leave()) }
    }

    expect scenarios.stored_rows("requests").is_empty()
      == (event is :asker_leaves | :asker_disabled | :all_leave)
  })
}

test "a person is on one team at a time" {
  play(() => {
    (ann, _) = (founder("ann", "Owls"), founder("cy", "Foxes"))
    expect ann.send(Server.teams.start("Moles")) fails e and e.message.contains("already on a team")
    expect ask(ann, "Foxes") fails e and e.message.contains("already on a team")
  })
}

test "of three people who race for one name, one gets it" {
  play(() => {
    simulate(only: [], () => {
      people = [joined("ann"), joined("bo"), joined("cy")]
      names: List<NewTeamName> = ["Owls", "owls", " OWLS"]
      replies = tasks.map_index(3, i => people[i].post_call(Server.teams.start(names[i])))
      expect replies.count(reply => reply.contains("Another team has that name.")) == 2
    })
  })
}

test "a team can't take a name that shows as another's, or as nothing" {
  play(() => {
    (_, mal) = (founder("ann", "Night Owls"), joined("mal"))
    copies: List<NewTeamName> = ["Night  Owls", "Night Owls\u{200B}"]
    for name in copies {
      expect mal.send(Server.teams.start(name)) fails e and e.message.contains("has that name")
    }

    expect mal.send(Server.teams.start("\u{AD}")) fails e and e.message.contains("Enter a name")
    mal.send(Server.teams.start("NightOwls"))
  })
}

// A null, a soft hyphen, zero-width characters, a direction mark, a variation selector and a tag.
const unseen: [Str] = [
  "\u{0}",
  "\u{AD}",
  "\u{200B}",
  "\u{200D}",
  "\u{2060}",
  "\u{200E}",
  "\u{FE0F}",
  "\u{E0041}",
]

const gaps: [Str] = [" ", "\t", "\n", "\u{A0}", "\u{2003}"]

type Padding = List<(u8, u8)> where it.size <= 20

// Puts unseen characters anywhere, and more space at either end or where there's some already.
fn padded(name: Str, padding: Padding) -> SavedTeamName {
  var parts = List<Text>()
  for letter in name.chars { parts.push("{letter}") }
  for (place, choice) in padding {
    at = Int(place) % (parts.size + 1)
    is_gap = at == 0 or at == parts.size or parts[at] == " "
    choices = if is_gap { unseen + gaps } else { unseen }
    parts.insert(at, choices[Int(choice) % choices.size])
  }

  SavedTeamName.of(parts.join("")) else panic("that's short enough")
}

test "however two names are padded, the second is taken just if it shows as the first" (
  first: Padding,
  second: Padding,
) {
  (name, is_same) = each(("night OWLS", true), ("NightOwls", false), ("Night Owl", false))
  var db = State {}, tx = saved_state.fake_tx("bo", Moment.epoch())
  db.teams.insert("owls", Team { name: padded("Night Owls", first) })
  typed = padded(name, second)
  new_name: NewTeamName = typed.replace("\u{0}", "").replace("\t", " ").replace("\n", " ")
  expect (NewTeamName.of(typed) is none) == (typed != new_name)
  if is_same {
    expect start(edit db, edit tx, new_name) fails calls.CallError(e)
      and e.message.contains("has that name")
  } else {
    start(edit db, edit tx, new_name)
  }
}

test "a member can remove only a teammate who joined after them" {
  play(() => {
    (ann, cy) = (founder("ann", "Owls"), founder("cy", "Foxes"))
    bo = recruit("bo", ann)
    [first, second] = my_team(ann).members else panic("there are two")
    expect bo.send(Server.teams.remove(first.id)) fails e and e.kind is :forbidden
    expect cy.send(Server.teams.remove(second.id)) fails e and e.kind is :forbidden
    ann.send(Server.teams.remove(second.id))
    expect bo.send(Server.teams.mine()) is none
  })
}

test "when its last member leaves, a team can't be joined, and its name is free" {
  play(() => {
    (ann, bo) = (founder("ann", "Owls"), joined("bo"))
    owls = id_of_team(bo, "Owls")
    ann.send(Server.teams.leave())
    expect bo.send(Server.teams.others()).is_empty()
    expect bo.send(Server.teams.ask_to_join(owls)) fails e and e.message.contains("broken up")
    bo.send(Server.teams.start("Owls"))
  })
}

test "members are listed in the order that they joined the team" {
  play(() => {
    (cy, ann) = (joined("cy"), founder("ann", "Owls"))
    _ = recruit("bo", ann)
    move_to_team(cy, ann)
    expect my_team(ann).members.map(it => it.name) == ["ann", "bo", "cy"]
  })
}

// After a small step back, changes share one time. After a large one, they get an earlier time.
test "a newcomer is the junior member, even if the server's clock has been set back" {
  play(() => {
    (ann, bo) = (founder("ann", "Owls"), joined("bo"))
    move_clock(each(-30s, -5m))
    move_to_team(bo, ann)
    cy = recruit("cy", ann)
    expect my_team(ann).members.map(it => it.name) == ["ann", "bo", "cy"]
    expect [ann, bo, cy].map(one => Int(my_team(one).members.count(it => it.may_remove)))
      == [2, 1, 0]
  })
}

test "disabling an account takes it off its team" {
  play(() => {
    (ann, _) = invited("ann")
    ann.send(Server.teams.start("Owls"))
    bo = recruit("bo", ann)
    disable("ann")
    expect my_team(bo).members.map(it => it.name) == ["bo"]
  })
}

// ## Through the page

test "one player starts a team, and another asks, is let in and leaves" with test_tabs {
  play(() => {
    (ann, bo) = (joined("ann").open_tab("/"), joined("bo").open_tab("/teams"))
    expect bo.is_visible("There are no other teams yet.")
    ann.click("Start or join one.")
    ann.type("Team name", "Owls")
    ann.click("Start the team")
    wait(2s)
    bo.click("Ask to join Owls")
    expect bo.is_visible("Waiting to be let in")

    wait(2s)
    expect ann.texts(css("nav .badge")) == ["1"]
    ann.click("Let bo in")
    expect becomes_true(3s, () => bo.texts(css(".members li > div")) == ["ann", "bo"])
    expect ann.is_visible("Remove bo") and not bo.is_visible("Remove ann")
    expect joined("cy").open_tab("/teams").texts(css(".other-teams small")) == ["ann and bo"]

    wait(2s)
    bo.click("Leave the team")
    expect bo.has_text(css("dialog"), "can't play those trays for another team")
    bo.click("Leave")
    expect bo.is_visible("Ask to join Owls")
  })
}

test "withdrawing a request takes its badge and its address off the team's open page"
    with test_tabs {
  play(() => {
    (ann, bo) = (founder("ann", "Owls").open_tab("/teams"), joined("bo").open_tab("/teams"))
    bo.click("Ask to join Owls")
    wait(3s)
    expect ann.texts(css("nav [href='/teams'] .badge")) == ["1"]
    expect ann.is_visible("bo@example.com")

    bo.click("Withdraw")
    wait(3s)
    expect ann.count(css("nav .badge")) == 0 and not ann.screen().contains("bo@example.com")
    expect bo.is_visible("Ask to join Owls") and not bo.is_visible("Withdraw")
  })
}

test "a member turns one person away, and removes another" with test_tabs {
  play(() => {
    ann = founder("ann", "Owls")
    _ = recruit("bo", ann)
    ask(joined("cy"), "Owls")
    tab = ann.open_tab("/teams")
    tab.click("Turn cy away")
    tab.click("Remove bo")
    expect tab.has_text(css("dialog"), "can't play those trays for another team")
    tab.click("Remove")
    expect my_team(ann).members.size == 1 and my_team(ann).applicants.is_empty()
  })
}

test "a team sees each applicant's address while they wait, and no other team does" with test_tabs {
  play(() => {
    (ann, cy) = (founder("ann", "Owls"), founder("cy", "Foxes"))
    rival = cy.open_tab("/teams")
    for mailbox in ["bo", "other"] { ask(joined_as(mailbox, "Bo"), "Owls") }
    tab = ann.open_tab("/teams")
    expect tab.texts(css(".applicants li > div > *"))
      == ["Bo", "bo@example.com", "Bo", "other@example.com"]
    expect tab.received_text().contains("other@example.com")

    tab.click(css(".applicants li:first-child button", text: "Let in"))
    expect tab.texts(css(".applicants small")) == ["other@example.com"]
    wait(2s)
    tab.click("Turn Bo away")
    expect my_team(signed_in("bo")).name == "Owls"
    for later in [rival, ann.open_tab("/teams", browser: "phone")] {
      expect later.has_text(css("main"), "Bo")
      for address in ["bo@example.com", "other@example.com"] {
        expect not later.received_text().contains(address)
      }
    }
  })
}

test "before someone asks, they're told that the team will see their address" with test_tabs {
  play(() => {
    (ann, warning) = (founder("ann", "Owls"), "its members will see your email address")
    expect joined("bo").open_tab("/teams").has_text(css("main"), warning)
    expect not ann.open_tab("/teams").has_text(css("main"), warning)
  })
}

test "a request that was already waiting in older data has its address too" {
  play_on_old(:unsaved_closings, () => {
    expect my_team(signed_in(each("ann", "di"))).applicants.map(it => it.email)
      == ["bo@example.com"]
  })
}
