import server/access_test { Customer }
import server/scenarios { Reply, TestClient, anonymous }
import server/two_worlds
import ../share/names { NewTeamName }
import ../share/puzzle { PanLimit, Puzzle, marked, pans }
import ./account { joined, joined_as, signed_in }
import ./games { pass_or_skip, play_alone, take_turn, this_turn }
import ./main { play }
import ./people { invited }
import ./talk { MessageText }
import ./teams { ask, founder, id_of_team, move_to_team, recruit }
import ./trays { close_tray, post_tray }
import ./fresh
import ./review
import ./twins

// This fails if a user can see or change what's another's, or use what's only for staff. It finds
// each export by itself. What's meant for everyone is listed here.
test "each route keeps users apart" with scenarios {
  set_time_limit(5m)
  access_test.run(play, set_up_users, [
    :shared("/_calls/account/join"),
    :shared("/_calls/reset/*"),
    :shared_input("/_calls/games/*", "tray_id"),
    :shared("/_calls/results/of_team"),
    :shared_input("/_calls/review/of_team", "tray_id"),
    :shared("/_calls/review/of_par"),
    :shared_input("/_calls/standings/of_tray", "tray_id"),
    :shared_input("/_calls/talk/*", "tray_id"),
    :shared("/_calls/teams/others"),
    :shared("/_calls/teams/ask_to_join"),
    :shared("/_calls/league/*"),
    :shared("/_calls/lobby/*"),
    :shared("/_calls/trays/one"),
  ])
}

// The test above lets a `:shared` route send anything. Each of these plays a scene twice, changing
// only a secret, and fails if any route then sends an outsider something different.
test "only an editor can tell what a member's email address is" with scenarios {
  set_time_limit(5m)
  two_worlds.run(play, worlds => {
    (admin, (bo, _)) = (signed_in("admin"), invited("bo"))
    _ = worlds.secretly_either(
      owner: admin,
      outsiders: [bo, anonymous()],
      () => admin.post_call(Server.people.invite("Ann", "ann@example.com", :player)),
      () => admin.post_call(Server.people.invite("Ann", "amy@example.com", :player)),
    )
  })
}

test "an applicant's address reaches no other team, and not their own once it has answered"
    with scenarios {
  set_time_limit(5m)
  answer = each(0..3)
  two_worlds.run(
    play,
    worlds => {
      (ann, cy) = (founder("ann", "Owls"), founder("cy", "Foxes"))
      owls = id_of_team(cy, "Owls")
      _ = worlds.secretly_either(
        owner: signed_in("admin"),
        outsiders: [if answer == 0 { cy } else { copy ann }, anonymous()],
        () => joined_as("bo", "Bo").post_call(Server.teams.ask_to_join(owls)),
        () => joined_as("ob", "Bo").post_call(Server.teams.ask_to_join(owls)),
      )
      if answer == 0 { return }
      people = signed_in("admin").send(Server.people.list())
      id = people.first_where(it => it.name == "Bo")?.id else panic("they've joined")
      ann.send(if answer == 1 { Server.teams.let_in(id) } else { Server.teams.turn_away(id) })
    },
    except: ["POST /_calls/account/sign_in"],
  )  // With Bo's address and password, they'd be Bo.
}

test "while a tray is open, nobody else can tell what a team weighed, or whether it has won"
    with scenarios {
  set_time_limit(5m)
  two_worlds.run(
    play,
    worlds => {
      (ann, cy, tray) = rivals_on_four_weights()
      _ = worlds.secretly_either(
        owner: ann,
        outsiders: [cy, joined("di"), signed_in("admin"), anonymous()],
        () => post_weighing(ann, tray, "L.R."),  // This wins.
        () => post_weighing(ann, tray, "..LR"),
      )
    },
    except: ["POST /_calls/trays/close"],  // Closing is meant to open the reviews.
  )
}

test "a team that has finished can't tell how another reached its score" with scenarios {
  set_time_limit(5m)
  two_worlds.run(play, worlds => {
    (ann, cy, tray) = rivals_on_four_weights()
    take_turn(cy, tray, "L.R.")
    _ = worlds.secretly_either(
      owner: ann,
      outsiders: [cy],
      () => post_weighing(ann, tray, "L.R."),
      () => post_weighing(ann, tray, "L..R"),
    )
  })
}

test "nobody else can tell that a team has talked, even after the tray closes" with scenarios {
  set_time_limit(5m)
  two_worlds.run(play, worlds => {
    (ann, cy, tray) = rivals_on_four_weights()
    admin = signed_in("admin")
    _ = worlds.secretly(
      owner: ann,
      outsiders: [cy, copy admin],
      () => ann.post_call(Server.talk.say(tray, "Try C next")),
    )
    close_tray(tray)
  })
}

test "someone who is off a team can't tell what it has weighed or said since, or whether it has won"
    with scenarios {
  set_time_limit(5m)
  two_worlds.run(play, worlds => {
    (ann, cy, tray) = rivals_on_four_weights()
    (bo, di) = (recruit("bo", ann), recruit("di", ann))
    for player in [copy bo, copy di] { player.send(Server.games.sit_down(tray)) }
    move_to_team(bo, cy)
    di.send(Server.teams.leave())
    _ = worlds.secretly_either(
      owner: ann,
      outsiders: [bo, di],
      () => post_weighing(ann, tray, "L.R."),  // This wins.
      () => {
        ann.send(Server.talk.say(tray, "Try C next"))
        post_weighing(ann, tray, "..LR")
      },
    )
  })
}

// Ann and Cy are on different teams, and each has made the same first weighing.
fn rivals_on_four_weights() -> (TestClient, TestClient, Text) {
  (ann, cy) = (founder("ann", "Owls"), founder("cy", "Foxes"))
  tray = post_tray("Four", Puzzle { size: 4 })
  for player in [copy ann, copy cy] { play_alone(player, tray, ["LR.."]) }
  (ann, cy, tray)
}

fn post_weighing(player: TestClient, tray_id: Str, layout: Str) -> Reply {
  player.post_call(Server.games.weigh(this_turn(player, tray_id), pans(layout)))
}

// List what a lower role may use after `except`, so that a route that's added later is refused too.
const only_for_admins = """
  /_calls/people/* except /_calls/people/list /_calls/people/invite /_calls/people/withdraw
  /_calls/people/set_disabled
  """

// This is called for each of two users, on one server. If the test can't make an export work, it
// prints a line to add here, and a release waits for that.
fn set_up_users(name: Str) -> Customer {
  (user, signed_out, admin) = (joined(name), joined("old-{name}"), signed_in("admin"))
  expect signed_out.post("/_calls/sign_out", "").status() == 204
  ((clerk, _), (leaver, leaver_id)) =
    (invited("clerk-{name}", :editor), invited("left-{name}", :editor))

  // The two users' trays have different pars, so they aren't twins.
  pan_limit: PanLimit = if name == access_test.names[0] { 6 } else { 2 }
  tray = post_tray("Tray of {name}", Puzzle { size: 12, pan_limit })
  user.send(Server.teams.start(NewTeamName.of("Team {name}") else panic("that's short enough")))
  mate = recruit("mate-{name}", user)
  applicant = joined("new-{name}")
  ask(applicant, "Team {name}")
  play_alone(user, tray, ["LR.........."])
  pass_or_skip(mate, tray)
  user.send(Server.talk.say(tray, MessageText.of("Plan of {name}") else panic("it's short")))
  user.send(Server.talk.suggest(tray, pans("..LR........")))
  closed = post_tray("Closed tray of {name}", Puzzle { size: 3 })
  close_tray(closed)
  _ = user.send(Server.review.of_par(closed))
  wording = leaver.send(Server.trays.one(tray)).wording
  _ = leaver.send(Server.trays.reword(tray, calls.Edit.of(wording, wording)))
  _ = clerk.send(Server.trays.par_for(marked("EHLS")))
  _ = clerk.send(Server.twins.of_puzzle(marked("EHLS")))
  _ = clerk.send(Server.fresh.find(marked("EHLS")))
  Customer {
    people: [user, mate, applicant],
    staff: [copy admin, copy clerk],  // They may see every user's data.
    staff_only: [
      "/_calls/people/*",
      "/_calls/trays/* except /_calls/trays/one",
      "/_calls/twins/*",
      "/_calls/fresh/*",
    ],
    refused: [(signed_out, "/_calls/account/my_name"), (clerk, only_for_admins)],
    leavers: [(leaver, admin.new_call(Server.people.set_disabled(leaver_id, true)))],
  }
}
