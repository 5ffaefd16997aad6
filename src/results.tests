import server/scenarios { TestClient, anonymous, wait }
import ../share/puzzle { marked }
import ./account { joined, signed_in }
import ./games { play_alone, take_turn }
import ./main { play, play_on_old_trays }
import ./teams { founder, id_of_team, recruit }
import ./trays { close_tray, post_tray }

with scenarios

// These win EHHSS, whose par is 1.
const in_one: [Str] = [".LR.."]
const in_two: [Str] = [".RRLL", ".LR.."]

// The totals, and then a line for each row.
fn told(viewer: TestClient, team_id: Str) -> List<Text> {
  shown = viewer.send(Server.results.of_team(team_id))
  rows = shown.latest.map(it => {
    "{it.title}: {it.weighings}, +{it.over_par}, place {it.place}{if it.is_open { "?" } else { "" }}"
  })

  ["{shown.solved} solved, {shown.on_par} on par"] + rows
}

const nothing: List<Text> = ["0 solved, 0 on par"]

test "a win on an open tray is listed and counted only for those who have solved it too" {
  play(() => {
    (ann, cy, ned) = (founder("ann", "Owls"), founder("cy", "Foxes"), founder("ned", "Newts"))
    (owls, tray) = (id_of_team(cy, "Owls"), post_tray("Monday", marked("EHHSS")))
    leaver = recruit("bo", ann)
    play_alone(ann, tray, in_two[..1])
    take_turn(leaver, tray, in_two[1])
    expect told(leaver, owls) == ["1 solved, 0 on par", "Monday: 2, +1, place 1?"]
    leaver.send(Server.teams.leave())
    play_alone(ned, tray, in_two[..1])

    outsiders = [copy cy, ned, leaver, recruit("late", ann), joined("di"), signed_in("admin")]
    for outsider in outsiders { expect told(outsider, owls) == nothing }

    play_alone(cy, tray, in_one)
    for winner in [ann, cy] {
      expect told(winner, owls) == ["1 solved, 0 on par", "Monday: 2, +1, place 2?"]
    }

    close_tray(tray)
    for outsider in outsiders {
      expect told(outsider, owls) == ["1 solved, 0 on par", "Monday: 2, +1, place 2"]
    }
  })
}

test "the list goes by closing time, and not by when a tray was posted or won" {
  play(() => {
    ann = founder("ann", "Owls")
    owls = id_of_team(joined("di"), "Owls")
    early = post_tray("Closed early", marked("HHS"), :month)
    week = post_tray("Week", marked("HLS"), :week)
    hour = post_tray("Hour", marked("HHH"), :hour)
    day = post_tray("Day", marked("EHS"), :day)
    for tray in [day, copy early, week, hour] { play_alone(ann, tray, ["L.R"]) }
    expect titles(ann, owls) == ["Closed early", "Week", "Day", "Hour"]
    wait(2h)
    close_tray(early)
    expect titles(ann, owls) == ["Week", "Day", "Closed early", "Hour"]
  })
}

fn titles(viewer: TestClient, team_id: Str) -> List<Text> {
  viewer.send(Server.results.of_team(team_id)).latest.map(it => it.title)
}

test "a team that has broken up keeps its results only if it began a tray" {
  play(() => {
    (ann, cy, di) = (founder("ann", "Owls"), founder("cy", "Foxes"), joined("di"))
    (owls, foxes) = (id_of_team(di, "Owls"), id_of_team(di, "Foxes"))
    play_alone(ann, post_tray("Monday"), [])
    for member in [ann, cy] { member.send(Server.teams.leave()) }
    expect told(di, owls) == nothing
    expect told(di, foxes) fails e and e.kind is :not_found
    expect told(anonymous(), owls) fails e and e.kind is :signed_out
  })
}

test "wins that an older release saved are counted, and its onlooker sees the open one" {
  play_on_old_trays(() => {
    (cy, di) = (signed_in("cy"), signed_in("di"))
    (owls, foxes) = (id_of_team(cy, "Owls"), id_of_team(di, "Foxes"))
    expect told(di, foxes)
      == ["2 solved, 2 on par", "Closed early: 3, +0, place 1", "Lapsed: 3, +0, place 1"]
    expect told(di, owls) == ["1 solved, 1 on par", "Won: 3, +0, place 1?"]
    expect told(cy, owls) == nothing
  })
}
