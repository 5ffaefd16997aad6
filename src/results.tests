import calls
import test_tabs { BrowserTab, css, open_tab }
import server/scenarios { TestClient, anonymous, move_clock, wait }
import ../share/puzzle { marked }
import ./account { joined, signed_in }
import ./games { dozen_in_four, load_pans, play_alone, take_turn }
import ./main { play }
import ./old_stores { play_on_old }
import ./teams { founder, id_of_team, recruit }
import ./trays { Wording, close_tray, post_tray }

with scenarios

// These win EHHSS, whose par is 1.
const in_one: [Str] = [".LR.."]
const in_two: [Str] = [".RRLL", ".LR.."]

// The totals, and then a line for each row.
fn told(viewer: TestClient, team_id: Str) -> List<Text> {
  shown = viewer.send(Server.results.of_team(team_id))
  rows = shown.latest.map(it => {
    "{it.title}: {it.weighings}, +{it.over_par}, place {it.place}{if it.is_open { "?" } else { "" }}"
  })

  ["{shown.solved} solved, {shown.on_par} on par"] + rows
}

const nothing: List<Text> = ["0 solved, 0 on par"]

test "a win on an open tray is listed and counted only for those who have solved it too" {
  play(() => {
    (ann, cy, ned) = (founder("ann", "Owls"), founder("cy", "Foxes"), founder("ned", "Newts"))
    (owls, tray) = (id_of_team(cy, "Owls"), post_tray("Monday", marked("EHHSS")))
    leaver = recruit("bo", ann)
    play_alone(ann, tray, in_two[..1])
    take_turn(leaver, tray, in_two[1])
    expect told(leaver, owls) == ["1 solved, 0 on par", "Monday: 2, +1, place 1?"]
    leaver.send(Server.teams.leave())
    play_alone(ned, tray, in_two[..1])

    outsiders = [copy cy, ned, leaver, recruit("late", ann), joined("di"), signed_in("admin")]
    for outsider in outsiders { expect told(outsider, owls) == nothing }

    play_alone(cy, tray, in_one)
    for winner in [ann, cy] {
      expect told(winner, owls) == ["1 solved, 0 on par", "Monday: 2, +1, place 2?"]
    }

    close_tray(tray)
    for outsider in outsiders {
      expect told(outsider, owls) == ["1 solved, 0 on par", "Monday: 2, +1, place 2"]
    }
  })
}

test "the list goes by closing time, and not by when a tray was posted or won" {
  play(() => {
    ann = founder("ann", "Owls")
    owls = id_of_team(joined("di"), "Owls")
    early = post_tray("Closed early", marked("HHS"), :month)
    week = post_tray("Week", marked("HLS"), :week)
    hour = post_tray("Hour", marked("HHH"), :hour)
    day = post_tray("Day", marked("EHS"), :day)
    for tray in [day, copy early, week, hour] { play_alone(ann, tray, ["L.R"]) }
    expect titles(ann, owls) == ["Closed early", "Week", "Day", "Hour"]
    wait(2h)
    close_tray(early)
    expect titles(ann, owls) == ["Week", "Day", "Closed early", "Hour"]
  })
}

fn titles(viewer: TestClient, team_id: Str) -> List<Text> {
  viewer.send(Server.results.of_team(team_id)).latest.map(it => it.title)
}

test "a team that has broken up keeps its results only if it began a tray" {
  play(() => {
    (ann, cy, di) = (founder("ann", "Owls"), founder("cy", "Foxes"), joined("di"))
    (owls, foxes) = (id_of_team(di, "Owls"), id_of_team(di, "Foxes"))
    play_alone(ann, post_tray("Monday"), [])
    for member in [ann, cy] { member.send(Server.teams.leave()) }
    expect told(di, owls) == nothing
    expect told(di, foxes) fails e and e.kind is :not_found
    expect told(anonymous(), owls) fails e and e.kind is :signed_out
  })
}

test "wins that an older release saved are counted, and its onlooker sees the open one" {
  play_on_old(:unsaved_closings, () => {
    (cy, di) = (signed_in("cy"), signed_in("di"))
    (owls, foxes) = (id_of_team(cy, "Owls"), id_of_team(di, "Foxes"))
    expect told(di, foxes)
      == ["2 solved, 2 on par", "Closed early: 3, +0, place 1", "Lapsed: 3, +0, place 1"]
    expect told(di, owls) == ["1 solved, 1 on par", "Won: 3, +0, place 1?"]
    expect told(cy, owls) == nothing
  })
}

// ## The page

// The team's name and totals, and then a line for each row.
fn on_page(tab: BrowserTab) -> List<Text> {
  cells = tab.texts(css("tbody :is(a, .score, .against-par, td:last-child)"))
  tab.texts(css("main hgroup > *, main .empty")) + cells.chunks(4).map(row => row.join(", "))
}

fn follow(viewer: TestClient, path: Str, team_name: Str) -> BrowserTab {
  tab = viewer.open_tab(path)
  tab.click(team_name)
  tab
}

test "the league leads to each team's results, whose rows lead to their trays" with test_tabs {
  play(() => {
    tray = post_tray("Monday", marked("EHHSS"))
    play_alone(founder("ann", "Owls"), tray, in_two)
    play_alone(founder("cy", "Foxes"), tray, in_one)
    play_alone(founder("hal", "Hares"), tray, in_one)
    play_alone(founder("ned", "Newts"), tray, in_two[..1])
    close_tray(tray)

    di = joined("di")
    tab = follow(di, "/league", "Owls")
    expect on_page(tab) == ["Owls", "Solved 1 tray, 0 on par", "Monday, 2 weighings, 1 over par, 3"]
    for name in ["Foxes", "Hares"] {
      expect on_page(follow(di, "/league", name))
        == [name, "Solved 1 tray, 1 on par", "Monday, 1 weighing, on par, 1"]
    }

    newts = follow(di, "/league", "Newts")
    expect on_page(newts) == ["Newts", "No results yet."] and newts.count(css("table")) == 0

    wording = di.send(Server.trays.one(tray)).wording
    change = calls.Edit.of(wording, Wording { title: "Opening night", note: "" })
    _ = signed_in("admin").send(Server.trays.reword(tray, change))
    wait(3s)
    tab.click("Opening night")
    expect tab.address() == "/trays/{tray}" and tab.texts(css("h1")) == ["Opening night"]
  })
}

// The Owls win twelve weeks' trays, but for the tenth. Returns Ann, who is their only member.
fn twelve_weeks() -> TestClient {
  ann = founder("ann", "Owls")
  for week in 1..=12 {
    tray = post_tray("Week {week}", marked("HLS"))
    if week != 10 { play_alone(ann, tray, ["L.R"]) }
    close_tray(tray)
  }

  ann
}

fn won_weeks(weeks: [Int]) -> List<Text> { weeks.map(it => "Week {it}, 1 weighing, on par, 1") }

test "the totals go back past the league's ten trays, and the last five wins are listed"
    with test_tabs {
  play(() => {
    tab = twelve_weeks().open_tab("/league")
    expect tab.texts(css("tbody td")) == ["1", "Owls", "9 of 9", "0"]
    tab.click("Owls")
    expect on_page(tab) == ["Owls", "Solved 11 trays, 11 on par"] + won_weeks([12, 11, 9, 8, 7])
  })
}

test "a team's page keeps up with a win and a closing, and stays when everyone has left"
    with test_tabs {
  play(() => {
    (ann, cy) = (twelve_weeks(), founder("cy", "Foxes"))
    tray = post_tray("Week 13", marked("HLS"), :day)
    (tab, rival) = (follow(ann, "/teams", "Owls"), follow(cy, "/teams", "Owls"))
    playing = ann.open_tab("/trays/{tray}")
    playing.click("Begin")
    load_pans(playing, "A", "C")
    playing.click("Weigh")
    wait(3s)
    expect on_page(tab)
      == ["Owls", "Solved 12 trays, 12 on par", "Week 13, 1 weighing, on par, 1 so far"]
        + won_weeks([12, 11, 9, 8])
    expect on_page(rival) == ["Owls", "Solved 11 trays, 11 on par"] + won_weeks([12, 11, 9, 8, 7])

    move_clock(24h)  // A day's `wait` with any screens open passes a scene's limit on requests.
    wait(8s)
    closed = ["Owls", "Solved 12 trays, 12 on par"] + won_weeks([13, 12, 11, 9, 8])
    expect on_page(tab) == closed and on_page(rival) == closed
    ann.send(Server.teams.leave())
    expect on_page(follow(ann, "/league", "Owls")) == closed
  })
}

test "a new team has no results, a made-up one has no page, and a visitor has to sign in"
    with test_tabs {
  play(() => {
    tab = follow(founder("ann", "Owls"), "/teams", "Owls")
    expect on_page(tab) == ["Owls", "No results yet."]
    visitor = open_tab(tab.address(), browser: "a visitor's")
    expect visitor.is_visible("Password") and not visitor.is_visible("Owls")
    tab.visit("/teams/made-up")
    expect tab.texts(css("h1")) == ["There's no such team."]
  })
}

test "a row fits a phone with the longest title, and its table doesn't scroll" with test_tabs {
  play(() => {
    (name, title) = ("W".repeat(40), "W".repeat(60))
    (ann, tray) = (founder("ann", name), post_tray(title))
    play_alone(ann, tray, dozen_in_four)
    tab = follow(ann, "/teams", name)
    tab.resize(320, 740)
    expect on_page(tab)[2] == "{title}, 4 weighings, 1 over par, 1 so far"
    expect not tab.overflows_horizontally(css("html"))
    for box in tab.bounding_boxes(css("h1, td")) { expect box.x + box.width <= 320.0 }
  })
}
