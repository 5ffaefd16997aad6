// Trays whose weights have marks, and those that were saved before there were any.
import test_tabs { css }
import server/scenarios { start, write_file }
import ./account { signed_in }
import ./games { my_game, play_alone, take_turn, winning_line }
import ./main { play, with_new_key }
import ./trays { Wording, close_tray, post_tray }
import ../share/puzzle { Answer, Puzzle, marked }
import ./lobby
import ./league
import ./review
import ./standings
import ./teams { founder }

with scenarios, test_tabs

const cant_tell = "That can't rule anything out, so it wasn't counted. Try other weights."

test "two teams play EHHSS, and par, the standings and the league follow from its marks" {
  play(() => {
    (owl, fox) = (founder("ann", "Owls"), founder("cy", "Foxes"))
    tray = post_tray("Five", marked("EHHSS"))
    expect owl.send(Server.trays.one(tray)).par == 1
    expect play_alone(owl, tray, ["...LR"]) fails e and e.message == cant_tell
    play_alone(owl, tray, [".RRLL", ".LR.."])
    rounds = my_game(owl, tray).review.rounds
    expect rounds.map(it => it.answer) == [Answer.right_sinks, Answer.left_sinks]
    expect rounds[0].choices.map(it => it.kept) == [0, 2, 2]
    tab = owl.open_tab("/trays/{tray}")
    expect tab.is_visible("It's B, and it's heavy")
    expect tab.is_visible("Owls found it in 2 weighings, 1 over par.")

    play_alone(fox, tray, [".LR.."])
    expect my_game(fox, tray).review.rounds.map(it => it.answer) == [Answer.level]
    expect fox.open_tab("/trays/{tray}").is_visible("It's A, whether heavy or light")

    close_tray(tray)
    standings = owl.send(Server.standings.of_tray(tray)) else panic("it has closed")
    expect standings.map(it => "{it.place else 0} {it.team_name}") == ["1 Foxes", "2 Owls"]
    expect owl.send(Server.league.latest()).map(it => "{it.team_name} {it.record.over_par}")
      == ["Foxes 0", "Owls 1"]
    expect owl.send(Server.review.of_par(tray)).rounds.size == 1
  })
}

test "a first weighing whose answer the marks give away is refused" {
  play(() => {
    (ann, tray) = (founder("ann", "Owls"), post_tray("Three", marked("HLS")))
    expect play_alone(ann, tray, ["LR."]) fails e and e.message == cant_tell
    take_turn(ann, tray, "L.R")
    tab = ann.open_tab("/trays/{tray}")
    expect tab.texts(css(".round h3")) == ["A against C, and the pans stayed level"]
    expect tab.is_visible("It's B, and it's light")
    expect tab.is_visible("Owls found it in 1 weighing, on par.")
  })
}

// A store that was saved in a scene, by the last release that had no marks. Ann is the Owls, and Cy
// is the Foxes.
// - "Small pans" has ten weights, two to a pan. It has closed, with wins in four and in five.
// - "A dozen" is open, and the Owls have weighed A B C D against E F G H.
const old_unmarked = embed "old_unmarked/"

test "trays and games from before marks carry on as unmarked ones" {
  scenarios.run(main.main, autostart: false, () => {
    for (name, bytes) in old_unmarked { write_file("data/{name}", bytes) }
    scenarios.wait(1h)
    start([])
    ann = signed_in("ann")
    tab = ann.open_tab("/")
    expect tab.texts(css(".facts")) == [
      "12 weights · par 3 · closes Mar 2, 9:00 AM",
      "10 weights, 2 to a pan · par 4 · closed Mar 1, 9:00 AM",
    ]
    closed = ann.send(Server.lobby.closed(none)).trays[0].tray.id
    standings = ann.send(Server.standings.of_tray(closed)) else panic("it has closed")
    expect standings.map(it => "{it.place else 0} {it.team_name} {it.weighings}")
      == ["1 Foxes 4", "2 Owls 5"]

    tab.click("A dozen")
    expect tab.is_visible("8 of 24 explanations still fit.")
    dozen = ann.send(Server.lobby.open())[0].tray.id
    for layout in winning_line[1..] { take_turn(with_new_key(ann), dozen, layout) }
    tab.reload()
    expect tab.texts(css(".given dt")) == ["Left sinks", "Level", "Level"]
    expect tab.is_visible("It's D, and it's heavy")
    expect tab.is_visible("Owls found it in 3 weighings, on par.")

    posting = Server.trays.post(Wording { title: "Again", note: "" }, Puzzle { size: 12 }, :day)
    expect with_new_key(signed_in("admin")).send(posting) fails e
      and e.message.contains(`"A dozen" is still open`)
  })
}
