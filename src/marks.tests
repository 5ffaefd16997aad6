// Trays whose weights have marks, and those that were saved before there were any.
import test_tabs { css }
import server/scenarios { start, write_file }
import ./account { signed_in }
import ./games { take_turn, winning_line }
import ./main { with_new_key }
import ./trays { Wording }
import ../share/puzzle { Puzzle }
import ./lobby
import ./standings

with scenarios, test_tabs

// A store that was saved in a scene, by the last release that had no marks. Ann is the Owls, and Cy
// is the Foxes.
// - "Small pans" has ten weights, two to a pan. It has closed, with wins in four and in five.
// - "A dozen" is open, and the Owls have weighed A B C D against E F G H.
const old_unmarked = embed "old_unmarked/"

test "trays and games from before marks carry on as unmarked ones" {
  scenarios.run(main.main, autostart: false, () => {
    for (name, bytes) in old_unmarked { write_file("data/{name}", bytes) }
    scenarios.wait(1h)
    start([])
    ann = signed_in("ann")
    tab = ann.open_tab("/")
    expect tab.texts(css(".facts")) == [
      "12 weights · par 3 · closes Mar 2, 9:00 AM",
      "10 weights, 2 to a pan · par 4 · closed Mar 1, 9:00 AM",
    ]
    closed = ann.send(Server.lobby.closed(none)).trays[0].tray.id
    standings = ann.send(Server.standings.of_tray(closed)) else panic("it has closed")
    expect standings.map(it => "{it.place else 0} {it.team_name} {it.weighings}")
      == ["1 Foxes 4", "2 Owls 5"]

    tab.click("A dozen")
    expect tab.is_visible("8 of 24 explanations still fit.")
    dozen = ann.send(Server.lobby.open())[0].tray.id
    for layout in winning_line[1..] { take_turn(with_new_key(ann), dozen, layout) }
    tab.reload()
    expect tab.texts(css(".given dt")) == ["Left sinks", "Level", "Level"]
    expect tab.is_visible("It's D, and it's heavy")
    expect tab.is_visible("Owls found it in 3 weighings, on par.")

    posting = Server.trays.post(Wording { title: "Again", note: "" }, Puzzle { size: 12 }, :day)
    expect with_new_key(signed_in("admin")).send(posting) fails e
      and e.message.contains(`"A dozen" is still open`)
  })
}
