// Where the buttons under the balance are, as the turn goes round.
import test_tabs { BoundingBox, BrowserTab, css }
import server/scenarios { wait }
import ./games { load_pans, my_game, owls_at_play, take_turn, this_turn, winning_line }
import ./main { play }
import ./teams

with scenarios, test_tabs

fn clear_and_suggest(tab: BrowserTab) -> List<BoundingBox> {
  [tab.bounding_box("Clear"), tab.bounding_box("Suggest")]
}

fn click_middle_of(tab: BrowserTab, place: BoundingBox) {
  around = tab.bounding_box(css(".controls"))
  (x, y) = (place.x + place.width / 2.0, place.y + place.height / 2.0)
  tab.point_at(css(".controls"), x - around.x, y - around.y)
  tab.pointer_down()
  tab.pointer_up()
}

test "a click that's meant for Suggest still suggests, when the turn has just come round" {
  play(() => {
    (ann, bo, tray) = owls_at_play()
    take_turn(ann, tray, winning_line[0])
    tab = ann.open_tab("/trays/{tray}")
    tab.resize(each(1280, 390), 900)
    load_pans(tab, "A", "B")
    before = clear_and_suggest(tab)
    bo.send(each(Server.games.end_turn(this_turn(bo, tray)), Server.teams.leave()))
    wait(3s)
    expect tab.is_visible("Your turn")

    click_middle_of(tab, before[1])
    expect my_game(ann, tray).review.rounds.size == 1
    expect tab.texts(css(".suggestion p")) == ["A against B?"] and clear_and_suggest(tab) == before

    tab.click("Weigh")
    expect tab.texts(css(".caption"))
      == ["Last weighing: A against B, and the pans stayed level. 6 of 24 explanations still fit."]
  })
}
