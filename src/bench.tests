// Where the buttons under the balance are, as the turn goes round.
import test_tabs { BoundingBox, BrowserTab, css }
import server/scenarios { wait }
import ./account { joined_as }
import ./games {
  load_pans, my_game, owls_at_play, pass_or_skip, play_alone, take_turn, this_turn, winning_line,
}
import ./main { play }
import ./people { disable, id_of }
import ./teams { founder, move_to_team }
import ./trays { post_tray }

with scenarios, test_tabs

fn clear_and_suggest(tab: BrowserTab) -> List<BoundingBox> {
  [tab.bounding_box("Clear"), tab.bounding_box("Suggest")]
}

fn click_middle_of(tab: BrowserTab, place: BoundingBox) {
  around = tab.bounding_box(css(".controls"))
  (x, y) = (place.x + place.width / 2.0, place.y + place.height / 2.0)
  tab.point_at(css(".controls"), x - around.x, y - around.y)
  tab.pointer_down()
  tab.pointer_up()
}

test "a click that's meant for Suggest still suggests, when the turn has just come round" {
  play(() => {
    (ann, bo, tray) = owls_at_play()
    take_turn(ann, tray, winning_line[0])
    tab = ann.open_tab("/trays/{tray}")
    tab.resize(each(1280, 390), 900)
    load_pans(tab, "A", "B")
    before = clear_and_suggest(tab)
    bo.send(each(Server.games.end_turn(this_turn(bo, tray)), Server.teams.leave()))
    wait(3s)
    expect tab.is_visible("Your turn")

    click_middle_of(tab, before[1])
    expect my_game(ann, tray).review.rounds.size == 1
    expect tab.texts(css(".suggestion p")) == ["A against B?"] and clear_and_suggest(tab) == before

    tab.click("Weigh")
    expect tab.texts(css(".caption"))
      == ["Last weighing: A against B, and the pans stayed level. 6 of 24 explanations still fit."]
  })
}

test "the word that a suggestion was sent puts no button over the place that's kept for Weigh" {
  play(() => {
    (_, bo, tray) = owls_at_play()
    tab = bo.open_tab("/trays/{tray}")
    load_pans(tab, "A", "B")
    button_count = tab.count(css("button:not(.talk *)"))
    tab.click("Suggest")
    expect tab.is_visible("Your suggestion is in the team talk.")
    expect tab.count(css("button:not(.talk *)")) == button_count
    load_pans(tab, "C", "D")
    expect not tab.is_visible("Your suggestion is in the team talk.")
  })
}

type Ending = weighs | passes | is_skipped | leaves | is_removed | is_disabled

// Makes the change, while the player has the buttons as high in each window as they can scroll
// them.
fn expect_buttons_stay(tabs: [BrowserTab], change_turn: fn()) {
  for tab in tabs {
    tab.scroll_by(css(".controls"), 0.0, tab.bounding_box("Clear").y - 100.0)
  }

  before = tabs.map(clear_and_suggest)
  others = tabs.map(tab => tab.bounding_boxes(css("button:not(.controls .primary)")))
  change_turn()
  wait(3s)
  for i, tab in tabs {
    expect clear_and_suggest(tab) == before[i]
    if not tab.is_visible("Weigh") { continue }
    weigh = tab.bounding_box("Weigh")
    expect not others[i].any(other => other.overlaps(weigh))
  }
}

// Bo's long name, and the longest caption, make the text around the buttons grow and shrink.
test "however a turn ends, Clear and Suggest stay put, and Weigh takes no button's place" {
  set_time_limit(5m)
  play(() => {
    (ann, bo) = (founder("ann", "Owls"), joined_as("bo", "Wilhelmina ".repeat(9)))
    tray = post_tray("A dozen")
    move_to_team(bo, ann)
    play_alone(ann, tray, [])
    tabs = [1280, 390, 320].map(width => {
      tab = ann.open_tab("/trays/{tray}", browser: "{width} wide")
      tab.resize(width, 800)
      tab
    })

    if each(false, true) {
      for tab in tabs { load_pans(tab, "A", "B") }
    }

    expect_buttons_stay(tabs, () => pass_or_skip(ann, tray))
    ending = Ending.all[each(0..Ending.all.size)]
    if ending == :is_skipped { wait(11m) }
    expect_buttons_stay(tabs, () => match ending {
      :weighs => take_turn(bo, tray, "LLLLLLRRRRRR")
      :passes => pass_or_skip(bo, tray)
      :is_skipped => pass_or_skip(ann, tray)
      :leaves => bo.send(Server.teams.leave())
      :is_removed => ann.send(Server.teams.remove(id_of("bo")))
      :is_disabled => disable("bo")
    })

    expect tabs.all(tab => tab.is_visible("Weigh"))
  })
}
