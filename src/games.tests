import tasks
import test_tabs { BrowserTab, css }
import server/scenarios { TestClient, kill, move_clock, start, wait }
import ../share/puzzle { Puzzle, pans }
import ./account { joined, signed_in }
import ./lobby
import ./main { play }
import ./old_stores { old_onlooker, play_on_old }
import ./standings
import ./talk
import ./teams { founder, id_of_team, move_to_team, recruit }
import ./trays { close_tray, post_tray }

with scenarios

// These beat the balance on a dozen weights, and name the fourth.
pub const dozen_in_three: [Str] = ["LLLLRRRR....", "LLR.LR..R...", "......LR...."]

// So do these: A B C D against E F G H, E I J K against A F G H, and B against C.
pub const winning_line: [Str] = ["LLLLRRRR....", "R...LRRRLLL.", ".LR........."]

// These take one more than par.
pub const dozen_in_four: [Str] = ["LLLRRR......", "......LLRR..", "......LR....", "........LR.."]

pub const already_solved =
  "Your team has already solved this tray. You can see its game once the tray closes."

pub fn my_game(player: TestClient, tray_id: Str) -> MyGame {
  :seated(game) = player.send(Server.games.mine(tray_id)) else panic("they have no seat")
  game
}

pub fn this_turn(player: TestClient, tray_id: Str) -> Seen<Turn> {
  Seen.of(my_game(player, tray_id).turn)
}

pub fn take_turn(player: TestClient, tray_id: Str, layout: Str) {
  player.send(Server.games.weigh(this_turn(player, tray_id), pans(layout)))
}

pub fn pass_or_skip(player: TestClient, tray_id: Str) {
  player.send(Server.games.end_turn(this_turn(player, tray_id)))
}

// Has a team of one begin a tray and make these weighings.
pub fn play_alone(player: TestClient, tray_id: Str, layouts: [Str]) {
  player.send(Server.games.sit_down(tray_id))
  for layout in layouts { take_turn(player, tray_id, layout) }
}

// Ann and Bo are the Owls, and Ann has begun a tray of a dozen weights.
pub fn owls_at_play() -> (TestClient, TestClient, Text) {
  (ann, tray) = (founder("ann", "Owls"), post_tray("A dozen"))
  bo = recruit("bo", ann)
  ann.send(Server.games.sit_down(tray))
  (ann, bo, tray)
}

pub fn queue(player: TestClient, tray_id: Str) -> List<Text> {
  my_game(player, tray_id).players.map(it => it.name)
}

test "teammates take turns until one weight is left, and then can't weigh again" {
  play(() => {
    (ann, bo, tray) = owls_at_play()
    expect take_turn(bo, tray, dozen_in_three[0]) fails e and e.message == "It isn't your turn."
    take_turn(ann, tray, dozen_in_three[0])
    expect take_turn(ann, tray, dozen_in_three[1]) fails e and e.message == "It isn't your turn."
    take_turn(bo, tray, dozen_in_three[1])
    expect my_game(ann, tray).review.culprit is none
    take_turn(ann, tray, dozen_in_three[2])
    expect my_game(bo, tray).review.culprit == 3
    expect take_turn(bo, tray, "L..R........") fails e and e.message.contains("already found")
  })
}

test "a weighing that's refused doesn't use up the turn" {
  play(() => {
    (ann, bo, tray) = owls_at_play()
    take_turn(ann, tray, "LR..........")
    for layout in ["LR..........", "LLR.........", "............", "..LR"] {
      expect take_turn(bo, tray, layout) fails e and e.kind is :invalid
    }

    expect queue(bo, tray) == ["bo", "ann"]
  })
}

test "a turn can be passed at once, but skipped only after ten minutes" {
  play(() => {
    (ann, bo, tray) = owls_at_play()
    wait(1h)
    pass_or_skip(ann, tray)
    wait(9m)
    expect not my_game(ann, tray).may_skip
    expect pass_or_skip(ann, tray) fails e and e.kind is :forbidden
    wait(1m)
    expect my_game(ann, tray).may_skip and not my_game(bo, tray).may_skip
    pass_or_skip(ann, tray)
    expect queue(bo, tray) == ["ann", "bo"]
  })
}

test "a turn that began on a fast clock can't be skipped until the time catches up" {
  play(() => {
    (ann, _, tray) = owls_at_play()
    move_clock(1h)
    pass_or_skip(ann, tray)
    move_clock(-1h)
    wait(69m)
    expect pass_or_skip(ann, tray) fails e
      and e.message == "Give your teammate ten minutes before you skip their turn."
    wait(2m)
    pass_or_skip(ann, tray)
    expect queue(ann, tray) == ["ann", "bo"]
  })
}

test "a weighing from a screen that's a round behind is refused" {
  play(() => {
    (ann, bo, tray) = owls_at_play()
    stale = this_turn(ann, tray)
    take_turn(ann, tray, "LR..........")
    take_turn(bo, tray, "..LR........")
    expect ann.send(Server.games.weigh(stale, pans("....LR......"))) fails e
      and e.message.contains("That turn is over")
  })
}

test "when a weighing races two skips, just one of them ends the turn" {
  play(() => {
    (ann, bo, tray) = owls_at_play()
    cy = recruit("cy", ann)
    cy.send(Server.games.sit_down(tray))
    wait(10m)
    turn = this_turn(ann, tray)
    simulate(only: [], () => {
      replies = tasks.map_index(3, i => match i {
        0 => ann.post_call(Server.games.weigh(turn, pans("LR..........")))
        1 => bo.post_call(Server.games.end_turn(turn))
        else => cy.post_call(Server.games.end_turn(turn))
      })

      expect replies.count(reply => reply.status() == 200) == 1
      expect queue(ann, tray) == ["bo", "cy", "ann"]
    })
  })
}

test "teammates who begin at the same moment end up in one game" {
  play(() => {
    (ann, tray) = (founder("ann", "Owls"), post_tray("A dozen"))
    players = [recruit("bo", ann), copy ann]
    simulate(only: [], () => {
      _ = tasks.map_index(2, i => players[i].send(Server.games.sit_down(tray)))
      expect queue(ann, tray).sorted() == ["ann", "bo"]
    })
  })
}

test "a weighing counts once, even if the server crashes or its disk fails" {
  play(() => {
    (ann, _, tray) = owls_at_play()
    weighing = Server.games.weigh(this_turn(ann, tray), pans("LR.........."))
    same_call = ann.with_header("idempotency-key", "first-weighing")
    _ = simulate(() => same_call.post_call(weighing))
    same_call.send(weighing)
    kill()
    start([])
    expect my_game(ann, tray).turn.number == 1 and my_game(ann, tray).fitting.size == 20
  })
}

test "someone who changes teams doesn't get a second seat, and is told why" with test_tabs {
  play(() => {
    (_, bo, tray) = owls_at_play()
    cy = founder("cy", "Foxes")
    move_to_team(bo, cy)
    cy.send(Server.games.sit_down(tray))
    bo.send(Server.games.sit_down(tray))
    expect queue(cy, tray) == ["cy"] and bo.send(Server.games.mine(tray)) == :played_for("Owls")
    tab = bo.open_tab("/trays/{tray}")
    expect tab.is_visible("You played this tray for Owls, so you can't play it for another team.")
    expect tab.count(css(".doorway :is(button, a)")) == 0
  })
}

test "leaving a bad game for a new team doesn't give a second try" {
  play(() => {
    (ann, tray) = (founder("ann", "Owls"), post_tray("A dozen"))
    play_alone(ann, tray, ["LR.........."])
    ann.send(Server.teams.leave())
    expect ann.send(Server.teams.start("Owls")) fails e and e.message.contains("has that name")
    ann.send(Server.teams.start("New owls"))
    ann.send(Server.games.sit_down(tray))
    expect ann.send(Server.games.mine(tray)) == :played_for("Owls")
    expect ann.send(Server.lobby.open())[0].team_count == 1
  })
}

test "a teammate who looked on under an older release can still look, but isn't a player" {
  play_on_old(:unsaved_closings, () => {
    (_, di, tray) = old_onlooker()
    di.send(Server.games.sit_down(tray))
    expect queue(di, tray) == ["ann"] and my_game(di, tray).review.culprit == 3
    expect di.send(Server.standings.of_tray(tray))?.size == 1
  })
}

test "a first seat that races the winning weighing is a player's, or is refused" {
  play(() => {
    (ann, tray) = (founder("ann", "Owls"), post_tray("A dozen"))
    play_alone(ann, tray, winning_line[..2])
    (di, turn) = (recruit("di", ann), this_turn(ann, tray))
    simulate(only: [], () => {
      replies = tasks.map_index(2, i => match i {
        0 => ann.post_call(Server.games.weigh(turn, pans(winning_line[2])))
        else => di.post_call(Server.games.sit_down(tray))
      })

      expect my_game(ann, tray).review.culprit == 3
      if replies[1].status() == 200 {
        expect queue(di, tray) == ["di", "ann"]
      } else {
        expect replies[1].contains(already_solved)
        expect di.send(Server.games.mine(tray)) == :begun_without_me("Owls")
      }
    })
  })
}

test "a teammate who comes after the win is refused a seat, sees nothing, and keeps their try"
    with test_tabs {
  play(() => {
    (ann, di, tray) = (founder("ann", "Owls"), joined("di"), post_tray("A dozen"))
    owls = id_of_team(di, "Owls")
    play_alone(ann, tray, [])
    ann.send(Server.talk.say(tray, "Start with thirds"))
    play_alone(ann, tray, winning_line)
    move_to_team(di, ann)

    expect di.send(Server.games.sit_down(tray)) fails e and e.message == already_solved
    tab = di.open_tab("/trays/{tray}")
    tab.click("Take a seat")
    expect tab.has_text(css("body"), already_solved)
    expect di.send(Server.games.mine(tray)) == :begun_without_me("Owls")
    expect di.send(Server.review.of_team(tray, owls)) fails e and e.kind is :forbidden
    expect di.send(Server.standings.of_tray(tray)) is none
    expect di.send(Server.talk.latest(tray)).is_empty()

    di.send(Server.teams.leave())
    di.send(Server.teams.start("Hares"))
    di.send(Server.games.sit_down(tray))
    expect my_game(di, tray).team_name == "Hares"

    close_tray(tray)
    expect di.send(Server.review.of_team(tray, owls)).review.culprit == 3
  })
}

test "nobody plays without a team or a seat, or after the tray has closed" {
  play(() => {
    (ann, _, tray) = owls_at_play()
    (stranger, turn) = (joined("mal"), this_turn(ann, tray))
    expect stranger.send(Server.games.sit_down(tray)) fails e and e.message.contains("a team first")
    weighing = Server.games.weigh(turn, pans("LR.........."))
    expect stranger.send(weighing) fails e and e.kind is :forbidden

    wait(24h)
    for call in [weighing, Server.games.end_turn(turn), Server.games.sit_down(tray)] {
      expect ann.send(call) fails e and e.message == "This tray has closed."
    }
  })
}

// ## Through the page

pub fn load_pans(tab: BrowserTab, left: Str, right: Str) {
  for letter in left.chars { tab.click("{letter} on the left pan") }
  for letter in right.chars { tab.click("{letter} on the right pan") }
}

fn on_pans(tab: BrowserTab) -> Text {
  "{tab.texts(css(".pan.left text")).join("")}|{tab.texts(css(".pan.right text")).join("")}"
}

test "two teammates solve a dozen, and each sees every answer" with test_tabs {
  play(() => {
    (founding, tray) = (founder("ann", "Owls"), post_tray("A dozen"))
    (bo, ann) = (recruit("bo", founding).open_tab("/trays/{tray}"), founding.open_tab("/"))
    ann.click("A dozen")
    ann.click("Begin")
    expect ann.texts(css(".caption")) == ["All 24 explanations fit."]
    load_pans(ann, "ABCD", "EFGH")
    ann.click("Weigh")
    wait(3s)

    expect ann.is_visible("bo's turn")
      and not ann.is_visible("Weigh")
      and bo.is_visible("Your turn")
    expect on_pans(bo) == "ABCD|EFGH" and bo.count(css(".scale.left_sinks")) == 1
    expect bo.texts(css(".caption")) == [
      "Last weighing: A B C D against E F G H, and the left pan sank. 8 of 24 explanations still fit.",
    ]
    expect bo.texts(css(".suspicion")).join(" ")
      == "heavy? heavy? heavy? heavy? light? light? light? light? sound sound sound sound"
    load_pans(bo, "ABE", "CFI")
    expect on_pans(bo) == "ABE|CFI" and bo.count(css(".scale.level")) == 1
    bo.click("Weigh")
    wait(3s)

    expect ann.is_visible("Owls · weighing 3") and on_pans(ann) == "ABE|CFI"
    load_pans(ann, "D", "I")
    load_pans(ann, "G", "J")
    ann.click("Weigh")
    wait(3s)
    for tab in [ann, bo] {
      expect tab.is_visible("It's H, and it's light")
      expect tab.is_visible("Owls found it in 3 weighings, on par.")
    }
  })
}

test "a weighing clears a teammate's loaded pans, and a skip leaves them loaded" with test_tabs {
  play(() => {
    (ann, bo, tray) = owls_at_play()
    tab = bo.open_tab("/trays/{tray}")
    load_pans(tab, "I", "J")
    if each(true, false) {
      take_turn(ann, tray, "LLLLRRRR....")
      wait(3s)
      expect on_pans(tab) == "ABCD|EFGH" and tab.is_visible("8 of 24 explanations still fit.")
      expect tab.is_visible("Your turn") and tab.is_disabled("Clear") and tab.is_disabled("Weigh")
    } else {
      wait(10m + 5s)
      tab.click("Skip ann's turn")
      expect on_pans(tab) == "I|J" and tab.is_visible("Your turn") and not tab.is_disabled("Weigh")
    }
  })
}

test "the page explains a weighing that can't be made" with test_tabs {
  play(() => {
    (ann, tray) = (founder("ann", "Owls"), post_tray("Small", Puzzle { size: 8, pan_limit: 2 }))
    play_alone(ann, tray, ["LR......"])
    tab = ann.open_tab("/trays/{tray}")
    load_pans(tab, "CD", "E")
    expect tab.is_disabled("Weigh") and tab.is_disabled("F on the left pan")
    expect tab.is_visible("Put the same number of weights on each pan.")
    tab.click("C on the left pan")
    expect on_pans(tab) == "D|E" and not tab.is_disabled("Weigh")

    tab.click("Clear")
    load_pans(tab, "A", "B")
    tab.click("Weigh")
    expect tab.has_text(css("body"), "That can't rule anything out, so it wasn't counted.")
  })
}

test "a weighing counts once, whatever the network does" with test_tabs {
  play(() => {
    (ann, tray) = (founder("ann", "Owls"), post_tray("A dozen"))
    play_alone(ann, tray, [])
    tab = ann.open_tab("/trays/{tray}")
    load_pans(tab, "A", "B")
    tab.set_network(each(:lost_request(1), :lost_reply(1), :repeat(5s)))
    tab.click("Weigh")
    wait(45s)
    expect tab.is_visible("Owls · weighing 2") and tab.count(css("[role=alert]", text: "turn")) == 0
  })
}

test "a latecomer takes a seat at the back, and a player passes their turn" with test_tabs {
  play(() => {
    (ann, _, tray) = owls_at_play()
    cy = recruit("cy", ann).open_tab("/trays/{tray}")
    expect cy.is_visible(
      "Owls began this tray before you joined. You can only play it for one team."
    )
    cy.click("Take a seat")
    ann.open_tab("/trays/{tray}").click("Pass to bo")
    wait(3s)
    expect cy.texts(css(".queue li > span:last-child")) == ["bo", "cy", "ann"]
  })
}

test "the button on a tray's page is centred under its text" with test_tabs {
  play(() => {
    (ann, _, tray) = owls_at_play()
    for person in [recruit("cy", ann), founder("di", "Foxes"), joined("ed")] {
      tab = person.open_tab("/trays/{tray}")
      for width in [1200, 360] {
        tab.resize(width, 800)
        text = tab.bounding_box(css(".doorway p"))
        button = tab.bounding_box(css(".doorway .primary"))
        expect (button.x + button.width / 2.0 - text.x - text.width / 2.0).abs() < 1.0
        expect button.y >= text.y + text.height
      }

      tab.close()
    }
  })
}

test "a button to skip a teammate appears once their turn has waited ten minutes" with test_tabs {
  play(() => {
    (_, bo, tray) = owls_at_play()
    wait(590s)
    tab = bo.open_tab("/trays/{tray}")
    expect not tab.is_visible("Skip ann's turn")
    wait(15s)
    tab.click("Skip ann's turn")
    expect tab.is_visible("Your turn")
  })
}

test "the balance goes away when the tray closes" with test_tabs {
  play(() => {
    (ann, tray) = (founder("ann", "Owls"), post_tray("Quick", term: :hour))
    play_alone(ann, tray, ["LR.........."])
    wait(3590s)
    tab = ann.open_tab("/trays/{tray}")
    expect tab.is_visible("Weigh")
    wait(15s)
    expect tab.is_visible("The tray closed before Owls found the odd weight.")
    expect not tab.is_visible("Weigh")
  })
}

test "the pan that sank is drawn lower, and the screen fits a phone" with test_tabs {
  play(() => {
    // A to E may be heavy, and F to J light, so the pan that has four of the first sinks.
    (second, has_left_sunk) = each(("LLLL.RR...RR", true), ("RRRR.LL...LL", false))
    (ann, tray) = (founder("ann", "Owls"), post_tray("A dozen"))
    play_alone(ann, tray, ["LLLLLRRRRR..", second])
    tab = ann.open_tab("/trays/{tray}")
    (left, right) = (tab.bounding_box(css(".pan.left")), tab.bounding_box(css(".pan.right")))
    expect left.x + left.width < right.x
    expect if has_left_sunk { left.y > right.y + 20.0 } else { right.y > left.y + 20.0 }

    tab.resize(360, 740)
    expect not tab.overflows_horizontally(css("html"))
  })
}
