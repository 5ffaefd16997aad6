// Trays whose weights have marks, and those that were saved before there were any.
import test_tabs { BrowserTab, css }
import server/scenarios
import ./account { joined, signed_in }
import ./games { load_pans, my_game, play_alone, take_turn, winning_line }
import ./main { play }
import ./old_stores { play_on_old }
import ./trays { close_tray, post_tray }
import ../share/puzzle { Answer, Puzzle, marked }
import ./lobby
import ./league
import ./review
import ./standings
import ./teams { founder }

with scenarios, test_tabs

const cant_tell = "That can't rule anything out, so it wasn't counted. Try other weights."

test "a team plays EEEEHHHHLLLS, and is shown just what the marks allow" {
  play(() => {
    (ann, tray) = (founder("ann", "Owls"), post_tray("Monday", marked("EEEEHHHHLLLS", 3)))
    tab = ann.open_tab("/trays/{tray}")
    expect tab.texts(css(".facts")) == [
      "12 weights (4 heavy if odd, 3 light if odd, 1 sound), 3 to a pan · par 3 · closes Mar 2, 9:00 AM",
    ]
    tab.click("Begin")
    expect tab.texts(css(".caption")) == ["All 15 explanations fit."]
    expect tab.texts(css(".suspicion")).join(" ")
      == "either? either? either? either? heavy? heavy? heavy? heavy? light? light? light? sound"

    load_pans(tab, "AEI", "BFJ")
    tab.click("Weigh")
    expect tab.texts(css(".kept")) == ["keeps 4", "keeps 7", "keeps 4"]
    expect tab.is_visible("7 of 15 explanations still fit.")
    for (left, right) in [("AB", "CD"), ("G", "H")] {
      load_pans(tab, left, right)
      tab.click("Weigh")
    }

    expect tab.texts(css(".given dt")) == ["Level", "Level", "Level"]
    expect tab.texts(css(".ruled-out")) == [
      "Ruled out 8: E F heavy; I J light; A B either way. That leaves 7.",
      "Ruled out 4: C D either way. That leaves 3.",
      "Ruled out 2: G H heavy. That leaves 1.",
    ]
    expect tab.is_visible("It's K, and it's light")
    expect tab.is_visible("Owls found it in 3 weighings, on par.")

    // The chart has a letter for what was ruled out earlier, and none for what never could be.
    expect tab.texts(css(".round:nth-child(2) .fits")) == ["G", "H", "K"]
    earlier = "span:not(.fits, .cut, .barred)"
    expect tab.texts(css(".round:nth-child(2) .if-heavy {earlier}")) == ["A", "B", "E", "F"]
    expect tab.texts(css(".round:nth-child(2) .if-light {earlier}")) == ["A", "B", "I", "J"]
    expect tab.count(css(".round:nth-child(2) .barred")) == 9
    expect tab.has_text(css(".legend"), "excluded by its mark")
  })
}

test "anyone who opens a tray can read each weight's mark, at every stage" {
  play(() => {
    (ann, tray) = (founder("ann", "Owls"), post_tray("Five", marked("LESHL")))
    for person in [copy ann, joined("bo")] {
      expect person.open_tab("/trays/{tray}").texts(css(".mark"))
        == ["light if odd", "unmarked", "sound", "heavy if odd", "light if odd"]
    }

    in_words: List<Text> = ["Marks: B unmarked; D heavy if odd; A E light if odd; C sound."]
    for layout in ["L...R", ".LR.."] {
      play_alone(ann, tray, [layout])
      expect ann.open_tab("/trays/{tray}").texts(css(".marks")) == in_words
    }

    close_tray(tray)
    for path in ["/trays/{tray}", "/trays/{tray}/par"] {
      expect signed_in("bo").open_tab(path).texts(css(".marks")) == in_words
    }
  })
}

// The letters of the weights that are drawn grey in one part of the page.
fn grey_in(tab: BrowserTab, part: Str) -> Text {
  tab.texts(css("{part} .weight-shape.is-sound text")).join("")
}

test "a sound weight is grey on the first screen's card, and on a pan that's being loaded" {
  play(() => {
    _ = post_tray("Monday", marked("EEEEHHHHLLLS", 3))
    tab = founder("ann", "Owls").open_tab("/")
    expect grey_in(tab, ".tray-cards") == "L" and tab.count(css(".weight-shape")) == 12
    tab.click("Monday")
    expect grey_in(tab, ".doorway") == "L"
    tab.click("Begin")
    load_pans(tab, "L", "A")
    expect grey_in(tab, ".pan") == "L" and tab.texts(css(".pan text")) == ["L", "A"]

    // The pans stay level, which clears A. It's then grey on the tray, and so on a pan too.
    tab.click("Weigh")
    load_pans(tab, "B", "A")
    expect grey_in(tab, ".pan") == "A" and tab.texts(css(".pan text")) == ["B", "A"]
    tab.visit("/")
    expect grey_in(tab, ".tray-cards") == "L"
  })
}

test "the summary leaves out a count of nought, and an unmarked tray says nothing of marks" {
  play(() => {
    (letters, summary) = each(
      ("EHHSS", "5 weights (2 heavy if odd, 2 sound) · par 1"),
      ("LLL", "3 weights (3 light if odd) · par 1"),
      ("EEEE", "4 weights · par 2"),
    )
    (ann, tray) = (founder("ann", "Owls"), post_tray("Small", marked(letters)))
    play_alone(ann, tray, ["LR".pad_end(letters.size, '.')])
    tab = ann.open_tab("/trays/{tray}")
    expect tab.texts(css(".facts")) == ["{summary} · closes Mar 2, 9:00 AM"]
    expect tab.screen().lower_ascii().contains("mark") == (letters != "EEEE")
  })
}

test "two teams play EHHSS, and par, the standings and the league follow from its marks" {
  play(() => {
    (owl, fox) = (founder("ann", "Owls"), founder("cy", "Foxes"))
    tray = post_tray("Five", marked("EHHSS"))
    expect owl.send(Server.trays.one(tray)).par == 1
    expect play_alone(owl, tray, ["...LR"]) fails e and e.message == cant_tell
    play_alone(owl, tray, [".RRLL", ".LR.."])
    rounds = my_game(owl, tray).review.rounds
    expect rounds.map(it => it.answer) == [Answer.right_sinks, Answer.left_sinks]
    expect rounds[0].choices.map(it => it.kept) == [0, 2, 2]
    tab = owl.open_tab("/trays/{tray}")
    expect tab.is_visible("It's B, and it's heavy")
    expect tab.is_visible("Owls found it in 2 weighings, 1 over par.")

    play_alone(fox, tray, [".LR.."])
    expect my_game(fox, tray).review.rounds.map(it => it.answer) == [Answer.level]
    expect fox.open_tab("/trays/{tray}").is_visible("It's A, whether heavy or light")

    close_tray(tray)
    standings = owl.send(Server.standings.of_tray(tray)) else panic("it has closed")
    expect standings.map(it => "{it.place else 0} {it.team_name}") == ["1 Foxes", "2 Owls"]
    expect owl.send(Server.league.latest()).map(it => "{it.team_name} {it.record.over_par}")
      == ["Foxes 0", "Owls 1"]
    expect owl.send(Server.review.of_par(tray)).rounds.size == 1
  })
}

test "a first weighing whose answer the marks give away is refused" {
  play(() => {
    (ann, tray) = (founder("ann", "Owls"), post_tray("Three", marked("HLS")))
    expect play_alone(ann, tray, ["LR."]) fails e and e.message == cant_tell
    take_turn(ann, tray, "L.R")
    tab = ann.open_tab("/trays/{tray}")
    expect tab.texts(css(".round h3")) == ["A against C, and the pans stayed level"]
    expect tab.is_visible("It's B, and it's light")
    expect tab.is_visible("Owls found it in 1 weighing, on par.")
  })
}

test "trays and games from before marks carry on as unmarked ones" {
  play_on_old(:unmarked_trays, () => {
    ann = signed_in("ann")
    tab = ann.open_tab("/")
    expect tab.texts(css(".facts")) == [
      "12 weights · par 3 · closes Mar 2, 9:00 AM",
      "10 weights, 2 to a pan · par 4 · closed Mar 1, 9:00 AM",
    ]
    closed = ann.send(Server.lobby.closed(none)).trays[0].tray.id
    standings = ann.send(Server.standings.of_tray(closed)) else panic("it has closed")
    expect standings.map(it => "{it.place else 0} {it.team_name} {it.weighings}")
      == ["1 Foxes 4", "2 Owls 5"]

    tab.click("A dozen")
    expect tab.is_visible("8 of 24 explanations still fit.")
    dozen = ann.send(Server.lobby.open())[0].tray.id
    for layout in winning_line[1..] { take_turn(ann, dozen, layout) }
    tab.reload()
    expect tab.texts(css(".given dt")) == ["Left sinks", "Level", "Level"]
    expect tab.is_visible("It's D, and it's heavy")
    expect tab.is_visible("Owls found it in 3 weighings, on par.")

    expect post_tray("Again") fails e and e.message.contains(`"A dozen" is still open`)
  })
}
