import test_tabs { BrowserTab, css }
import server/scenarios
import ../share/puzzle { every_marking, marked }
import ./account { joined, signed_in }
import ./main { play }
import ./rows { Tray, Wording }
import ./twins
import ./trays { close_tray, enter_marks, post_tray, remove_tray }
import ./lobby

with scenarios

fn are_twins(one: Puzzle, other: Puzzle) -> Bool {
  rules.are_twins(one, par_of(one), closed_tray(other))
}

fn closed_tray(puzzle: Puzzle) -> Tray {
  wording = Wording { title: "Used", note: "" }
  Tray { wording, puzzle, par: par_of(puzzle), closes_at: Moment.epoch(), is_closed: true }
}

// How far apart two puzzles' counts of marks are, whichever way round heavy and light are read.
fn distance(one: Puzzle, other: Puzzle) -> Int {
  gaps = [(Suspicion.heavy, Suspicion.light), (:light, :heavy)].map(((first, second)) => {
    (one.count_marked(:heavy) - other.count_marked(first)).abs()
      + (one.count_marked(:light) - other.count_marked(second)).abs()
  })

  (one.count_marked(:either) - other.count_marked(:either)).abs() + min(gaps[0], gaps[1])
}

test "an editor finds and posts 333 fresh puzzles, and then one more for each that's removed" {
  set_time_limit(5m)
  play(() => {
    (admin, dozen) = (signed_in("admin"), Puzzle { size: 12 })
    var posted = List<trays.ShownTray>()
    while admin.send(Server.fresh.find(dozen)) is some(offer) {
      expect admin.send(Server.twins.of_puzzle(offer)) is none
      expect posted.all(it => not are_twins(it.puzzle, offer))
      id = post_tray("Weekly", offer, :week)
      posted.push(admin.send(Server.trays.one(id)))
      if posted.size % 3 != 0 { close_tray(id) }
    }

    expect posted.size == 333
    expect (posted.count(it => it.par == 3), posted.count(it => it.par == 4)) == (221, 112)
    expect every week in 1..260 { distance(posted[week - 1].puzzle, posted[week].puzzle) > 3 }

    for removed in posted[100..103] {
      remove_tray(removed.id)
      offer = admin.send(Server.fresh.find(dozen)) else panic("one kind is free again")
      expect are_twins(offer, removed.puzzle)
      expect admin.send(Server.fresh.find(offer)) == offer  // There's no other to give.
      _ = post_tray("Weekly", offer, :week)
    }

    expect admin.send(Server.fresh.find(none)) is none
  })
}

test "pressing again and again gives a different kind each time, and no near copy of the last" {
  set_time_limit(2m)
  play(() => {
    admin = signed_in("admin")
    var shown: List<Puzzle> = [each(Puzzle { size: 12 }, marked("HLS"))]
    for _ in 0..100 {
      last = copy shown[shown.size - 1]
      offer = admin.send(Server.fresh.find(last)) else panic("none has been used")
      expect distance(last, offer) > 3 and shown.all(it => not are_twins(it, offer))
      shown.push(offer)
    }

    first = shown[1..11]
    expect Set.of(first.map(par_of)).size == 2
    expect Set.of(first.map(it => it.pan_limit)).size >= 3
    expect Set.of(first.map(it => it.count_marked(:either))).size >= 4
  })
}

test "every puzzle of par 3 or 4 has just one twin among the offers" {
  size = each(3..=12)
  offered = offers.map(closed_tray)
  for letters in every_marking(size) {
    for pan_limit in 1..=6 {
      puzzle = marked(letters, pan_limit)
      its_par = par_of(puzzle)
      expect offered.count(it => rules.are_twins(puzzle, its_par, it))
        == if its_par is 3 | 4 { 1 } else { 0 }
    }
  }
}

// The puzzle that the form's fields hold.
fn entered(tab: BrowserTab) -> Puzzle {
  size = tab.value("Weights").to_int() else panic("it's a number")
  pan_limit = tab.value("Most weights on a pan").to_int() else panic("it's a number")
  marks = List.filled_by(size, weight => {
    name = tab.value("Mark for {"ABCDEFGHIJKL"[weight..weight + 1]}")
    Suspicion.from_name(name) else panic("it's a mark")
  })

  Puzzle { size, pan_limit, marks: Marks.of(marks) }
}

test "the button fills in the weights, marks and pans, and nothing else" with test_tabs {
  play(() => {
    admin = signed_in("admin")
    tab = admin.open_tab("/new-tray")
    typed = [("Title", "Week 1"), ("A note for the teams", "Good luck"), ("Open for", "days")]
    for (field, text) in typed { tab.type(field, text) }
    enter_marks(tab, "ESS")
    var expected: Puzzle? = none
    for _ in 0..5 {
      expected = admin.send(Server.fresh.find(expected))
      tab.click("Find a fresh puzzle")
      expect entered(tab) == expected
      expect tab.texts(css("h2"))[0].ends_with("par {par_of(entered(tab))}")
    }

    for (field, text) in typed { expect tab.value(field) == text }
    expect admin.send(Server.lobby.open()).is_empty()
    tab.click("Post the tray")
    expect admin.send(Server.lobby.open())[0].tray.puzzle == expected
  })
}

test "when none is left, the button says so and leaves the form alone" with test_tabs {
  set_time_limit(2m)
  play(() => {
    ids = offers.map(it => post_tray("Used", it, :week))
    tab = signed_in("admin").open_tab("/new-tray")
    enter_marks(tab, "EHHSS")
    tab.click("Find a fresh puzzle")
    expect tab.has_text(css("form"), "No fresh puzzle is left.") and entered(tab) == marked("EHHSS")

    remove_tray(ids[7])
    tab.click("Find a fresh puzzle")
    expect not tab.has_text(css("form"), "No fresh puzzle is left.") and entered(tab) == offers[7]
  })
}

test "a player can't ask for a fresh puzzle" {
  play(() => {
    expect joined("ann").send(Server.fresh.find(none)) fails e and e.kind is :forbidden
  })
}
