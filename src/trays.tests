import test_tabs { BrowserTab, css, open_tab }
import server/scenarios { anonymous, wait }
import ../share/puzzle { Suspicion, marked }
import ./account { join_by_form, joined, signed_in }
import ./main { play }
import ./people { invited }
import ./teams { founder }
import ./games { play_alone, take_turn }
import ./lobby { open_titles }

with scenarios

// Has the admin post a tray, and returns its id.
pub fn post_tray(title: Str, puzzle: Puzzle = Puzzle { size: 12 }, term: Term = :day) -> Text {
  signed_in("admin").send(Server.trays.post(Wording { title, note: "" }, puzzle, term))
}

pub fn close_tray(id: Str) {
  admin = signed_in("admin")
  admin.send(Server.trays.close(Seen.of(admin.send(Server.trays.one(id)))))
}

pub fn remove_tray(id: Str) {
  admin = signed_in("admin")
  admin.send(Server.trays.remove(Seen.of(admin.send(Server.trays.one(id)))))
}

test "a new server has no trays, and a visitor can't ask for them" with test_tabs {
  play(() => {
    tab = open_tab("/")
    join_by_form(tab, "ann")
    expect tab.is_visible("No tray is open just now.")
    expect anonymous().send(Server.lobby.open()) fails e and e.kind is :signed_out
  })
}

test "an editor sees a puzzle's par as they set it up, and posts it" with test_tabs {
  play(() => {
    tab = invited("ed", :editor).0.open_tab("/")
    tab.click("Post a tray")
    expect tab.texts(css("h2")) == ["12 weights · par 3"]
    tab.type("Weights", "10")
    tab.type("Most weights on a pan", "2")
    expect tab.texts(css("h2")) == ["10 weights, 2 to a pan · par 4"]

    tab.type("Title", " ")
    tab.click("Post the tray")
    expect tab.is_visible("Enter a title of up to 60 characters.")
    tab.type("Title", "Small pans")
    tab.type("A note for the teams", "Good luck")
    tab.type("Open for", "days")
    tab.click("Post the tray")
    expect tab.texts(css("h1")) == ["Small pans"] and tab.is_visible("Good luck")
    expect tab.texts(css(".facts")) == ["10 weights, 2 to a pan · par 4 · closes Mar 4, 9:00 AM"]
    expect tab.count(css(".tray-picture .weight")) == 10
  })
}

test "a tray's note has up to 300 characters" with test_tabs {
  play(() => {
    tab = signed_in("admin").open_tab("/new-tray")
    tab.type("Title", "Monday")
    tab.type("A note for the teams", "é".repeat(301))
    tab.click("Post the tray")
    expect tab.is_visible("Keep the note to 300 characters.")
    tab.type("A note for the teams", "é".repeat(300))
    tab.click("Post the tray")
    expect tab.texts(css("h1, .note")) == ["Monday", "é".repeat(300)]
  })
}

// Sets the form's weights and marks from letters such as "EHLS".
pub fn enter_marks(tab: BrowserTab, letters: Str) {
  tab.type("Weights", "{letters.size}")
  for weight, letter in letters.bytes {
    mark = Suspicion.all["EHLS".find(letter) else panic("that's no mark")]
    tab.type("Mark for {"ABCDEFGHIJKL"[weight..weight + 1]}", mark.name)
  }
}

test "par follows the marks, which stay as the number of weights changes, and are posted"
    with test_tabs {
  play(() => {
    tab = signed_in("admin").open_tab("/new-tray")
    enter_marks(tab, "HLEEESE")
    expect tab.texts(css("h2")) == ["7 weights (1 heavy if odd, 1 light if odd, 1 sound) · par 2"]
    tab.type("Mark for F", "either")
    expect tab.texts(css("h2")) == ["7 weights (1 heavy if odd, 1 light if odd) · par 3"]
    tab.type("Mark for F", "sound")
    tab.type("Weights", "3")
    expect tab.texts(css(".mark")) == ["heavy if odd", "light if odd", "unmarked"]
    tab.type("Weights", "7")
    expect tab.value("Mark for F") == "sound"

    tab.type("Weights", "4")
    tab.type("Title", "Four")
    tab.click("Post the tray")
    expect tab.texts(css("h1")) == ["Four"]
    expect signed_in("admin").send(Server.lobby.open())[0].tray.puzzle == marked("HLEE")
  })
}

test "on a phone the summary and par are above the Post button, and they only ever show once"
    with test_tabs {
  play(() => {
    tab = signed_in("admin").open_tab("/new-tray")
    tab.resize(390, 800)
    enter_marks(tab, "EEEEHHHHLLLS")
    tab.type("Most weights on a pan", "3")
    summary = "12 weights (4 heavy if odd, 3 light if odd, 1 sound), 3 to a pan · par 3"
    expect tab.texts(css(".summary, h2")) == [summary]
    box = tab.bounding_box(css(".summary"))
    expect box.y + box.height <= tab.bounding_box("Post the tray").y

    tab.resize(1200, 800)
    expect tab.texts(css(".summary, h2")) == [summary] and not tab.is_visible(css(".summary"))
  })
}

test "the form refuses fewer than two suspects, and keeps what was entered" with test_tabs {
  play(() => {
    (tab, letters) = (signed_in("admin").open_tab("/new-tray"), each("ESS", "HSS", "SSS"))
    tab.type("Title", "Too easy")
    enter_marks(tab, letters)
    expect tab.texts(css("h2")) == ["At least two weights must be under suspicion."]
    expect not tab.has_text(css("form"), "At least two weights must be under suspicion.")
    tab.click("Post the tray")
    expect tab.has_text(css("form"), "At least two weights must be under suspicion.")
    expect tab.value("Title") == "Too easy" and tab.value("Weights") == "3"
    expect tab.value("Mark for B") == "sound" and tab.value("Mark for C") == "sound"
    expect signed_in("admin").send(Server.lobby.open()).is_empty()

    enter_marks(tab, "HLS")
    tab.click("Post the tray")
    expect tab.texts(css("h1")) == ["Too easy"]
  })
}

test "a player can't post a tray" with test_tabs {
  play(() => {
    ann = joined("ann")
    expect not ann.open_tab("/").is_visible("Post a tray")
    expect ann.open_tab("/new-tray").is_visible("Only an editor can post a tray.")
    posting = Server.trays.post(Wording { title: "Mine", note: "" }, Puzzle { size: 3 }, :day)
    expect ann.send(posting) fails e and e.kind is :forbidden
  })
}

// Posts a puzzle that's written in JSON, as no page would send it.
fn post_json(puzzle: Str) -> scenarios.Reply {
  body = `{"wording": {"title": "Odd", "note": ""}, "term": "day", "puzzle": ` + puzzle + "}"
  admin = signed_in("admin").with_header("idempotency-key", "at-{scenarios.checkpoint().at}")
  admin.post("/_calls/trays/post", body)
}

test "the server refuses a tray of two weights, or of thirteen" {
  play(() => {
    for (size, status) in [(2, 400), (3, 200), (13, 400)] {
      expect post_json("\{\"size\": {size}, \"pan_limit\": 6}").status() == status
    }
  })
}

test "the server refuses a tray with fewer than two suspects" {
  play(() => {
    reply = post_json(
      `{"size": 3, "marks": ["` + each("either", "heavy", "sound") + `", "sound", "sound"]}`
    )
    expect reply.status() == 400 and reply.contains("At least two weights must be under suspicion.")
    expect post_json(`{"size": 3, "marks": ["heavy", "light", "sound"]}`).status() == 200
  })
}

test "the server refuses marks that don't match the weights" {
  play(() => {
    marks = each(
      `[]`,
      `["heavy", "light"]`,
      `["heavy", "light", "sound", "sound"]`,
      `["heavy", "light", "odd"]`,
      `["heavy", "light", null]`,
      `"HLS"`,
    )
    expect post_json(`{"size": 3, "marks": ` + marks + "}").status() == 400
    expect signed_in("admin").send(Server.lobby.open()).is_empty()
  })
}

test "open trays are listed by how soon they close, until they do" {
  play(() => {
    ann = joined("ann")
    _ = (post_tray("Slow", term: :week), post_tray("Quick", Puzzle { size: 4 }, :hour))
    expect open_titles(ann) == ["Quick", "Slow"]
    wait(1h + 5s)
    expect open_titles(ann) == ["Slow"]
  })
}

test "an editor rewords a tray, and closes it early" with test_tabs {
  play(() => {
    (ann, tray) = (founder("ann", "Owls"), post_tray("A dozn"))
    play_alone(ann, tray, [])
    tab = signed_in("admin").open_tab("/trays/{tray}")
    tab.click("Edit")
    tab.click("Change the wording")
    tab.type("Title", "A dozen")
    tab.click("Save")
    expect tab.texts(css("h1")) == ["A dozen"]

    tab.click("Edit")
    tab.click("Close the tray now")
    tab.click("Close it")
    expect tab.is_visible("Final standings")
    expect take_turn(ann, tray, "LR..........") fails e and e.message == "This tray has closed."
  })
}

test "an editor removes a tray, but not once a team has begun it" with test_tabs {
  play(() => {
    (tray, is_begun) = (post_tray("A dozen"), each(false, true))
    tab = signed_in("admin").open_tab("/trays/{tray}")
    tab.click("Edit")
    tab.click("Remove the tray")
    if is_begun { play_alone(founder("ann", "Owls"), tray, []) }
    tab.click("Remove it")
    expect tab.has_text(css("body"), "so it can't be removed") == is_begun
    expect tab.is_visible("No tray is open just now.") == not is_begun
  })
}

test "one editor's rewording doesn't overwrite another's" {
  play(() => {
    (admin, id) = (signed_in("admin"), post_tray("First"))
    seen = admin.send(Server.trays.one(id)).wording
    _ = admin.send(Server.trays.reword(id, Edit.of(seen, Wording { title: "Second", note: "" })))
    late = Server.trays.reword(id, Edit.of(seen, Wording { title: "Third", note: "" }))
    expect invited("ed", :editor).0.send(late) fails e and e.code == "changed_elsewhere"
  })
}

test "a player can't reword, close or remove a tray" with test_tabs {
  play(() => {
    (ann, id) = (joined("ann"), post_tray("A dozen"))
    tray = ann.send(Server.trays.one(id))
    expect not ann.open_tab("/trays/{id}").is_visible("Edit")
    rewording = Server.trays.reword(id, Edit.of(tray.wording, tray.wording))
    expect ann.send(rewording) fails e and e.kind is :forbidden
    for call in [Server.trays.close(Seen.of(tray)), Server.trays.remove(Seen.of(tray))] {
      expect ann.send(call) fails e and e.kind is :forbidden
    }
  })
}
