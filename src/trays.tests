import test_tabs { css, open_tab }
import server/scenarios { anonymous, wait }
import ./account { join_by_form, joined, signed_in }
import ./main { play }
import ./people { invited }
import ./teams { founder }
import ./games { play_alone, take_turn }
import ./lobby

with scenarios

// Has the admin post a tray, and returns its id.
pub fn post_tray(title: Str, puzzle: Puzzle = Puzzle { size: 12 }, term: Term = :day) -> Text {
  signed_in("admin").send(Server.trays.post(Wording { title, note: "" }, puzzle, term))
}

pub fn close_tray(id: Str) {
  admin = signed_in("admin")
  admin.send(Server.trays.close(Seen.of(admin.send(Server.trays.one(id)))))
}

test "a new server has no trays, and a visitor can't ask for them" with test_tabs {
  play(() => {
    tab = open_tab("/")
    join_by_form(tab, "ann")
    expect tab.is_visible("No tray is open just now.")
    expect anonymous().send(Server.lobby.open()) fails e and e.kind is :signed_out
  })
}

test "an editor sees a puzzle's par as they set it up, and posts it" with test_tabs {
  play(() => {
    tab = invited("ed", :editor).0.open_tab("/")
    tab.click("Post a tray")
    expect tab.texts(css("h2")) == ["12 weights · par 3"]
    tab.type("Weights", "10")
    tab.type("Most weights on a pan", "2")
    expect tab.texts(css("h2")) == ["10 weights, 2 to a pan · par 4"]

    tab.type("Title", " ")
    tab.click("Post the tray")
    expect tab.is_visible("Enter a title of up to 60 characters.")
    tab.type("Title", "Small pans")
    tab.type("A note for the teams", "Good luck")
    tab.type("Open for", "days")
    tab.click("Post the tray")
    expect tab.texts(css("h1")) == ["Small pans"] and tab.is_visible("Good luck")
    expect tab.texts(css(".facts")) == ["10 weights, 2 to a pan · par 4 · closes Mar 4, 9:00 AM"]
    expect tab.count(css(".tray-picture .weight")) == 10
  })
}

test "a player can't post a tray" with test_tabs {
  play(() => {
    ann = joined("ann")
    expect not ann.open_tab("/").is_visible("Post a tray")
    expect ann.open_tab("/new-tray").is_visible("Only an editor can post a tray.")
    posting = Server.trays.post(Wording { title: "Mine", note: "" }, Puzzle { size: 3 }, :day)
    expect ann.send(posting) fails e and e.kind is :forbidden
  })
}

test "the server refuses a tray of two weights, or of thirteen" {
  play(() => {
    for (size, status) in [(2, 400), (3, 200), (13, 400)] {
      puzzle = "\{\"size\": {size}, \"pan_limit\": 6}"
      body = `{"wording": {"title": "Odd", "note": ""}, "term": "day", "puzzle": ` + puzzle + "}"
      admin = signed_in("admin").with_header("idempotency-key", "size-{size}")
      expect admin.post("/_calls/trays/post", body).status() == status
    }
  })
}

test "open trays are listed by how soon they close, until they do" {
  play(() => {
    ann = joined("ann")
    _ = (post_tray("Slow", term: :week), post_tray("Quick", term: :hour))
    expect ann.send(Server.lobby.open()).map(it => "{it.tray.wording.title}") == ["Quick", "Slow"]
    wait(1h + 5s)
    expect ann.send(Server.lobby.open()).map(it => "{it.tray.wording.title}") == ["Slow"]
  })
}

test "an editor rewords a tray, and closes it early" with test_tabs {
  play(() => {
    (ann, tray) = (founder("ann", "Owls"), post_tray("A dozn"))
    play_alone(ann, tray, [])
    tab = signed_in("admin").open_tab("/trays/{tray}")
    tab.click("Edit")
    tab.click("Change the wording")
    tab.type("Title", "A dozen")
    tab.click("Save")
    expect tab.texts(css("h1")) == ["A dozen"]

    tab.click("Edit")
    tab.click("Close the tray now")
    tab.click("Close it")
    expect tab.is_visible("Final standings")
    expect take_turn(ann, tray, "LR..........") fails e and e.message == "This tray has closed."
  })
}

test "an editor removes a tray, but not once a team has begun it" with test_tabs {
  play(() => {
    (tray, is_begun) = (post_tray("A dozen"), each(false, true))
    tab = signed_in("admin").open_tab("/trays/{tray}")
    tab.click("Edit")
    tab.click("Remove the tray")
    if is_begun { play_alone(founder("ann", "Owls"), tray, []) }
    tab.click("Remove it")
    expect tab.has_text(css("body"), "so it can't be removed") == is_begun
    expect tab.is_visible("No tray is open just now.") == not is_begun
  })
}

test "one editor's rewording doesn't overwrite another's" {
  play(() => {
    (admin, id) = (signed_in("admin"), post_tray("First"))
    seen = admin.send(Server.trays.one(id)).wording
    _ = admin.send(Server.trays.reword(id, Edit.of(seen, Wording { title: "Second", note: "" })))
    late = Server.trays.reword(id, Edit.of(seen, Wording { title: "Third", note: "" }))
    expect invited("ed", :editor).0.send(late) fails e and e.code == "changed_elsewhere"
  })
}

test "a player can't reword, close or remove a tray" with test_tabs {
  play(() => {
    (ann, id) = (joined("ann"), post_tray("A dozen"))
    tray = ann.send(Server.trays.one(id))
    expect not ann.open_tab("/trays/{id}").is_visible("Edit")
    rewording = Server.trays.reword(id, Edit.of(tray.wording, tray.wording))
    expect ann.send(rewording) fails e and e.kind is :forbidden
    for call in [Server.trays.close(Seen.of(tray)), Server.trays.remove(Seen.of(tray))] {
      expect ann.send(call) fails e and e.kind is :forbidden
    }
  })
}
