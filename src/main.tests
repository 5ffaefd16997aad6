// Scenes run the real main on a simulated network, disk and clock.
import test_tabs { css, open_tab }
import server/scenarios
import ../share/puzzle { Puzzle, marked }
import ./account { joined, joined_as, sign_in_by_form, signed_in }
import ./games { dozen_in_three, load_pans, play_alone }
import ./talk
import ./teams { ask, id_of_team, move_to_team }
import ./trays { close_tray, post_tray }

// Starts the server and runs a scene. Put any settings that the server needs here, as in "LIMIT=5".
pub fn play(scene: fn()) {
  settings: [Str] = [
    "ADMIN_EMAIL=admin@example.com",
    "ADMIN_PASSWORD=a-password",
    "SMTP={scenarios.mail_relay_address("smtp")}",
    "MAIL_FROM=app@example.com",
    "SITE_URL=https://app.example",
  ]

  scenarios.run(main, settings: settings, scene)
}

test "a visitor is told what the game is, and a player can read the guide"
    with scenarios, test_tabs {
  play(() => {
    expect open_tab("/").texts(css("h1")) == ["The Contrary Balance"]
    tab = joined("ann").open_tab("/")
    tab.click("Guide")
    expect tab.texts(css("h1")) == ["How to play"] and tab.is_visible("Read the marks")
  })
}

test "the first game in README.md goes as it says" with scenarios, test_tabs {
  play(() => {
    tab = open_tab("/")
    sign_in_by_form(tab, "admin", "a-password")
    tab.click("Post a tray")
    tab.type("Title", "Monday")
    tab.click("Post the tray")
    expect tab.has_text(css(".facts"), "12 weights · par 3")
    tab.click("Teams")
    tab.type("Team name", "Owls")
    tab.click("Start the team")
    for label in ["Trays", "Monday", "Begin"] { tab.click(label) }
    for (left, right) in [("ABCD", "EFGH"), ("EIJK", "AFGH"), ("B", "C")] {
      load_pans(tab, left, right)
      tab.click("Weigh")
    }

    expect tab.is_visible("It's D, and it's heavy") and tab.is_visible("Your weighings")
    expect tab.is_visible("Owls found it in 3 weighings, on par.")
    expect tab.texts(css(".given dt")) == ["Left sinks", "Level", "Level"]
    expect tab.texts(css(".given .kept")) == ["keeps 8", "keeps 3", "keeps 1"]

    review = tab.texts(css(".ruled-out"))
    for label in ["Edit", "Close the tray now", "Close it"] { tab.click(label) }
    other = joined("ann").open_tab(tab.address(), browser: "Ann's")
    expect other.is_visible("See a perfect game")
    other.click("Review Owls")
    expect other.texts(css(".ruled-out")) == review
  })
}

test "every screen fits a phone, with the longest names and words that are allowed"
    with scenarios, test_tabs {
  set_time_limit(2m)
  play(() => {
    (name, team, title) = ("W".repeat(100), "W".repeat(40), "W".repeat(60))
    (ann, bo, cy) = (joined_as("ann", name), joined_as("bo", name), joined_as("w".repeat(64), name))
    ann.send(Server.teams.start(team))
    won = post_tray(title)
    play_alone(ann, won, dozen_in_three)
    close_tray(won)
    move_to_team(bo, ann)
    (lost, open) = (post_tray(title, Puzzle { size: 12, pan_limit: 3 }), post_tray(title))
    play_alone(ann, lost, ["LLLRRR......"])
    play_alone(ann, open, dozen_in_three[..1])
    bo.send(Server.talk.say(open, "W".repeat(500)))
    close_tray(lost)
    with_marks = post_tray(title, marked("EEEEHHHHLLLS", 1))
    play_alone(ann, with_marks, ["LR.........."])
    late = joined("di")
    move_to_team(late, ann)
    move_to_team(cy, ann)
    cy.send(Server.games.sit_down(open))
    cy.send(Server.teams.leave())
    ask(cy, team)

    team_page = "/teams/{id_of_team(cy, team)}"
    review = "/trays/{won}{team_page}"
    anns = ["/", "/teams", "/league", "/account", "/trays/{open}", "/trays/{won}", "/trays/{lost}"]
    visits: List<(scenarios.TestClient, List<Text>)> = [
      (ann, anns),
      (bo, ["/trays/{open}", "/trays/{with_marks}"]),
      (cy, ["/", "/teams", team_page, review]),
      (late, ["/trays/{open}", "/trays/{with_marks}"]),
      (signed_in("admin"), ["/people", "/new-tray"]),
    ]

    var too_wide = List<Text>()
    for (person, paths) in visits {
      tab = person.open_tab("/")
      for path in paths {
        tab.visit(path)
        for width in [320, 360] {
          tab.resize(width, 740)

          // A table that's too wide scrolls in a box of its own, and the page still fits.
          if tab.overflows_horizontally(css("html, div:has(table), td")) {
            too_wide.push("{path} at {width}")
          }
        }
      }

      tab.close()
    }

    expect too_wide == []
  })
}
