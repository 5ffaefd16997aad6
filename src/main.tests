// Scenes run the real main on a simulated network, disk and clock.
import test_tabs { css, open_tab }
import server/scenarios
import ./account { joined }

// Starts the server and runs a scene. Put any settings that the server needs here, as in "LIMIT=5".
pub fn play(scene: fn()) {
  settings: [Str] = [
    "ADMIN_EMAIL=admin@example.com",
    "ADMIN_PASSWORD=a-password",
    "SMTP={scenarios.mail_relay_address("smtp")}",
    "MAIL_FROM=app@example.com",
    "SITE_URL=https://app.example",
  ]

  scenarios.run(main, settings: settings, scene)
}

test "a visitor is told what the game is, and a player can read the guide"
    with scenarios, test_tabs {
  play(() => {
    expect open_tab("/").texts(css("h1")) == ["The Contrary Balance"]
    tab = joined("ann").open_tab("/")
    tab.click("Guide")
    expect tab.texts(css("h1")) == ["How to play"]
  })
}
