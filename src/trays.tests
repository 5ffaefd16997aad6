import test_tabs { open_tab }
import server/scenarios { anonymous }
import ./account { join_by_form }
import ./main { play }

with scenarios

test "a new server has no trays, and a visitor can't ask for them" with test_tabs {
  play(() => {
    tab = open_tab("/")
    join_by_form(tab, "ann")
    expect tab.is_visible("No tray is open just now.")
    expect anonymous().send(Server.trays.open()) fails e and e.kind is :signed_out
  })
}
