import test_tabs { BrowserTab, css, in_row, open_tab, role }
import server/scenarios { TestClient, anonymous, checkpoint, stored_rows }
import ./account { join_by_form, joined_as, mailed_code, signed_in }
import ./games { play_alone, take_turn }
import ./main { play }
import ./people
import ./reset
import ./roles { Role }
import ./teams { founder, my_team, recruit }
import ./trays { post_tray }

// Returns someone whom the admin has invited, and their account's id.
pub fn invited(name: Str, role: Role = :player) -> (TestClient, Text) {
  (joined_as(name, name, role), id_of(name))
}

pub fn id_of(name: Str) -> Text {
  everyone = signed_in("admin").send(Server.people.list())
  copy (everyone.first_where(it => it.email == "{name}@example.com") else panic("not listed")).id
}

// Has the admin disable their account.
pub fn disable(name: Str) {
  signed_in("admin").send(Server.people.set_disabled(id_of(name), true))
}

pub fn enable(name: Str) {
  signed_in("admin").send(Server.people.set_disabled(id_of(name), false))
}

test "an admin invites someone as an editor, demotes them, and disables them"
    with scenarios, test_tabs {
  play(() => {
    (office, since) = (signed_in("admin").open_tab("/account"), checkpoint())
    office.click("People")
    office.type("Their name", "ann")
    office.type("Their email", "ann@example.com")
    office.type("Their role", "editor")
    office.click("Invite")
    anonymous().send(Server.reset.set_password(mailed_code("ann", since), "a-password"))

    ann = signed_in("ann")
    expect ann.send(Server.people.list()).size == 2
    office.click("Make ann@example.com player")
    expect ann.send(Server.people.list()) fails e and e.kind is :forbidden
    office.click("Disable ann@example.com")
    office.click("Disable")
    expect ann.send(Server.people.list()) fails e and e.kind is :signed_out
  })
}

// Returns the code in Gus's link.
fn invite_gus(admin: TestClient, given: Role) -> Text {
  since = checkpoint()
  admin.send(Server.people.invite("Gus", "gus@example.com", given))
  mailed_code("gus", since)
}

fn choose_password(code: Str) -> BrowserTab {
  tab = open_tab("/reset#{code}")
  tab.type("Password", "a-password")
  tab.click("Set password")
  tab
}

test "deleting an invitation ends its link, and frees its address" with scenarios, test_tabs {
  play(() => {
    admin = signed_in("admin")
    code = invite_gus(admin, :player)
    office = admin.open_tab("/people")
    expect office.texts(in_row("Gus", css("small"))) == ["gus@example.com", "player, invited"]
    office.click("Delete gus@example.com")
    expect office.texts(css(".name")) == ["Admin"]

    gus = choose_password(code)
    expect gus.is_visible("This link has been used or has expired.")
    gus.visit("/")
    join_by_form(gus, "gus")
    expect gus.is_visible("Sign out")
  })
}

test "an invitation still works once the admin who sent it is disabled" with scenarios, test_tabs {
  play(() => {
    code = invite_gus(invited("ann", :admin).0, :editor)
    disable("ann")
    expect choose_password(code).is_visible("Your password has been set.")
    gus = signed_in("gus")
    expect gus.send(Server.account.is_editor()) and not gus.send(Server.account.is_admin())
  })
}

test "an editor can't give a role, or change their equals or an admin" with scenarios {
  play(() => {
    ((ann, _), _) = (invited("ann", :editor), invited("bo", :editor))
    inviting = Server.people.invite("cy", "cy@example.com", :editor)
    expect ann.send(inviting) fails e and e.kind is :forbidden
    for person in ann.send(Server.people.list()) {
      expect ann.send(Server.people.set_disabled(person.id, true)) fails e and e.kind is :forbidden
    }
  })
}

test "an admin can disable another, even the first, but not themselves" with scenarios {
  play(() => {
    ((ann, ann_id), first) = (invited("ann", :admin), signed_in("admin"))
    ann.send(Server.people.set_disabled(id_of("admin"), true))
    expect first.send(Server.people.list()) fails e and e.kind is :signed_out
    expect ann.send(Server.people.set_disabled(ann_id, true)) fails e and e.kind is :forbidden
  })
}

test "Disable asks first, and says who it is and what can't be undone" with scenarios, test_tabs {
  play(() => {
    (cy, tray) = (joined_as("cy", "Cy"), post_tray("A dozen"))
    cy.send(Server.teams.start("Foxes"))
    play_alone(cy, tray, [])
    office = invited("ed", :editor).0.open_tab("/people")
    office.click("Disable cy@example.com")
    expect my_team(cy).name == "Foxes"
    for words in [
      "Cy",
      "cy@example.com",
      "go off their team",
      "Enabling them won't put them back",
      "a team with nobody left ends for good",
    ] {
      expect office.has_text(css("dialog"), words)
    }

    if each(true, false) { office.click("Cancel") } else { office.press("escape") }
    expect my_team(cy).name == "Foxes"
    take_turn(cy, tray, "LR..........")

    office.click("Disable cy@example.com")
    office.click("Disable")
    expect cy.send(Server.teams.mine()) fails e and e.kind is :signed_out
    office.click("Enable cy@example.com")
    expect signed_in("cy").send(Server.teams.mine()) is none
  })
}

// This finds each button by itself, so it covers any that's added later.
test "no single click takes anyone off a team" with scenarios, test_tabs {
  play(() => {
    admin = signed_in("admin")
    admin.send(Server.teams.start("Owls"))
    (_, _) = (recruit("bo", admin), founder("cy", "Foxes"))
    memberships = stored_rows("memberships")
    path = each("/people", "/teams")
    tab = admin.open_tab(path)
    for part in tab.screen().split('[') {
      (label, some(_)) = part.cut(']') else continue
      if tab.count(role(:button, label)) == 0 or label == "Sign out" { continue }
      tab.click(role(:button, label))
      expect stored_rows("memberships") == memberships
      tab.visit(path)
    }
  })
}
