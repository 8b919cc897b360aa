import test_tabs { css }
import server/scenarios { TestClient, anonymous, checkpoint }
import ./account { mailed_code, signed_in }
import ./main { play }
import ./people
import ./reset
import ./roles { Role }
import ./sailing { empty_voyage }
import ./pages

// Returns someone whom the admin has invited, and their account's id.
pub fn invited(name: Str, role: Role = :trainee) -> (TestClient, Text) {
  (admin, since) = (signed_in("admin"), checkpoint())
  admin.send(Server.people.invite(name, "{name}@example.com", role))
  anonymous().send(Server.reset.set_password(mailed_code(name, since), "a-password"))
  (signed_in(name), id_of(admin, name))
}

pub fn id_of(officer: TestClient, name: Str) -> Text {
  everyone = officer.send(Server.people.list())
  copy (everyone.first_where(it => it.email == "{name}@example.com") else panic("not listed")).id
}

test "an admin invites an officer, demotes them, and disables them" with scenarios, test_tabs {
  play(() => {
    (office, since) = (signed_in("admin").open_tab("/"), checkpoint())
    for step in ["People", "Invite an officer"] { office.click(step) }
    office.type("Their name", "ann")
    office.type("Their email", "ann@example.com")
    office.type("Their role", "officer")
    office.click("Invite")
    anonymous().send(Server.reset.set_password(mailed_code("ann", since), "a-password"))

    ann = signed_in("ann")
    expect ann.send(Server.people.list()).size == 2
    for step in ["Options for ann@example.com", "Make trainee", "Change it"] { office.click(step) }
    expect ann.send(Server.people.list()) fails e and e.kind is :forbidden
    for step in ["Options for ann@example.com", "Disable"] { office.click(step) }
    expect office.texts(css("tbody td:nth-child(4)")) == ["Active", "Disabled"]
    expect ann.send(Server.people.list()) fails e and e.kind is :signed_out
  })
}

test "an officer can't give a role, or change their equals or an admin" with scenarios {
  play(() => {
    ((ann, _), _) = (invited("ann", :officer), invited("bo", :officer))
    inviting = Server.people.invite("cy", "cy@example.com", :officer)
    expect ann.send(inviting) fails e and e.kind is :forbidden
    for person in ann.send(Server.people.list()) {
      expect ann.send(Server.people.set_disabled(person.id, true)) fails e and e.kind is :forbidden
    }
  })
}

test "an officer can't change another's role by inviting them again, or withdraw them"
    with scenarios {
  play(() => {
    ((ann, _), admin) = (invited("ann", :officer), signed_in("admin"))
    role: Role = each(:officer, :admin)
    admin.send(Server.people.invite("bo", "bo@example.com", role))
    expect ann.send(Server.people.invite("bo", "bo@example.com", :trainee)) fails e
      and e.kind is :forbidden
    expect ann.send(Server.people.withdraw(id_of(admin, "bo"))) fails e and e.kind is :forbidden
    expect admin.send(Server.people.list()).any(it => it.name == "bo" and it.role == role)
  })
}

test "inviting an officer at an address that has no password renames and promotes its account"
    with scenarios {
  play(() => {
    voyage = empty_voyage()
    voyage.add("Fore Watch", "Cy cy@example.com")
    voyage.move("Cy", none)
    voyage.officer.send(Server.people.invite("Pat", "cy@example.com", :officer))
    listed = voyage.officer.send(Server.people.list()).filter(it => it.email == "cy@example.com")
    expect listed.map(it => (copy it.id, copy it.name, it.role))
      == [(voyage.id_of("Cy"), "Pat", :officer)]
  })
}

test "an admin can disable another, even the first, but not themselves" with scenarios {
  play(() => {
    ((ann, ann_id), first) = (invited("ann", :admin), signed_in("admin"))
    ann.send(Server.people.set_disabled(id_of(ann, "admin"), true))
    expect first.send(Server.people.list()) fails e and e.kind is :signed_out
    expect ann.send(Server.people.set_disabled(ann_id, true)) fails e and e.kind is :forbidden
  })
}

test "an invitation isn't withdrawn from someone who is aboard a voyage" with scenarios {
  play(() => {
    voyage = empty_voyage()
    voyage.add("Fore Watch", "Ann ann@example.com")
    withdrawal = Server.people.withdraw(voyage.id_of("Ann"))
    expect voyage.officer.send(withdrawal) fails e and e.message.starts_with("They're aboard")
    voyage.move("Ann", none)
    voyage.officer.send(withdrawal)
    expect voyage.move("Ann", "Fore Watch") fails e and e.message.contains("has been withdrawn")
  })
}

test "the notes about someone who is off a voyage count again, whatever is done to their invitation"
    with scenarios {
  play(() => {
    var voyage = empty_voyage()
    voyage.board("Fore Watch", ["Ann"])
    voyage.add("Fore Watch", "Jo jo@example.com")
    voyage.fill("Jo", ["Ann"])
    voyage.move("Jo", none)
    expect voyage.officer.send(Server.people.withdraw(voyage.id_of("Jo"))) fails e
      and e.message.starts_with("The notes about them would be lost")

    voyage.add("Fore Watch", "Jo jo@example.com")
    printed = voyage.officer.send(Server.pages.all(voyage.id))
    expect printed.flat_map(page => page.notes.map(note => copy note.text)) == ["Ann thanks Jo."]
  })
}

test "a promoted trainee can't withdraw a shipmate's invitation, or tell if they have notes"
    with scenarios {
  play(() => {
    var voyage = empty_voyage()
    voyage.board("Fore Watch", ["Ann", "Bo"])
    voyage.add("Fore Watch", "Jo jo@example.com")
    if each(false, true) { voyage.write("Bo", "Jo") }
    voyage.move("Jo", none)
    voyage.promote_as_of_old("Ann")
    expect voyage.trainee("Ann").send(Server.people.withdraw(voyage.id_of("Jo"))) fails e
      and e.message == "You sailed as a trainee on this voyage, so you can't be its officer."
  })
}

test "disabling an account ends the link in its invitation" with scenarios {
  play(() => {
    (voyage, since) = (empty_voyage(), checkpoint())
    voyage.add("Fore Watch", "Jo jo@example.com")
    code = mailed_code("jo", since)
    voyage.set_disabled("Jo", true)
    expect anonymous().send(Server.reset.set_password(code, "a-password")) fails e
      and e.code == "bad-link"
  })
}
