// Nobody gets to be in charge of a shut book that they're in.
import test_tabs { css }
import server/scenarios
import ./main { play }
import ./people
import ./sailing { Sailing, full_voyage }

with scenarios

const still_aboard =
  "They're aboard Biscay Crossing, so their role can't be raised until its book is open."

fn role_of(voyage: Sailing, name: Str) -> Role {
  everyone = voyage.officer.send(Server.people.list())
  (everyone.first_where(it => it.id == voyage.id_of(name)) else panic("not listed")).role
}

test "a trainee isn't made an officer or an admin while their book is shut" with test_tabs {
  role: Role = each(:officer, :admin)
  play(() => {
    voyage = full_voyage()
    tab = voyage.officer.open_tab("/people")
    tab.click("Options for ed@example.com")
    tab.click("Make {role.name}")
    tab.click("Change it")
    expect role_of(voyage, "Ed") is :trainee
    expect tab.has_text(css("body"), still_aboard)
  })
}

test "nor is one who hasn't signed in, by inviting them again" {
  (role, address) = (each(Role.officer, :admin), each("flo@example.com", "FLO@example.com"))
  play(() => {
    voyage = full_voyage()
    voyage.add("Fore Watch", "Flo, flo@example.com")
    expect voyage.officer.send(Server.people.invite("Flo", address, role)) fails e
      and e.message == still_aboard
    expect role_of(voyage, "Flo") is :trainee
  })
}

test "someone who is promoted ashore can't be put back until they're a trainee again" {
  play(() => {
    voyage = full_voyage()
    voyage.move("Ed", none)
    voyage.set_role("Ed", each(:officer, :admin))
    expect voyage.move("Ed", "Main Watch") fails e
      and e.message == "ed@example.com is an officer, and can't be a trainee too."
    voyage.set_role("Ed", :trainee)
    voyage.move("Ed", "Main Watch")
  })
}
