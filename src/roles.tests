// Nobody gets to be in charge of a shut book that they're in.
import calls { Edit }
import tasks
import test_tabs { css }
import server/scenarios { start }
import ./crew
import ./main { play }
import ./people
import ./sailing { Sailing, empty_voyage, voyage_with_every_note }

with scenarios

const still_aboard =
  "They're aboard Biscay Crossing, so their role can't be raised until its book is open."

fn role_of(voyage: Sailing, name: Str) -> Role {
  everyone = voyage.officer.send(Server.people.list())
  (everyone.first_where(it => it.id == voyage.id_of(name)) else panic("not listed")).role
}

test "a trainee isn't made an officer or an admin while their book is shut" with test_tabs {
  role: Role = each(:officer, :admin)
  play(() => {
    voyage = voyage_with_every_note()
    tab = voyage.officer.open_tab("/people")
    tab.click("Options for ed@example.com")
    tab.click("Make {role.name}")
    tab.click("Change it")
    expect role_of(voyage, "Ed") is :trainee
    expect tab.has_text(css("body"), still_aboard)
  })
}

test "nor is one who hasn't signed in, by inviting them again" {
  (role, address) = (each(Role.officer, :admin), each("flo@example.com", "FLO@example.com"))
  play(() => {
    voyage = voyage_with_every_note()
    voyage.add("Fore Watch", "Flo, flo@example.com")
    expect voyage.officer.send(Server.people.invite("Flo", address, role)) fails e
      and e.message == still_aboard
    expect role_of(voyage, "Flo") is :trainee
  })
}

test "someone who is promoted ashore can't be put back until they're a trainee again"
    with test_tabs {
  play(() => {
    voyage = voyage_with_every_note()
    voyage.move("Ed", none)
    voyage.set_role("Ed", each(:officer, :admin))
    refusal = "ed@example.com is an officer, and can't be a trainee too."
    expect voyage.move("Ed", "Main Watch") fails e and e.message == refusal
    tab = voyage.crew_screen()
    for step in ["Options for Ed", "Put back in Main Watch"] { tab.click(step) }
    expect tab.has_text(css("body"), refusal)

    voyage.set_role("Ed", :trainee)
    voyage.move("Ed", "Main Watch")
  })
}

test "the refusal names the voyage whose book is shut, and an open book is no obstacle" {
  play(() => {
    voyage = voyage_with_every_note()
    voyage.open_book()
    next = voyage.sail_again("Next voyage", ["Ed"])
    expect voyage.set_role("Ed", :officer) fails e
      and e.message.starts_with("They're aboard Next voyage,")
    next.move("Ed", none)
    voyage.set_role("Ed", :officer)
    expect role_of(voyage, "Ed") is :officer
  })
}

test "someone who was already promoted keeps their role and watch, and can only be lowered" {
  play(() => {
    voyage = voyage_with_every_note()
    voyage.promote_as_of_old("Ed", :admin)
    voyage.move("Ed", "Fore Watch")
    expect role_of(voyage, "Ed") is :admin
    expect voyage.trainee("Ed").send(Server.crew.list(voyage.id)) fails e and e.kind is :forbidden

    for role in [Role.admin, :officer] { voyage.set_role("Ed", role) }
    expect voyage.set_role("Ed", :admin) fails e and e.message == still_aboard
    voyage.set_role("Ed", :trainee)
    expect voyage.member("Ed").berth.watch_id == voyage.watch_id("Fore Watch")
  })
}

test "naming a trainee as the server's admin doesn't promote them" {
  play(() => {
    voyage = voyage_with_every_note()
    start(["ADMIN_EMAIL=ed@example.com"])
    expect role_of(voyage, "Ed") is :trainee
  })
}

test "if someone is promoted just as they're put back, only one of those happens" {
  play(() => {
    voyage = voyage_with_every_note()
    ed = voyage.member("Ed")
    voyage.move("Ed", none)
    putting_back = Edit.of(voyage.member("Ed").berth, ed.berth)
    simulate(only: [], () => {
      replies = tasks.map_index(2, i => match i {
        0 => voyage.officer.post_call(Server.people.set_role(ed.id, :admin))
        else => voyage.officer.post_call(Server.crew.update(voyage.id, ed.id, putting_back))
      })

      expect replies.count(reply => reply.status() == 200) == 1
    })
  })
}
