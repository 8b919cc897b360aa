import test_tabs { css }
import server/scenarios { kill, move_clock, start }
import ./crew { Crew }
import ./main { play, play_at_sea }
import ./pass_records
import ./passes { Batch }
import ./people { Person, invited }
import ./sailing { Sailing, board_with, empty_voyage, open_voyage_at_sea, voyage_at_sea }
import ./voyages

with scenarios, test_tabs

test "a trainee and their officers see who made each pass, when, and whether it ended a password" {
  play(() => {
    (voyage, (mate, mate_id)) = (voyage_at_sea(), invited("mate", :officer))
    _ = board_with(voyage.pass_for("Cy").code)
    move_clock(2h)
    as_mate = voyage.run_by(mate)
    expect as_mate.pass_for("Cy") fails e and e.code == "has_password"
    cy = board_with(as_mate.pass_for("Cy", may_end_password: true).code)
    voyage.move("Cy", none)
    expected: List<Text> = [
      "Made by Admin Mar 1, 2027, 9:00 AM",
      "Made by mate Mar 1, 2027, 11:00 AM Ended a password",
    ]

    office = voyage.crew_screen()
    for step in ["Options for Cy", "See their passes"] { office.click(step) }
    expect office.texts(css(".pass-record li")) == expected
    for step in ["Close", "Options for Di", "See their passes"] { office.click(step) }
    expect office.is_visible("No pass has been made.")
    office.close()

    voyage.officer.send(Server.people.set_disabled(mate_id, true))
    voyage.officer.send(Server.voyages.delete(voyage.id))
    kill()
    start([])
    tab = cy.open_tab("/")
    for step in ["Your account", "Your boarding passes"] { tab.click(step) }
    expect tab.texts(css(".pass-record li")) == expected
  })
}

test "passes for everyone add nothing to the record of someone who gets none" {
  play_at_sea(() => {
    voyage = voyage_at_sea()
    ann = board_with(voyage.pass_for("Ann").code)
    for replaces in [false, true] { _ = voyage.passes_for_all(replaces_working: replaces) }
    expect ann.send(Server.pass_records.mine()).size == 1
  })
}

test "a shipmate never sees the record, even as an officer of another voyage" {
  play_at_sea(() => {
    first = open_voyage_at_sea()
    first.set_role("Di", each(:officer, :admin))
    second = first.sail_again("Second voyage", ["Cy"])
    for voyage_id in [copy first.id, copy second.id] {
      asking = Server.pass_records.of_trainee(voyage_id, first.id_of("Cy"))
      for name in ["Ann", "Di"] {
        expect first.trainee(name).send(asking) fails e and e.kind is :forbidden
      }
    }
  })
}

// All that Di's screens show of the voyage and its people, and what making passes tells her.
fn seen_by_di(voyage: Sailing) -> (List<Text>, Crew, List<Person>, Batch) {
  screens = [voyage.crew_screen(), voyage.officer.open_tab("/people")].map(tab => {
    if tab.is_visible("Options for Cy") { tab.click("Options for Cy") }
    shown = tab.screen()
    tab.close()
    shown
  })

  (screens, voyage.crew(), voyage.officer.send(Server.people.list()), voyage.passes_for_all())
}

test "a promoted shipmate's screens don't change when a pass ends someone's password" {
  play_at_sea(() => {
    first = open_voyage_at_sea()
    first.set_role("Di", :officer)
    second = empty_voyage("Second voyage", started_by: first.trainee("Di"))
    second.add("Fore Watch", "Cy cy@example.com")
    before = seen_by_di(second)
    _ = first.pass_for("Cy", may_end_password: true)
    expect seen_by_di(second) == before

    office = second.run_by(first.officer).crew_screen()
    expect office.is_visible("Has a working pass") and office.is_visible("Has no password")
  })
}
