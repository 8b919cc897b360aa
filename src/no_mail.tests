// Adding trainees on a ship that has no mail.
import test_tabs { css }
import server/scenarios { anonymous, checkpoint, start, wait }
import ./account { mailed_code }
import ./crew
import ./main { play, play_at_sea, with_mail }
import ./people
import ./reset
import ./sailing { empty_voyage }

with scenarios, test_tabs

const nothing_mailed = "Nothing was mailed. Print boarding passes, so that they can sign in."

test "with no mail settings, an officer adds a trainee and corrects their address, and is told so" {
  play_at_sea(() => {
    (voyage, since) = (empty_voyage(), checkpoint())
    tab = voyage.crew_screen()
    tab.click("Add trainees to Main Watch")
    tab.type("Names and email addresses", "Cy, cy@exmaple.com")
    tab.click("Add them")
    expect tab.is_visible(nothing_mailed) and tab.is_visible("cy@exmaple.com")

    tab.reload()
    for step in ["Options for Cy", "Correct their address"] { tab.click(step) }
    tab.type("Their email", "cy@example.com")
    tab.click("Save")
    expect tab.is_visible(nothing_mailed) and tab.is_visible("cy@example.com")

    next = empty_voyage("Next voyage")
    next.add("Fore Watch", "Cy CY@example.com")
    wait(1m)
    expect next.id_of("Cy") == voyage.id_of("Cy") and not since.was_logged("/reset#")
  })
}

test "someone who was added with no mail isn't invited later, until an officer asks" {
  play_at_sea(() => {
    (voyage, since) = (empty_voyage(), checkpoint())
    voyage.add("Main Watch", "Cy cy@example.com")
    start(with_mail())
    wait(1m)
    expect since.outgoing_calls("MAIL").is_empty()
    voyage.officer.send(Server.crew.invite_again(voyage.id, voyage.id_of("Cy")))
    anonymous().send(Server.reset.set_password(mailed_code("cy", since), "a-password"))
  })
}

test "with only some of the mail settings, a trainee is added, but an officer can't be invited" {
  play_at_sea(() => {
    start(["SITE_URL=https://ship.example"])
    voyage = empty_voyage()
    voyage.add("Main Watch", "Cy cy@example.com")
    expect not voyage.crew().has_mail
    expect voyage.officer.send(Server.people.invite("Mate", "mate@example.com", :officer)) fails e
      and e.message == "This site can't send email yet."
  })
}
