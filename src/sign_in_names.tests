// Trainees who have no email address.
import calls { Edit }
import test_tabs { css }
import server/saved_state
import server/scenarios { anonymous, checkpoint, start, wait }
import ./crew
import ./main { play, play_at_sea }
import ./people
import ./reset
import ./sailing { empty_voyage }
import ./state { database }

expect stem("Zoë O'Neill") == "zoe"
  and stem("Wolfeschlegel") == "wolfesch"
  and stem("李明") == "crew"

test "a sign-in name is short, and is never one that's taken" {
  var tx = saved_state.fake_tx("mate", Moment.epoch(), 1)
  for _ in 0..1_000 {
    name = make_up(tx.members, "Sam Roe")
    expect name.starts_with("sam") and name.size <= 8
    _ = members.add_account(edit tx, name, members.no_password(), database)
  }
}

test "with the box ticked, each line is a name alone" with scenarios, test_tabs {
  play_at_sea(() => {
    voyage = empty_voyage()
    voyage.add_names("Fore Watch", "Ann\nBo")
    tab = voyage.crew_screen()
    tab.click("Add trainees to Main Watch")
    tab.type("Names and email addresses", "Jo Lee")
    tab.click("Add them")
    expect tab.is_visible("“Jo Lee” needs one name and one email address.")

    tab.click("They have no email address")
    for (line, refusal) in [
      ("Kit, kit@example.com", "“Kit, kit@example.com” has an @."),
      ("Zoë\t07700 900123", "900123” has too many columns."),
      ("ann", "Someone called Ann is already aboard."),
    ] {
      tab.type("Names", "")
      tab.paste("Names", "Sam Roe\n{line}")
      tab.click("Add them")
      expect tab.has_text(css("dialog"), refusal) and voyage.crew().trainees.size == 2
    }

    tab.type("Names", "Sam Roe\nMia Roe")
    tab.click("Add them")
    expect tab.texts(css("[aria-label='Main Watch'] .name")) == ["Mia Roe", "Sam Roe"]
    expect tab.has_text(css(".toast"), "Nothing was mailed.")
    expect tab.is_visible("{voyage.member("Sam Roe").signs_in_as} · no email address")
  })
}

test "someone who has no address is never mailed, even if the site has mail" with scenarios {
  play(() => {
    (voyage, since) = (empty_voyage(), checkpoint())
    voyage.add_names("Fore Watch", "Ann")
    ann = voyage.member("Ann")
    anonymous().send(Server.reset.send_link(ann.signs_in_as))
    expect voyage.officer.send(Server.crew.invite_again(voyage.id, ann.id)) fails e
      and e.message.starts_with("They have no email address.")
    expect voyage.officer.send(Server.people.invite("Ann", ann.signs_in_as, :trainee)) fails e
      and e.message == "That isn't a valid name or email address."
    wait(1m)
    expect since.outgoing_calls("MAIL").is_empty() and not since.was_logged("WARNING")
  })
}

test "someone who has no address isn't promoted until they're given one" with scenarios {
  play_at_sea(() => {
    voyage = empty_voyage()
    voyage.add_names("Fore Watch", "Mia Roe")
    voyage.move("Mia Roe", none)
    expect voyage.set_role("Mia Roe", each(:officer, :admin)) fails e
      and e.message == "They have no email address, so their role can't be raised."
    change = Edit.of(Text(""), Text("mia@example.com"))
    _ = voyage.officer.send(Server.crew.correct_address(voyage.id, voyage.id_of("Mia Roe"), change))
    voyage.set_role("Mia Roe", :officer)
  })
}

test "an officer or an admin still needs a real address" with scenarios {
  name = each("skipper", "skipper@")
  play(() => {
    start(["ADMIN_EMAIL={name}"])
    admin = empty_voyage().officer
    expect admin.send(Server.people.invite("Skipper", name, :officer)) fails e
      and e.message == "That isn't a valid name or email address."
    expect admin.send(Server.people.list()).size == 1
  })
}
