import calls { ExportCall }
import test_tabs { css }
import server/scenarios { wait }
import ./main { play }
import ./sailing { Sailing, empty_voyage, set_sail }

with scenarios

fn first_note(voyage: Sailing, about_id: Str) -> ExportCall<NoteText?> {
  Server.writing.send(voyage.id, about_id, Edit.of(none, "Thank you."))
}

test "a trainee writes a note, changes it and withdraws it" {
  play(() => {
    voyage = set_sail()
    voyage.write("Ann", "Bo")
    voyage.write("Ann", "Bo", "You made the best cocoa.")
    expect voyage.note("Ann", "Bo").text == "You made the best cocoa."
    expect voyage.note("Ann", "Bo").status == :waiting
    expect voyage.note("Cy", "Bo").text is none and voyage.note("Bo", "Ann").text is none
    voyage.withdraw("Ann", "Bo")
    expect voyage.note("Ann", "Bo").status is none
  })
}

test "a note can only be about a shipmate who is aboard" {
  play(() => {
    var voyage = set_sail(), other = empty_voyage("Another voyage")
    other.board("Fore Watch", ["Flo"])
    voyage.move("Ed", none)
    ann = voyage.trainee("Ann")
    expect ann.send(first_note(voyage, voyage.id_of("Ann"))) fails e
      and e.message.starts_with("You can't write about yourself.")
    for id in [voyage.id_of("Ed"), other.id_of("Flo")] {
      expect ann.send(first_note(voyage, id)) fails e
        and e.message == "That trainee isn't aboard this voyage."
    }
  })
}

test "nobody writes but the trainees who are aboard" {
  play(() => {
    var voyage = set_sail(), other = empty_voyage("Another voyage")
    other.board("Fore Watch", ["Flo"])
    voyage.move("Ed", none)
    for outsider in [other.trainee("Flo"), voyage.trainee("Ed"), copy voyage.officer] {
      expect outsider.send(first_note(voyage, voyage.id_of("Ann"))) fails e and e.kind is :not_found
    }
  })
}

test "a device that's behind can't replace or withdraw a note" {
  play(() => {
    voyage = set_sail()
    (ann, bo_id) = (voyage.trainee("Ann"), voyage.id_of("Bo"))
    voyage.write("Ann", "Bo")
    expect ann.send(first_note(voyage, bo_id)) fails e and e.code == "changed_elsewhere"
    expect ann.send(Server.writing.withdraw(voyage.id, bo_id, Seen.of("An older note"))) fails e
      and e.code == "changed_elsewhere"
  })
}

// ## Through the page

test "a trainee follows the suggestion, and is then sent to someone else" with test_tabs {
  play(() => {
    voyage = set_sail()
    voyage.write("Cy", "Bo")
    tab = voyage.trainee("Ann").open_tab("/")
    expect tab.texts(css(".suggestion h2")) == ["Di"]
    expect tab.texts(css(".others")) == ["Or write about Ed or Cy"]
    expect tab.texts(css(".watch h3")) == ["Fore Watch (yours)", "Main Watch"]
    expect tab.texts(css(".shipmate .name")) == ["Bo", "Cy", "Di", "Ed"]

    tab.click("Write a note")
    tab.type("Dear Di,", "You took the helm in the rain.")
    expect tab.is_visible("30 of 1,000")
    tab.click("Send")
    expect voyage.note("Ann", "Di").text == "You took the helm in the rain."
    expect tab.texts(css(".suggestion h2")) == ["Ed"]
    expect tab.is_visible("You've written about 1 of 4")
    expect tab.texts(css(".shipmate:has(.badge) .name")) == ["Di"]

    for about in ["Bo", "Cy", "Ed"] { voyage.write("Ann", about) }
    wait(2s)
    expect tab.is_visible("You've written about everyone")
  })
}

test "a note that's blank or too long is explained, and stays to be mended" with test_tabs {
  text = each(" ", "é".repeat(1_001))
  play(() => {
    voyage = set_sail()
    tab = voyage.trainee("Ann").open_tab("/aboard/{voyage.id}/about/{voyage.id_of("Bo")}")
    tab.type("Dear Bo,", text)
    tab.click("Send")
    expect tab.has_text(css("form"), "Write a") and tab.value("Dear Bo,") == text
    tab.type("Dear Bo,", "é".repeat(1_000))
    tab.click("Send")
    expect voyage.note("Ann", "Bo").status == :waiting
  })
}

test "a note is sent whatever the network loses, and can be withdrawn" with test_tabs {
  play(() => {
    voyage = set_sail()
    address: Text = "/aboard/{voyage.id}/about/{voyage.id_of("Bo")}"
    tab = voyage.trainee("Ann").open_tab(address)
    tab.type("Dear Bo,", "Thank you.")
    tab.set_network(each(:lost_request(1), :lost_reply(1), :repeat(5s)))
    tab.click("Send")
    wait(45s)
    expect tab.is_visible("You've written about 1 of 4")

    tab.set_network(:ok)
    tab.visit(address)
    expect tab.value("Dear Bo,") == "Thank you."
    for step in ["Withdraw", "Withdraw it"] { tab.click(step) }
    expect tab.is_visible("You've written about 0 of 4")
  })
}

test "the list shows what's become of each of a trainee's notes" with test_tabs {
  play(() => {
    voyage = set_sail()
    voyage.fill("Bo", ["Ann"])
    for about in ["Di", "Ed"] { voyage.write("Ann", about) }
    voyage.send_back("Ann", "Ed")
    voyage.fill("Cy", ["Bo"])
    tab = voyage.trainee("Ann").open_tab("/")
    expect tab.texts(css(".shipmate > :last-child"))
      == ["Approved", "Write", "Waiting", "Sent back"]
    expect tab.is_visible("You've written about 3 of 4")
  })
}
