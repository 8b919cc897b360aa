import calls { Edit }
import tasks
import test_tabs { css }
import server/scenarios { wait }
import ./main { play }
import ./people { invited }
import ./sailing { empty_voyage, voyage_with_just_enough_notes, set_sail }
import ./writing
import ./pages

with scenarios

test "a note loses its approval if its words change, and only then" {
  play(() => {
    voyage = set_sail()
    voyage.fill("Bo", ["Ann"])
    voyage.write("Ann", "Bo")
    expect voyage.note("Ann", "Bo").status == :approved
    voyage.write("Ann", "Bo", "Something else")
    expect voyage.note("Ann", "Bo").status == :waiting
  })
}

test "an officer can't approve words that they haven't read" {
  play(() => {
    voyage = set_sail()
    voyage.write("Ann", "Bo")
    approval = Server.review.approve(voyage.id, voyage.read("Ann", "Bo"))
    voyage.write("Ann", "Bo", "Something unkind")
    expect voyage.officer.send(approval) fails e and e.code == "changed_elsewhere"
    voyage.withdraw("Ann", "Bo")
    expect voyage.officer.send(approval) fails e
      and e.message == "Its writer has withdrawn that note."
  })
}

test "of two officers who decide at once, one is told that the other has" {
  play(() => {
    (voyage, (mate, _)) = (set_sail(), invited("mate", :officer))
    voyage.write("Ann", "Bo")
    seen = voyage.read("Ann", "Bo")
    simulate(only: [], () => {
      replies = tasks.map_index(2, i => match i {
        0 => voyage.officer.post_call(Server.review.approve(voyage.id, seen))
        else => mate.post_call(Server.review.send_back(voyage.id, seen, "Say more."))
      })

      expect replies.count(reply => reply.status() == 200) == 1
      expect (voyage.note("Ann", "Bo").status == :approved) == (replies[0].status() == 200)
    })
  })
}

test "words that change just as they're approved are left waiting" {
  play(() => {
    var voyage = empty_voyage()
    voyage.board("Fore Watch", ["Ann", "Bo"])
    voyage.write("Ann", "Bo", "Thank you.")
    approval = Server.review.approve(voyage.id, voyage.read("Ann", "Bo"))
    change =
      Server.writing.send(voyage.id, voyage.id_of("Bo"), Edit.of("Thank you.", "Something unkind"))
    simulate(only: [], () => {
      replies = tasks.map_index(2, i => match i {
        0 => voyage.officer.post_call(approval)
        else => voyage.trainee("Ann").post_call(change)
      })

      expect replies[0].status() == 200 or replies[0].contains("changed_elsewhere")
      saved = voyage.note("Ann", "Bo")
      expect saved.text == "Something unkind" and saved.status == :waiting
    })
  })
}

test "a trainee can't read the trays or decide on a note, even once they're promoted" {
  play(() => {
    voyage = set_sail()
    voyage.write("Ann", "Bo")
    (seen, name) = (voyage.read("Ann", "Bo"), each("Ann", "Bo"))
    if each(false, true) { voyage.promote_as_of_old(name) }

    trainee = voyage.trainee(name)
    expect trainee.send(Server.review.notes(voyage.id, :waiting)) fails e and e.kind is :forbidden
    expect trainee.send(Server.review.approve(voyage.id, seen)) fails e and e.kind is :forbidden
    expect trainee.send(Server.review.send_back(voyage.id, seen, "No")) fails e
      and e.kind is :forbidden
  })
}

test "an officer of one voyage can't use it to decide on a note of their old one" {
  play(() => {
    voyage = set_sail()
    next = voyage.sail_again("Next voyage", ["Bo", "Cy"])
    voyage.write("Bo", "Cy", "On the first voyage")
    next.write("Bo", "Cy", "On the next voyage")
    voyage.promote_as_of_old("Ann")

    // Both notes are from Bo about Cy.
    (ann, old_note) = (voyage.trainee("Ann"), voyage.read("Bo", "Cy"))
    expect ann.send(Server.review.approve(voyage.id, old_note)) fails e and e.kind is :forbidden
    expect ann.send(Server.review.approve(next.id, old_note)) fails e
      and e.code == "changed_elsewhere"
    expect next.note("Bo", "Cy").status == :waiting

    ann.send(Server.review.approve(next.id, next.read("Bo", "Cy")))
    expect next.note("Bo", "Cy").status == :approved and voyage.note("Bo", "Cy").status == :waiting
  })
}

// ## Through the page

test "each tray has its own notes, without those that are set aside" with test_tabs {
  play(() => {
    voyage = set_sail()
    for (writer, about) in [
      ("Ann", "Di"), ("Di", "Bo"), ("Cy", "Bo"), ("Ed", "Ann"), ("Bo", "Ed"),
    ] {
      voyage.write(writer, about)
    }

    voyage.move("Ed", none)
    tab = voyage.officer.open_tab("/voyages/{voyage.id}/notes")
    expect tab.texts(css(".words")) == ["Cy thanks Bo.", "Di thanks Bo.", "Ann thanks Di."]
    expect tab.texts(css(".signature"))[1] == "From Di, Main Watch"
    expect tab.texts(css(".tally")) == ["3"]

    tab.click("Approve Di's note for Bo")
    expect tab.texts(css(".tally")) == ["2"]
    tab.click("Approved")
    expect tab.texts(css(".words")) == ["Di thanks Bo."]
    tab.click("Sent back")
    expect tab.is_visible("No note is back with its writer.")
  })
}

test "a note is sent back with advice, and its writer sends it again" with test_tabs {
  play(() => {
    voyage = set_sail()
    voyage.write("Ann", "Bo", "Not bad.")
    ann = voyage.trainee("Ann").open_tab("/")
    officer = voyage.officer.open_tab("/voyages/{voyage.id}/notes")
    officer.click("Send back Ann's note for Bo")
    officer.type("What should they change?", "Name one thing that Bo did.")
    officer.click("Send it back")
    wait(2s)

    ann.click("See what to change")
    expect ann.is_visible("An officer sent this back: “Name one thing that Bo did.”")
    ann.type("Dear Bo,", "You coiled every line.")
    ann.click("Send")
    expect ann.texts(css(".shipmate .badge")) == ["Waiting"]
    wait(2s)
    officer.click("Approve Ann's note for Bo")
    wait(2s)
    expect ann.texts(css(".shipmate .badge")) == ["Approved"]
  })
}

test "words that change on the officer's screen get a new card, and the old one approves nothing"
    with test_tabs {
  play(() => {
    voyage = set_sail()
    voyage.write("Ann", "Bo")
    tab = voyage.officer.open_tab("/voyages/{voyage.id}/notes")
    tab.focus("Approve Ann's note for Bo")
    voyage.write("Ann", "Bo", "Something unkind")
    wait(2s)
    tab.press("enter")
    expect voyage.note("Ann", "Bo").status == :waiting
    expect tab.texts(css(".words")) == ["Ann thanks Bo.", "Something unkind"]
    expect tab.texts(css(".gone .badge")) == ["No longer in this tray"]
  })
}

test "an officer who is writing advice is told if the words change, and keeps what they typed"
    with test_tabs {
  play(() => {
    voyage = set_sail()
    voyage.write("Ann", "Bo")
    tab = voyage.officer.open_tab("/voyages/{voyage.id}/notes")
    tab.click("Send back Ann's note for Bo")
    tab.type("What should they change?", "Say more.")
    voyage.write("Ann", "Bo", "You coiled every line.")
    wait(2s)
    expect tab.has_text(css("dialog"), "This note is no longer in the tray.")
    tab.click("Send it back")
    expect voyage.note("Ann", "Bo").status == :waiting
    expect tab.value("What should they change?") == "Say more."
  })
}

test "a card says what the officer decided, until its note comes back" with test_tabs {
  play(() => {
    voyage = set_sail()
    for about in ["Bo", "Cy"] { voyage.write("Ann", about) }
    tab = voyage.officer.open_tab("/voyages/{voyage.id}/notes")
    for step in ["Approve Ann's note for Bo", "Send back Ann's note for Cy"] { tab.click(step) }
    tab.type("What should they change?", "Say more.")
    tab.click("Send it back")
    expect tab.texts(css(".gone .badge")) == ["Approved", "Sent back"]
    expect tab.is_visible("Nothing is waiting. New notes appear here as they're written.")

    voyage.write("Ann", "Cy")
    wait(2s)
    expect tab.is_enabled("Approve Ann's note for Cy")
    voyage.withdraw("Ann", "Cy")
    wait(2s)
    expect tab.texts(css(".gone .badge")) == ["Approved", "No longer in this tray"]
  })
}

test "a note that arrives as the officer reaches for Approve isn't the one approved"
    with test_tabs {
  play(() => {
    voyage = set_sail()
    voyage.write("Bo", "Cy")
    tab = voyage.officer.open_tab("/voyages/{voyage.id}/notes")
    aim = tab.bounding_box("Approve Bo's note for Cy")
    voyage.write("Ed", "Ann", "Something unkind")
    wait(2s)

    main = tab.bounding_box(css("main"))
    tab.point_at(css("main"), aim.x - main.x + aim.width / 2.0, aim.y - main.y + aim.height / 2.0)
    tab.pointer_down()
    tab.pointer_up()
    expect voyage.note("Ed", "Ann").status == :waiting
    expect voyage.note("Bo", "Cy").status == :approved
  })
}

test "an officer is only promised secrecy for a note that its trainee can't have read"
    with test_tabs {
  (is_open, tray) = (each(false, true), each(Tray.waiting, :approved))
  play(() => {
    voyage = voyage_with_just_enough_notes()
    voyage.write("Ed", "Ann")
    if tray is :approved { voyage.approve("Ed", "Ann") }
    if is_open { voyage.open_book() }
    page = voyage.trainee("Ann").send(Server.pages.mine(voyage.id))
    can_read = page is some(it) and it.notes.any(note => note.writer.name == "Ed")

    tab = voyage.officer.open_tab("/voyages/{voyage.id}/notes?tray={tray.name}")
    tab.click("Send back Ed's note for Ann")
    expect tab.is_visible("Ann won't see this, or know that it happened.") == not can_read
    expect tab.is_visible("Ann may have read this note already, and will see that it has gone.")
      == can_read
  })
}
