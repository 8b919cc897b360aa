import test_tabs { css }
import server/scenarios
import ./account { signed_in }
import ./main { play }
import ./people { invited }
import ./sailing { details, empty_voyage, voyage_with_just_enough_notes, set_sail }

test "an officer starts a voyage, and the latest to arrive is listed first"
    with scenarios, test_tabs {
  play(() => {
    officer = signed_in("admin")
    _ = officer.send(Server.voyages.create(details("Summer Isles", arrives: "2027-07-01")))
    tab = officer.open_tab("/")
    tab.click("New voyage")
    tab.type("Voyage", "Biscay Crossing")
    tab.type("Ship", "Halcyon")
    tab.type("Last port", "Falmouth")
    tab.type("Arrives", "2027-03-04")
    tab.click("Start the book")
    expect tab.address().starts_with("/voyages/")
    tab.visit("/")
    expect tab.texts(css(".voyages h2")) == ["Summer Isles", "Biscay Crossing"]
  })
}

test "the countdown follows the arrival date, even once that has passed" with scenarios, test_tabs {
  (arrives, countdown) = each(
    ("2027-03-04", "3 days to Falmouth"),
    ("2027-03-02", "Falmouth tomorrow"),
    ("2027-03-01", "Falmouth today"),
    ("2027-02-28", "Falmouth, Feb 28, 2027"),
  )

  play(() => {
    officer = signed_in("admin")
    id = officer.send(Server.voyages.create(details("Biscay Crossing", arrives: "2027-07-01")))
    tab = officer.open_tab("/voyages/{id}/details")
    tab.type("Arrives", arrives)
    tab.click("Save")
    expect tab.is_visible("Halcyon · {countdown}")
  })
}

test "a trainee can't start a voyage" with scenarios {
  play(() => {
    expect invited("ann").0.send(Server.voyages.create(details("Mutiny"))) fails e
      and e.message == "Only an officer can do that."
  })
}

test "a voyage can be deleted only while it has no notes" with scenarios, test_tabs {
  play(() => {
    voyage = set_sail()
    other = voyage.sail_again("Another voyage", ["Ann"])
    tab = voyage.officer.open_tab("/voyages/{voyage.id}/details")
    voyage.write("Ann", "Bo")
    scenarios.wait(2s)
    expect voyage.officer.send(Server.voyages.delete(voyage.id)) fails e
      and e.message.starts_with("Trainees have written notes for this voyage")
    expect not tab.is_visible("Delete the voyage")

    voyage.withdraw("Ann", "Bo")
    scenarios.wait(2s)
    for step in ["Delete the voyage", "Delete it"] { tab.click(step) }
    expect tab.texts(css(".voyages h2")) == ["Another voyage"]
    expect other.crew().trainees.size == 1 and other.crew().watches.size == 3
  })
}

test "the list shows an officer which books are open, and any late notes"
    with scenarios, test_tabs {
  play(() => {
    voyage = voyage_with_just_enough_notes()
    voyage.open_book()
    voyage.write("Ed", "Ann")
    _ = voyage.officer.send(Server.voyages.create(details("Summer Isles", arrives: "2027-07-01")))
    tab = voyage.officer.open_tab("/")
    expect tab.texts(css(".voyages .badge"))
      == ["Being written", "The book is open", "1 note to read"]
    expect voyage.trainee("Ann").send(Server.voyages.list())[0].waiting == 0
  })
}
