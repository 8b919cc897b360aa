import test_tabs { css }
import server/scenarios
import ./account { signed_in }
import ./main { play }
import ./people { invited }
import ./sailing { details }

test "an officer starts a voyage, and the latest to arrive is listed first"
    with scenarios, test_tabs {
  play(() => {
    officer = signed_in("admin")
    _ = officer.send(Server.voyages.create(details("Summer Isles", arrives: "2027-07-01")))
    tab = officer.open_tab("/")
    tab.click("New voyage")
    tab.type("Voyage", "Biscay Crossing")
    tab.type("Ship", "Halcyon")
    tab.type("Last port", "Falmouth")
    tab.type("Arrives", "2027-03-04")
    tab.click("Start the book")
    expect tab.address().starts_with("/voyages/")
    tab.visit("/")
    expect tab.texts(css(".voyages h2")) == ["Summer Isles", "Biscay Crossing"]
  })
}

test "the countdown follows the arrival date, even once that has passed" with scenarios, test_tabs {
  (arrives, countdown) = each(
    ("2027-03-04", "3 days to Falmouth"),
    ("2027-03-02", "Falmouth tomorrow"),
    ("2027-03-01", "Falmouth today"),
    ("2027-02-28", "Falmouth, Feb 28, 2027"),
  )

  play(() => {
    officer = signed_in("admin")
    id = officer.send(Server.voyages.create(details("Biscay Crossing", arrives: "2027-07-01")))
    tab = officer.open_tab("/voyages/{id}/details")
    tab.type("Arrives", arrives)
    tab.click("Save")
    expect tab.is_visible("Halcyon · {countdown}")
  })
}

test "a trainee can't start a voyage" with scenarios {
  play(() => {
    expect invited("ann").0.send(Server.voyages.create(details("Mutiny"))) fails e
      and e.message == "Only an officer can do that."
  })
}
