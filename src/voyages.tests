import test_tabs { css }
import server/scenarios
import ./account { signed_in }
import ./main { play }
import ./people { invited }
import ./sailing { details }

test "an officer starts a voyage, and the latest to arrive is listed first"
    with scenarios, test_tabs {
  play(() => {
    officer = signed_in("admin")
    _ = officer.send(Server.voyages.create(details("Summer Isles", arrives: "2027-07-01")))
    tab = officer.open_tab("/")
    tab.type("Voyage", "Biscay Crossing")
    tab.type("Ship", "Halcyon")
    tab.type("Last port", "Falmouth")
    tab.type("Arrives", "2027-03-04")
    tab.click("Start the book")
    expect tab.texts(css("li")) == ["Summer Isles, Jul 1, 2027", "Biscay Crossing, Mar 4, 2027"]
  })
}

test "a trainee can't start a voyage" with scenarios {
  play(() => {
    expect invited("ann").0.send(Server.voyages.create(details("Mutiny"))) fails e
      and e.message == "Only an officer can do that."
  })
}
