// The example in README.md, step by step.
import test_tabs { css, open_tab, role }
import server/scenarios { wait }
import ./account { sign_in_by_form }
import ./main { play_at_sea }

test "the README's example takes four trainees from an empty server to an open book"
    with scenarios, test_tabs {
  set_time_limit(2m)
  play_at_sea(() => {
    office = open_tab("/")
    sign_in_by_form(office, "admin@example.com")
    office.click("New voyage")
    for field in ["Voyage", "Ship", "Last port"] { office.type(field, "Halcyon") }
    office.type("Arrives", "2027-03-04")
    office.click("Start the book")
    for (watch, names) in [("Fore Watch", "Ann\nBo"), ("Main Watch", "Cy\nDi")] {
      for step in ["Add trainees to {watch}", "They have no email address"] { office.click(step) }
      office.type("Names", names)
      office.click("Add them")
    }

    office.click("Make passes for everyone")
    (names, codes) = (office.texts(css(".pass h2")), office.texts(css(".pass .code")))
    deck = open_tab("/", browser: "private")
    for i, name in names {
      deck.click("I have a boarding pass")
      deck.type("The code on your pass", codes[i])
      deck.type("Choose a password", "a-password")
      deck.click(role(:button, "Come aboard"))
      for _ in 0..3 {
        deck.click("Write a note")
        deck.type(css("textarea"), "Thanks from {name}.")
        deck.click("Send")
      }

      if name != "Di" {
        for step in ["Your account", "Sign out"] { deck.click(step) }
      }
    }

    office.click(css("nav a", showing: "Notes"))
    for writer in names {
      for about in names.filter(it => it != writer) {
        office.click("Approve {writer}'s note for {about}")
      }
    }

    for step in ["Book", "Open the book", "Open it"] { office.click(step) }
    wait(2s)
    deck.click("Read your page")
    expect deck.texts(css("blockquote"))
      == ["Thanks from Ann.", "Thanks from Bo.", "Thanks from Cy."]
  })
}
