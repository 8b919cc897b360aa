import test_tabs { BrowserTab, css }
import server/scenarios { wait }
import ./main { play }
import ./sailing { empty_voyage, voyage_with_just_enough_notes, set_sail }

with scenarios, test_tabs

fn column(tab: BrowserTab, number: Int) -> List<Text> {
  tab.texts(css("tbody td:nth-child({number})"))
}

test "the table counts each page's notes, with the neediest page first" {
  play(() => {
    voyage = set_sail()
    voyage.fill("Ann", ["Bo", "Cy", "Di"])
    voyage.fill("Bo", ["Ann", "Di"])
    voyage.fill("Di", ["Ann"])
    voyage.fill("Ed", ["Ann", "Bo", "Cy"])
    for writer in ["Ann", "Bo", "Ed"] { voyage.write(writer, "Cy") }
    voyage.send_back("Ed", "Cy")

    tab = voyage.officer.open_tab("/voyages/{voyage.id}")
    expect column(tab, 1) == ["Cy", "Di", "Bo", "Ed", "Ann"]
    expect column(tab, 2) == ["Fore Watch", "Main Watch", "Fore Watch", "Main Watch", "Fore Watch"]
    expect column(tab, 3) == [
      "3 notes, from their watch and another",
      "2 notes, one from their own watch",
      "1 note from anyone",
      "1 note from their own watch",
      "Ready",
    ]
    expect column(tab, 4) == ["0", "1", "2", "3", "3"]
    expect column(tab, 5) == ["2", "0", "0", "0", "0"]
    expect column(tab, 6) == ["2", "2", "3", "0", "4"]
    expect tab.is_visible("Pages ready: 1 of 5") and tab.is_visible("Read 2 waiting notes")
    expect tab.count(css(".leaves span")) == 5 and tab.count(css(".leaves .ready")) == 1
    expect tab.is_disabled("Open the book")
  })
}

test "an officer is told when the crew itself keeps the book shut" {
  play(() => {
    voyage = empty_voyage()
    tab = voyage.officer.open_tab("/voyages/{voyage.id}")
    voyage.add("Fore Watch", "Ann ann@example.com\nBo bo@example.com\nCy cy@example.com")
    wait(2s)
    expect tab.has_text(css(".alert"), "It takes at least four trainees")
    voyage.add("Fore Watch", "Di di@example.com")
    wait(2s)
    expect tab.has_text(css(".alert"), "Everyone is in one watch")
    voyage.move("Di", "Main Watch")
    wait(2s)
    expect tab.has_text(css(".alert"), "Di is alone in Main Watch")
    voyage.move("Cy", "Main Watch")
    wait(2s)
    expect tab.count(css(".alert")) == 0
  })
}

test "the book stays shut if a note goes while the officer is being asked" {
  play(() => {
    voyage = voyage_with_just_enough_notes()
    tab = voyage.officer.open_tab("/voyages/{voyage.id}")
    tab.click("Open the book")
    voyage.withdraw("Di", "Ann")
    wait(2s)
    tab.click("Open it")
    expect tab.has_text(css("body"), "The book can't open yet.")
    expect tab.is_visible("Pages ready: 4 of 5")

    voyage.fill("Ann", ["Ed"])
    wait(2s)
    for step in ["Open the book", "Open it"] { tab.click(step) }
    expect tab.is_visible("The book is open")
  })
}
