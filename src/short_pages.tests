// An officer takes a note off an open page that can't spare it.
import tasks
import test_tabs { BrowserTab, css }
import server/scenarios { wait }
import ../share/gaps { Gaps }
import ./main { play }
import ./pages
import ./people { invited }
import ./review
import ./sailing { Sailing, voyage_with_every_note, set_sail }

with scenarios, test_tabs

fn open_voyage() -> Sailing {
  voyage = voyage_with_every_note()
  voyage.open_book()
  voyage
}

fn writers_on_page(voyage: Sailing, name: Str) -> List<Text> {
  voyage.page_of(voyage.trainee(name)).notes.map(note => copy note.writer.name)
}

fn start_sending_back(tab: BrowserTab, voyage: Sailing, writer: Str, about: Str) {
  tab.visit("/voyages/{voyage.id}/notes?tray=approved")
  tab.click("Send back {writer}'s note for {about}")
  tab.type("What should they change?", "That was unkind.")
}

test "an only watchmate's note comes off the page once the officer agrees, and can be reworded" {
  play(() => {
    voyage = open_voyage()
    tab = voyage.officer.open_tab("/")
    start_sending_back(tab, voyage, "Bo", "Ann")
    tab.click("Send it back")
    expect tab.is_visible("Ann's page will lack a note from their own watch.")
    tab.click("Cancel")
    expect writers_on_page(voyage, "Ann") == ["Bo", "Cy", "Di", "Ed"]

    for step in ["Send it back", "Leave it short"] { tab.click(step) }
    expect tab.texts(css(".gone .badge")) == ["Sent back"]
    ann = voyage.trainee("Ann").open_tab("/aboard/{voyage.id}/page")
    expect ann.texts(css("blockquote")) == ["Cy thanks Ann.", "Di thanks Ann.", "Ed thanks Ann."]
    expect not ["short", "lack", "still writing"].any(word => ann.screen().contains(word))

    expect voyage.note("Bo", "Ann").status == :sent_back("That was unkind.")
    voyage.write("Bo", "Ann", "You were brave.")
    voyage.approve("Bo", "Ann")
    expect writers_on_page(voyage, "Ann") == ["Bo", "Cy", "Di", "Ed"]
  })
}

test "an officer is asked if the page could only spare the note when they started" {
  play(() => {
    voyage = open_voyage()
    (first, second) = (voyage.officer.open_tab("/"), invited("mate", :officer).0.open_tab("/"))
    start_sending_back(first, voyage, "Di", "Cy")
    expect not first.screen().contains("short")
    start_sending_back(second, voyage, "Ann", "Cy")
    second.click("Send it back")
    expect writers_on_page(voyage, "Cy") == ["Bo", "Di", "Ed"]

    wait(each(0s, 2s))  // The first officer's screen may have caught up.
    first.click("Send it back")
    expect first.is_visible("Cy's page will be one note short.")
    expect writers_on_page(voyage, "Cy") == ["Bo", "Di", "Ed"]
    first.click("Leave it short")
    expect writers_on_page(voyage, "Cy") == ["Bo", "Ed"]
  })
}

test "a page can lose every note, and the rest of the book is as it was" {
  play(() => {
    voyage = open_voyage()
    (tab, printed) =
      (voyage.officer.open_tab("/"), voyage.officer.send(Server.pages.all(voyage.id)))
    for (writer, lack) in [
      ("Bo", "lack a note from their own watch"),
      ("Cy", "be one note short, and lack a note from their own watch"),
      ("Di", "be two notes short, and lack a note from their own watch"),
      ("Ed", "have no notes at all"),
    ] {
      start_sending_back(tab, voyage, writer, "Ann")
      tab.click("Send it back")
      expect tab.is_visible("Ann's page will {lack}.")
      tab.click("Leave it short")
    }

    ann = voyage.trainee("Ann").open_tab("/aboard/{voyage.id}/page")
    expect ann.texts(css(".empty")) == ["Your shipmates are still writing your page."]
    tab.visit("/voyages/{voyage.id}/pages")
    expect tab.texts(css(".empty")) == ["Your shipmates are still writing your page."]
    expect voyage.crew().is_settled
    voyage.open_book()  // A press from a screen that's behind still does no harm.
    expect voyage.officer.send(Server.pages.all(voyage.id))[1..] == printed[1..]
  })
}

test "an officer is asked again if the page gets shorter while they're being asked" {
  play(() => {
    voyage = open_voyage()
    tab = voyage.officer.open_tab("/")
    start_sending_back(tab, voyage, "Bo", "Ann")
    tab.click("Send it back")
    voyage.send_back("Cy", "Ann", :approved)
    tab.click("Leave it short")
    expect tab.has_text(css("dialog"), "Ann's page would fall short without this note.")
    expect writers_on_page(voyage, "Ann") == ["Bo", "Di", "Ed"]

    tab.click("Send it back")
    expect tab.is_visible(
      "Ann's page will be one note short, and lack a note from their own watch."
    )
    tab.click("Leave it short")
    expect writers_on_page(voyage, "Ann") == ["Di", "Ed"]
  })
}

test "of two officers who each take a spare note at once, one is stopped" {
  play(() => {
    (voyage, (mate, _)) = (open_voyage(), invited("mate", :officer))
    calls = ["Ann", "Di"].map(writer => {
      Server.review.send_back(voyage.id, voyage.read(writer, "Cy", :approved), "Say more.")
    })

    simulate(only: [], () => {
      replies = tasks.map_index(2, i => [voyage.officer, mate][i].post_call(calls[i]))
      expect replies.count(reply => reply.status() == 200) == 1
      expect writers_on_page(voyage, "Cy").size == 3
    })
  })
}

test "a double press of Send it back doesn't agree to a short page" {
  play(() => {
    voyage = open_voyage()
    tab = voyage.officer.open_tab("/")
    tab.resize(each(390, 1_000), 800)
    start_sending_back(tab, voyage, "Bo", "Ann")
    aim = tab.bounding_box("Send it back")
    tab.press_in("Send it back", "enter")
    expect not tab.bounding_box("Leave it short").overlaps(aim)
    tab.press("enter")
    expect writers_on_page(voyage, "Ann") == ["Bo", "Cy", "Di", "Ed"]
  })
}

test "the officers' book and print screens name the short pages, but not on paper" {
  play(() => {
    voyage = open_voyage()
    screen = each("", "/pages", "/pages/{voyage.id_of("Ann")}")
    tab = voyage.officer.open_tab("/voyages/{voyage.id}{screen}")
    expect tab.count(css(".alert")) == 0
    voyage.send_back("Bo", "Ann", :approved, Gaps { notes: 0, own_watch: true, other_watch: false })
    voyage.send_back("Ann", "Cy", :approved)
    wait(2s)
    expect tab.texts(css(".alert")) == ["Ann's page is short."]
    voyage.send_back("Bo", "Cy", :approved, Gaps { notes: 1, own_watch: false, other_watch: true })
    wait(2s)
    expect tab.texts(css(".alert")) == ["These pages are short: Ann, Cy."]

    tab.set_printing(true)
    expect not ["short", "Still needs"].any(words => tab.screen().contains(words))
    tab.set_printing(false)
    for about in ["Ann", "Cy"] {
      voyage.write("Bo", about, "You were brave.")
      voyage.approve("Bo", about)
    }

    wait(2s)
    expect tab.count(css(".alert")) == 0
  })
}

test "until the book opens, a page with no notes isn't called short" {
  play(() => {
    voyage = set_sail()
    tab = voyage.officer.open_tab("/voyages/{voyage.id}/pages/{voyage.id_of("Ann")}")
    expect tab.texts(css(".empty")) == ["No note has been approved for this page yet."]
    expect tab.count(css(".alert")) == 0
  })
}
