// An officer adds a trainee by an address whose account has another name.
import test_tabs { BrowserTab, css }
import server/scenarios { checkpoint, wait }
import ./account { signed_in }
import ./main { play }
import ./pages
import ./people
import ./progress
import ./sailing { Sailing, empty_voyage, ready_voyage }
import ./writing

with scenarios, test_tabs

const box = "Names and email addresses"

fn start_adding(voyage: Sailing) -> BrowserTab {
  tab = voyage.officer.open_tab("/voyages/{voyage.id}/crew")
  tab.click("Add trainees to Fore Watch")
  tab
}

fn enter(tab: BrowserTab, list: Str) {
  tab.type(box, list)
  tab.click("Add them")
}

// All that's said in any question that's open.
fn question(tab: BrowserTab) -> Text { tab.texts(css("[role=alertdialog]")).join(" ") }

test "an officer is asked before a family's address gives one child the other's account" {
  play(() => {
    (first, second) = (ready_voyage(), empty_voyage("Second voyage"))
    first.open_book()
    old_page = first.trainee("Ann").send(Server.pages.mine(first.id))
    (tab, since) = (start_adding(second), checkpoint())
    others = "BO, bo@example.com\nZed, zed@example.com"
    enter(tab, "Mia, ann@example.com\n{others}")
    asked = question(tab)
    expect asked.contains("ann@example.com is Ann's account, but you've entered Mia.")
    expect asked.contains("one account, with all its pages and notes")
    expect asked.contains("add them by name alone") and asked.split('@').list().size == 2

    tab.click(css("[role=alertdialog] button", text: "Cancel"))
    wait(1m)
    expect second.crew().trainees.is_empty() and since.outgoing_calls("MAIL").is_empty()
    expect not second.officer.send(Server.people.list()).any(it => it.name == "Zed")
    expect tab.value(box) == "Mia, ann@example.com\n{others}"

    enter(tab, "Annie, ann@example.com\n{others}")
    expect question(tab).contains("ann@example.com is Ann's account, but you've entered Annie.")
    tab.click("Yes, add them")
    expect tab.texts(css(".watch .name")) == ["Annie", "BO", "Zed"] and not tab.is_visible(box)
    annie = signed_in("ann")
    expect annie.send(Server.writing.desk(second.id)).me.name == "Annie"
    expect annie.send(Server.pages.mine(first.id)) == old_page
  })
}

test "an officer is asked before someone gets the notes about a trainee who was taken off" {
  play(() => {
    var voyage = empty_voyage()
    everyone = ["Al", "Bo", "Di", "Ed"]
    voyage.board("Fore Watch", everyone[..2])
    voyage.board("Main Watch", everyone[2..])
    for about in everyone { voyage.fill(about, everyone.filter(it => it != about)) }
    voyage.move("Al", none)

    tab = start_adding(voyage)
    enter(tab, "Mia al@example.com")
    expect question(tab).contains("al@example.com is Al's account, but you've entered Mia.")
    tab.click(css("[role=alertdialog] button", text: "Cancel"))
    expect tab.texts(css(".ashore .name")) == ["Al"]
    expect voyage.open_book() fails e and e.kind is :invalid

    enter(tab, "Al al@example.com")
    expect question(tab) == "" and voyage.officer.send(Server.progress.of_book(voyage.id)).is_ready

    tab.click("Add trainees to Fore Watch")
    enter(tab, "Mia al@example.com")
    expect question(tab) == "" and tab.is_visible("al@example.com is already aboard, as Al.")
  })
}
