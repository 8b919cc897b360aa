import test_tabs { BrowserTab, css }
import server/scenarios { wait }
import ../share/gaps { Gaps }
import ./main { play }
import ./sailing { Sailing, empty_voyage }
import ./writing

with scenarios

// Ann, Bo, Cy and Di are in Fore Watch, and Ed and Flo are in Main Watch. Nobody has written about
// Di or Flo, and every other note has been written and approved.
fn two_pages_to_go() -> Sailing {
  var voyage = empty_voyage()
  voyage.board("Fore Watch", ["Ann", "Bo", "Cy", "Di"])
  voyage.board("Main Watch", ["Ed", "Flo"])
  voyage.fill_from_everyone(left_blank: ["Di", "Flo"])
  voyage
}

fn desk_of(voyage: Sailing, name: Str) -> writing.Desk {
  voyage.trainee(name).send(Server.writing.desk(voyage.id))
}

test "a trainee's desk stays the same while their own page is filled" {
  play(() => {
    voyage = two_pages_to_go()
    before = desk_of(voyage, "Di")
    expect before.pages_left == 1 and desk_of(voyage, "Ann").pages_left == 2
    for writer in ["Ann", "Bo", "Ed"] {
      voyage.write(writer, "Di")
      expect desk_of(voyage, "Di") == before
    }

    expect desk_of(voyage, "Ann").pages_left == 1
    voyage.send_back("Ed", "Di")
    expect desk_of(voyage, "Di") == before
  })
}

test "a note from someone who has been taken off doesn't count until they're put back" {
  play(() => {
    voyage = two_pages_to_go()
    for writer in ["Ann", "Bo", "Ed"] { voyage.write(writer, "Di") }
    voyage.move("Bo", none)
    expect desk_of(voyage, "Ann").pages_left == 2
    voyage.move("Bo", "Fore Watch")
    expect desk_of(voyage, "Ann").pages_left == 1
  })
}

// ## Through the page

const one_left = "Among your shipmates, 1 page still needs notes."

const enough =
  "Enough has been written about your shipmates for now. More notes are always welcome."

fn several_left(pages: Int) -> Text { "Among your shipmates, {pages} pages still need notes." }

fn write_screen(voyage: Sailing, name: Str) -> BrowserTab {
  voyage.trainee(name).open_tab("/aboard/{voyage.id}", browser: name)
}

// What the line says once the screen has caught up, with no reload.
fn line(tab: BrowserTab) -> Text? {
  wait(2s)
  expect tab.is_visible("Kind words before Falmouth")
  lines = tab.texts(css(".pages-left"))
  expect lines.size <= 1
  lines.first()
}

test "the line says how many pages need notes, and fits on a phone with the button" with test_tabs {
  play(() => {
    voyage = two_pages_to_go()
    ann = write_screen(voyage, "Ann")
    expect line(ann) == several_left(2) and line(write_screen(voyage, "Ed")) == several_left(2)
    expect line(write_screen(voyage, "Di")) == one_left

    ann.resize(390, 800)
    bottom_bar = ann.bounding_box(css(".shell nav"))
    expect bottom_bar.y < 800.0
    for box in [ann.bounding_box(css(".pages-left")), ann.bounding_box("Write a note")] {
      expect 0.0 <= box.y and box.y + box.height <= bottom_bar.y
      expect 0.0 <= box.x and box.x + box.width <= 390.0
    }
  })
}

test "the line follows notes that are waiting, sent back, sent again and withdrawn" with test_tabs {
  play(() => {
    voyage = two_pages_to_go()
    ann = write_screen(voyage, "Ann")
    for writer in ["Ann", "Bo", "Cy"] { voyage.write(writer, "Di") }
    expect line(ann) == several_left(2)
    voyage.write("Ed", "Di")
    expect line(ann) == one_left
    expect voyage.officer.open_tab("/voyages/{voyage.id}").is_visible("Pages ready: 4 of 6")

    voyage.send_back("Ed", "Di")
    expect line(ann) == several_left(2)
    voyage.write("Ed", "Di")
    expect line(ann) == one_left
    voyage.withdraw("Ed", "Di")
    expect line(ann) == several_left(2)
  })
}

test "the line says when enough has been written, and goes for good once the book is open"
    with test_tabs {
  play(() => {
    voyage = two_pages_to_go()
    tabs = voyage.clients.keys().map(name => write_screen(voyage, name))
    (ann, cy) = (tabs[0], tabs[2])
    for writer in ["Ann", "Bo", "Ed"] {
      for about in ["Di", "Flo"] { voyage.write(writer, about) }
    }

    expect line(ann) == enough and ann.is_visible("You've written about everyone")
    expect line(cy) == enough
    expect cy.texts(css(".suggestion h2, .others a")) == ["Di", "Flo"]
    expect voyage.open_book() fails e and e.kind is :invalid

    for writer in ["Ann", "Bo", "Ed"] {
      for about in ["Di", "Flo"] { voyage.approve(writer, about) }
    }

    voyage.open_book()
    for tab in tabs { expect line(tab) is none }
    lack = Gaps { notes: 1, own_watch: false, other_watch: false }
    voyage.send_back("Bo", "Di", tray: :approved, agreed: lack)
    for tab in tabs { expect line(tab) is none }
  })
}

test "the line follows who is aboard and in which watch, signed in or not" with test_tabs {
  play(() => {
    voyage = two_pages_to_go()
    ann = write_screen(voyage, "Ann")
    voyage.move("Di", none)
    expect line(ann) == one_left
    voyage.move("Flo", "Fore Watch")
    expect line(ann) == several_left(2)
    voyage.move("Di", "Fore Watch")
    expect line(ann) == several_left(3)
    voyage.add_names("Main Watch", "Gus")
    expect line(ann) == several_left(4)
  })
}

test "someone with no shipmates has no line, and each voyage has its own" with test_tabs {
  play(() => {
    first = two_pages_to_go()
    second = first.sail_again("Second voyage", ["Bo"])
    bo = write_screen(second, "Bo")
    expect line(bo) is none

    second.add("Fore Watch", "Cy cy@example.com")
    second.add_names("Main Watch", "Hal\nIvy")
    expect line(bo) == several_left(3)
    expect line(write_screen(first, "Bo")) == several_left(2)
  })
}
