// An officer aims at a place on the screen, and other people keep changing the tray under it. The
// other page tests find a button by its label, so they'd never notice that it had moved.
import test_tabs { BoundingBox, BrowserTab, css }
import server/scenarios { wait }
import ./main { play }
import ./review { Tray }
import ./sailing { Sailing, empty_voyage }
import ./state { NoteText }

table Pair   | writer: Str | about: Str {
  bo_for_ann | "Bo"        | "Ann"
  cy_for_ann | "Cy"        | "Ann"
  ann_for_bo | "Ann"       | "Bo"
  cy_for_bo  | "Cy"        | "Bo"
  ann_for_cy | "Ann"       | "Cy"
}

// `approve` and `send_back` are another officer's, and `press` is this one's.
type Action = write_a_line | write_many_lines | withdraw | approve | send_back | press

fn tray_with(voyage: Sailing, pair: Pair) -> Tray? {
  match try voyage.note(pair.writer, pair.about).status {
    :waiting => :waiting
    :approved => :approved
    :sent_back(_) => :sent_back
  }
}

// No two notes have the same words, since each has its step's number.
fn perform(voyage: Sailing, tab: BrowserTab, pair: Pair, action: Action, number: Int) {
  (writer, about, tray) = (pair.writer, pair.about, tray_with(voyage, pair))
  button: Text = "Approve {writer}'s note for {about}"
  match (action, tray) {
    (:write_a_line, _) => voyage.write(writer, about, NoteText.of("Note {number}"))
    (:write_many_lines, _) =>
      voyage.write(writer, about, NoteText.of("Note {number}{"\nand more".repeat(6)}"))
    (:withdraw, _) => voyage.withdraw(writer, about)
    (:approve, some(it)) =>
      voyage.officer.send(Server.review.approve(voyage.id, voyage.read(writer, about, it)))
    (:send_back, some(it)) => voyage.send_back(writer, about, it)
    (:press, _) => if tab.is_visible(button) { tab.click(button) }
    else => {}
  }
}

// A button that can be pressed, and the words that it would decide on.
data Target { place: BoundingBox, words: Text }

const cards_on_offer = "article:has(button:enabled)"

fn targets(tab: BrowserTab) -> List<Target> {
  if tab.count(css(cards_on_offer)) == 0 { return [] }
  cards = tab.bounding_boxes(css(cards_on_offer))
  words = tab.texts(css("{cards_on_offer} .words"))
  tab.bounding_boxes(css("article button:enabled")).map(place => {
    card = cards.find_where(it => it.overlaps(place)) else panic("each button is on a card")
    Target { place, words: words[card] }
  })
}

test "a place on the screen never comes to decide on other words, and every note has a place" (
  tray: Tray,
  is_phone: Bool,
  steps: [(Pair, Action); 8],
) with scenarios, test_tabs {
  set_time_limit(5m)
  play(() => {
    var voyage = empty_voyage()
    voyage.board("Fore Watch", ["Ann", "Bo", "Cy"])
    for pair in Pair.all[1..] {
      voyage.write(pair.writer, pair.about)
      if tray is :approved { voyage.approve(pair.writer, pair.about) }
      if tray is :sent_back { voyage.send_back(pair.writer, pair.about) }
    }

    tab = voyage.officer.open_tab("/voyages/{voyage.id}/notes?tray={tray.name}")
    tab.resize(if is_phone { 390 } else { 1_000 }, 6_000)  // Nothing has to scroll.
    var aimed_at = targets(tab)
    for number, (pair, action) in steps {
      perform(voyage, tab, pair, action, number)
      wait(2s)
      shown = targets(tab)
      for aim in aimed_at {
        for target in shown.filter(it => it.place.overlaps(aim.place)) {
          expect target.words == aim.words
        }
      }

      saved = voyage.officer.send(Server.review.notes(voyage.id, tray))
      expect tab.texts(css("{cards_on_offer} .words")).sorted()
        == saved.map(note => note.reading.text.replace("\n", " ")).sorted()
      aimed_at.extend(shown)
    }
  })
}
