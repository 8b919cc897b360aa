import test_tabs { css }
import server/scenarios { becomes_true, kill, start }
import ./main { play }
import ./sailing { voyage_with_just_enough_notes }
import ./people
import ./voyages
import ./writing
import ./review

with scenarios

test "a page unseals as the book opens, with only the approved notes about its trainee"
    with test_tabs {
  play(() => {
    var voyage = voyage_with_just_enough_notes()
    voyage.board("Main Watch", ["Flo", "Gus"])
    voyage.fill("Flo", ["Bo", "Di", "Ed"])
    voyage.fill("Ann", ["Gus"])
    voyage.move("Gus", none)
    for writer in ["Ed", "Flo"] { voyage.write(writer, "Ann") }
    voyage.send_back("Flo", "Ann")

    tab = voyage.trainee("Ann").open_tab("/")
    tab.click("Your page")
    expect tab.is_visible("Sealed until the book opens")
    expect not tab.received_text().contains("thanks Ann")

    voyage.open_book()
    expect becomes_true(2s, () => tab.is_visible("Fore Watch · Halcyon · Biscay Crossing"))
    expect tab.texts(css("blockquote")) == ["Bo thanks Ann.", "Cy thanks Ann.", "Di thanks Ann."]
    expect tab.texts(css("figcaption")) == ["Bo, Fore Watch", "Cy, Fore Watch", "Di, Main Watch"]
    expect tab.is_visible("Falmouth, March 4, 2027")
    expect tab.count(css(".hoist .flag-a")) == 1 and tab.count(css(".hoist .flag-n")) == 2

    voyage.approve("Ed", "Ann")
    expect becomes_true(2s, () => tab.is_visible("Ed thanks Ann."))
  })
}

test "once the book is open, a writer can reread their note but not change it" with test_tabs {
  play(() => {
    voyage = voyage_with_just_enough_notes()
    voyage.open_book()
    tab = voyage.trainee("Bo").open_tab("/")
    expect tab.is_visible("Read your page")
    tab.click(css(".shipmate", showing: "Ann"))
    expect tab.is_visible("Bo thanks Ann.") and tab.count(css("textarea")) == 0
  })
}

test "a trainee can't open another's page by its address" with test_tabs {
  play(() => {
    voyage = voyage_with_just_enough_notes()
    voyage.open_book()
    (ann, bo_id) = (voyage.trainee("Ann"), voyage.id_of("Bo"))
    expect ann.send(Server.pages.one(voyage.id, bo_id)) fails e and e.kind is :forbidden
    expect ann.send(Server.pages.all(voyage.id)) fails e and e.kind is :forbidden
    tab = ann.open_tab("/voyages/{voyage.id}/pages/{bo_id}")
    expect tab.is_visible("Only an officer can do that.")
    expect not tab.received_text().contains("thanks Bo")
  })
}

test "someone who was taken off a voyage reads nothing in its open book, even once promoted" {
  play(() => {
    var voyage = voyage_with_just_enough_notes()
    voyage.board("Main Watch", ["Flo"])
    voyage.fill("Flo", ["Ann", "Bo", "Di"])
    voyage.write("Flo", "Ann")
    (flo, flo_id, ann_id) = (voyage.trainee("Flo"), voyage.id_of("Flo"), voyage.id_of("Ann"))
    voyage.move("Flo", none)
    voyage.open_book()
    voyage.officer.send(Server.people.set_role(flo_id, :officer))

    expect flo.send(Server.voyages.list()).is_empty()
    expect flo.send(Server.pages.mine(voyage.id)) fails e and e.kind is :not_found
    expect flo.send(Server.writing.note(voyage.id, ann_id)) fails e and e.kind is :not_found
    expect flo.send(Server.pages.one(voyage.id, flo_id)) fails e and e.kind is :forbidden
    expect flo.send(Server.review.notes(voyage.id, :approved)) fails e and e.kind is :forbidden
  })
}

test "an officer previews one page, and prints them all" with test_tabs {
  play(() => {
    voyage = voyage_with_just_enough_notes()
    tab = voyage.officer.open_tab("/voyages/{voyage.id}/pages/{voyage.id_of("Di")}")
    expect tab.texts(css("blockquote")) == ["Ann thanks Di.", "Bo thanks Di.", "Ed thanks Di."]
    tab.visit("/voyages/{voyage.id}/pages")
    expect tab.texts(css(".keepsake h1")) == ["Ann", "Bo", "Cy", "Di", "Ed"]
    expect tab.texts(css(".keepsake:last-of-type blockquote"))
      == ["Ann thanks Ed.", "Cy thanks Ed.", "Di thanks Ed."]
  })
}

test "an open book outlasts a crash, and the arrival date opens nothing" {
  play(() => {
    voyage = voyage_with_just_enough_notes()
    scenarios.move_clock(120h)
    expect voyage.trainee("Ann").send(Server.pages.mine(voyage.id)) is none
    voyage.open_book()
    kill()
    start([])
    expect voyage.trainee("Ann").send(Server.pages.mine(voyage.id))?.notes.size == 3
  })
}
