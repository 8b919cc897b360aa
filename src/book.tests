import calls { Seen }
import tasks
import server/scenarios
import ./main { play }
import ./sailing { Sailing, empty_voyage, voyage_with_just_enough_notes, set_sail }
import ./watches
import ./writing

with scenarios

fn stays_shut(voyage: Sailing) -> Bool {
  voyage.open_book() fails e and e.message.starts_with("The book can't open yet.")
}

test "the book needs three notes for everyone, from inside their watch and outside it" {
  writers = each(["Bo", "Di", "Cy"], ["Bo", "Di", "Ed"])
  play(() => {
    voyage = set_sail()
    voyage.fill_all_but_anns()
    voyage.fill("Ann", writers[..2])
    expect stays_shut(voyage)
    voyage.fill("Ann", writers[2..])
    voyage.open_book()
  })
}

test "three notes aren't enough if they're all from one side" {
  play(() => {
    var voyage = set_sail()
    voyage.fill_all_but_anns()
    (watch, writers, missing) =
      each(("Fore Watch", ["Bo", "Cy", "Flo"], "Di"), ("Main Watch", ["Di", "Ed", "Flo"], "Bo"))

    voyage.board(watch, ["Flo"])
    voyage.fill("Flo", ["Bo", "Cy", "Di"])
    voyage.fill("Ann", writers)
    expect stays_shut(voyage)
    voyage.fill("Ann", [missing])
    voyage.open_book()
  })
}

test "a book that was ready isn't, once a page has lost what it needs" {
  play(() => {
    voyage = voyage_with_just_enough_notes()
    match each(0..6) {
      0 => voyage.write("Di", "Ann", "New words, which nobody has approved")
      1 => voyage.withdraw("Di", "Ann")
      2 => voyage.send_back("Di", "Ann", :approved)
      3 => voyage.move("Ed", none)
      4 => voyage.move("Ed", "Mizzen Watch")
      else => voyage.add("Main Watch", "Flo flo@example.com")
    }

    expect stays_shut(voyage)
  })
}

test "a book with no trainees doesn't open, and a trainee can't open one" {
  play(() => {
    expect stays_shut(empty_voyage("Nobody aboard"))
    voyage = voyage_with_just_enough_notes()
    expect voyage.trainee("Ann").send(Server.book.open(voyage.id)) fails e and e.kind is :forbidden
  })
}

test "if a note is withdrawn just as the book opens, only one of those happens" {
  play(() => {
    voyage = voyage_with_just_enough_notes()
    withdrawal = Server.writing.withdraw(voyage.id, voyage.id_of("Ann"), Seen.of("Di thanks Ann."))
    simulate(only: [], () => {
      replies = tasks.map_index(2, i => match i {
        0 => voyage.officer.post_call(Server.book.open(voyage.id))
        else => voyage.trainee("Di").post_call(withdrawal)
      })

      expect replies.count(reply => reply.status() == 200) == 1
    })
  })
}

test "an open book keeps its crew and its notes" {
  play(() => {
    voyage = voyage_with_just_enough_notes()
    voyage.open_book()
    voyage.open_book()  // A second officer's press does no harm.
    settled = "The book is open, so the crew and their watches can't change."
    expect voyage.move("Ann", none) fails e and e.message == settled
    expect voyage.move("Ann", "Main Watch") fails e and e.message == settled
    expect voyage.add("Main Watch", "Flo flo@example.com") fails e and e.message == settled
    expect voyage.officer.send(Server.watches.add(voyage.id, "Galley")) fails e
      and e.message.starts_with("The book is open")

    given = "The book is open, and this note now belongs to Ann."
    expect voyage.write("Bo", "Ann", "I take it back.") fails e and e.message == given
    expect voyage.withdraw("Bo", "Ann") fails e and e.message == given
  })
}

test "a note comes out of an open book with no agreement once a late one has replaced it" {
  play(() => {
    voyage = voyage_with_just_enough_notes()
    voyage.open_book()
    expect voyage.send_back("Di", "Ann", :approved) fails e
      and e.message.starts_with("Ann's page would fall short without this note.")
    expect voyage.note("Di", "Ann").status == :approved
    voyage.fill("Ann", ["Ed"])
    voyage.send_back("Di", "Ann", :approved)
  })
}

test "a writer can't take back a note that the open page could spare, but can one that's waiting" {
  play(() => {
    voyage = voyage_with_just_enough_notes()
    voyage.fill("Ann", ["Ed"])
    voyage.open_book()
    given = "The book is open, and this note now belongs to Ann."
    expect voyage.write("Ed", "Ann", "I take it back.") fails e and e.message == given
    expect voyage.withdraw("Ed", "Ann") fails e and e.message == given

    voyage.write("Ed", "Bo")
    voyage.withdraw("Ed", "Bo")
    expect voyage.note("Ed", "Bo").status is none
  })
}
