import test_tabs { css }
import server/private_rows { Private }
import server/scenarios
import ./main { play }
import ./progress
import ./readiness
import ./roster
import ./sailing { Sailing, empty_voyage, set_sail }
import ./state { Note, Trainee, Verdict }
import ./writing

with scenarios

pub fn suggested(voyage: Sailing, writer: Str) -> List<Text> {
  voyage.trainee(writer).send(Server.writing.desk(voyage.id)).suggested.map(it => copy it.name)
}

test "before anyone has written, everyone is sent to someone different" {
  play(() => {
    voyage = set_sail()
    firsts = ["Ann", "Bo", "Cy", "Di", "Ed"].map(name => copy suggested(voyage, name)[0])
    expect firsts == ["Bo", "Cy", "Di", "Ed", "Ann"]
  })
}

test "those with the fewest notes come first, and nobody is suggested twice" {
  play(() => {
    voyage = set_sail()
    for writer in ["Cy", "Di", "Ed"] { voyage.write(writer, "Bo") }
    for writer in ["Bo", "Di"] { voyage.write(writer, "Cy") }
    voyage.write("Bo", "Di")
    expect suggested(voyage, "Ann") == ["Ed", "Di", "Cy"]

    for about in ["Ed", "Di"] { voyage.write("Ann", about) }
    expect suggested(voyage, "Ann") == ["Cy", "Bo"]
    for about in ["Cy", "Bo"] { voyage.write("Ann", about) }
    expect suggested(voyage, "Ann").is_empty()
  })
}

test "a tie goes to the page that has nothing from the writer's side" {
  play(() => {
    voyage = set_sail()
    for (writer, about) in [("Cy", "Bo"), ("Bo", "Cy"), ("Bo", "Di"), ("Di", "Ed")] {
      voyage.write(writer, about)
    }

    expect suggested(voyage, "Ann")[0] == "Ed"
  })
}

test "a full page that lacks the writer's side is offered before pages that are complete" {
  play(() => {
    var voyage = set_sail()
    voyage.board("Mizzen Watch", ["Flo", "Gus"])
    for about in ["Di", "Ed", "Flo", "Gus"] { voyage.write("Bo", about) }
    for (writer, about) in [("Ed", "Di"), ("Di", "Ed"), ("Gus", "Flo"), ("Flo", "Gus")] {
      voyage.write(writer, about)
      voyage.write("Cy", about)
    }

    for writer in ["Di", "Ed", "Flo", "Gus"] { voyage.write(writer, "Cy") }
    expect suggested(voyage, "Ann") == ["Bo", "Cy", "Flo"]
  })
}

test "a page that the writer would complete is offered before those that they wouldn't help"
    with test_tabs {
  play(() => {
    var voyage = empty_voyage()
    voyage.board("Fore Watch", ["Ann", "Bo", "Cy", "Di", "Ed"])
    voyage.board("Main Watch", ["Flo", "Gus", "Hal"])
    for about in ["Bo", "Cy"] { voyage.fill(about, ["Di", "Ed"]) }
    voyage.fill("Hal", ["Flo", "Gus"])
    voyage.fill("Di", ["Flo", "Gus", "Hal"])
    for about in ["Ed", "Flo", "Gus"] { voyage.fill(about, ["Ann"]) }
    tab = voyage.trainee("Ann").open_tab("/aboard/{voyage.id}")
    expect tab.texts(css(".suggestion h2, .others a")) is ["Hal", "Di", "Bo" | "Cy"]

    voyage.withdraw("Ed", "Bo")
    tab.reload()
    expect tab.texts(css(".suggestion h2, .others a")) == ["Bo", "Hal", "Di"]
  })
}

test "someone who is off the voyage isn't suggested, and their notes don't count" {
  play(() => {
    voyage = set_sail()
    voyage.write("Ed", "Bo")
    expect suggested(voyage, "Ann") == ["Di", "Ed", "Cy"]
    voyage.move("Ed", none)
    expect suggested(voyage, "Ann") == ["Bo", "Cy", "Di"]
  })
}

test "an approved note counts, and one that was sent back doesn't" {
  play(() => {
    voyage = set_sail()
    voyage.fill("Bo", ["Ed"])
    voyage.write("Ed", "Cy")
    expect suggested(voyage, "Ann") == ["Di", "Ed", "Bo"]
    voyage.send_back("Ed", "Cy")
    expect suggested(voyage, "Ann") == ["Di", "Ed", "Cy"]
  })
}

// ## Writing together

test "a watch whose shipmates are tied is spread over them, however often they look"
    with test_tabs {
  play(() => {
    var voyage = set_sail()
    voyage.board("Main Watch", ["Flo"])
    for (writer, about) in [("Ann", "Bo"), ("Bo", "Cy"), ("Cy", "Ann")] {
      voyage.write(writer, about)
    }

    firsts = ["Ann", "Bo", "Cy"].map(writer => {
      tab = voyage.trainee(writer).open_tab("/aboard/{voyage.id}")
      shown = tab.texts(css(".suggestion h2, .others a"))
      tab.reload()
      expect tab.texts(css(".suggestion h2, .others a")) == shown and shown.size == 3
      copy shown[0]
    })

    expect firsts.sorted() == ["Di", "Ed", "Flo"]
    expect suggested(voyage, "Ann") == ["Flo", "Di", "Ed"]
    expect suggested(voyage, "Bo") == ["Ed", "Flo", "Di"]
    expect suggested(voyage, "Cy") == ["Di", "Ed", "Flo"]
  })
}

test "in a blank book, a shipmate's note doesn't change whom anyone else is sent to" {
  play(() => {
    voyage = set_sail()
    voyage.write("Ann", "Bo")
    expect ["Bo", "Cy", "Di", "Ed"].map(name => copy suggested(voyage, name)[0])
      == ["Cy", "Di", "Ed", "Ann"]
  })
}

test "three watches of eight who all write at once fill the book in five rounds" {
  set_time_limit(2m)
  play(() => {
    var voyage = empty_voyage(), reached = List<Int>()
    for watch in ["Fore", "Main", "Mizzen"] {
      for n in 0..8 { voyage.board("{watch} Watch", ["{watch}{n}"]) }
    }

    while not voyage.officer.send(Server.progress.of_book(voyage.id)).is_ready {
      firsts = voyage.clients.keys().map(writer => (copy writer, copy suggested(voyage, writer)[0]))
      reached.push(Set.of(firsts.map(it => copy it.1)).size)
      for (writer, about) in firsts { voyage.fill(about, [writer]) }
    }

    expect reached[0] == 24 and reached[1] >= 16 and reached.size <= 5
  })
}

// ## Crews of every shape

// Voyage "v", with a watch of each size.
fn crew_of(sizes: [Int]) -> State {
  var db = State {}
  for watch, size in sizes {
    for n in 0..size {
      name = state.UserName.of("{watch}-{n.zero_pad(2)}") else panic("that's a fair name")
      db.trainees.put(("v", name), Trainee { name, watch_id: "{watch}" })
    }
  }

  db
}

fn put_note(edit db: State, writer: Shipmate, about: Shipmate, verdict: Verdict = :approved) {
  db.notes.put(("v", about.id, writer.id), Note { words: Private(writer.id, "Thanks"), verdict })
}

// Returns how many different people each round went to, until the book was ready.
fn write_in_rounds(sizes: [Int]) -> List<Int> {
  var db = crew_of(sizes)
  crew = roster.aboard(db, "v")
  var reached = List<Int>()
  while not readiness.is_ready(db, "v") {
    firsts = crew.map(writer => copy for_writer(db, "v", crew, writer)[0])
    reached.push(Set.of(firsts.map(it => copy it.id)).size)
    for i, writer in crew { put_note(edit db, writer, firsts[i]) }
  }

  reached
}

test "a crew that writes in rounds fills the book in six, whatever its size" {
  set_time_limit(2m)
  (watches, size, step) = (each(2, 3, 4), each(2, 3, 5, 8, 11, 16), each(0, 1))
  sizes = List.filled_by(watches, i => size + step * [0, 2, 1, 0][i])
  reached = write_in_rounds(sizes)
  expect reached[0] == sizes.sum() and reached.size <= 6
}

expect write_in_rounds([7, 9, 8]).size <= 6

test "a watch is spread evenly over any number of tied shipmates, wherever it is in the roster" {
  (writers, tied, is_first) = (each(2..9), each(1..9), each(true, false))
  var db = crew_of(if is_first { [writers, tied] } else { [tied, writers] })
  crew = roster.aboard(db, "v")
  watch = crew.filter(it => (it.watch_id == "0") == is_first)
  for i, writer in watch { put_note(edit db, writer, watch[(i + 1) % writers]) }

  firsts = watch.map(writer => copy for_writer(db, "v", crew, writer)[0])
  shares = crew.filter(it => not watch.has(it)).map(about => firsts.count(it => it == about))
  expect shares.sum() == writers
    and shares.all(it => writers / tied <= it <= writers.ceil_div(tied))
}

// A page's notes from its own watch and from the other, and whether it's in the writer's watch.
data Page { inside: Int, outside: Int, is_watchmate: Bool }

fn any_page() -> Page {
  Page { inside: each(0..=3), outside: each(0..=3), is_watchmate: each(true, false) }
}

// The least number of further notes that would complete a page, found by trying them.
pub fn further_notes(inside: Int, outside: Int) -> Int {
  var least = 3
  for more_inside in 0..=3 {
    for more_outside in 0..=3 {
      (ins, outs) = (inside + more_inside, outside + more_outside)
      if ins > 0 and outs > 0 and ins + outs >= 3 { least = min(least, more_inside + more_outside) }
    }
  }

  least
}

fn Page.is_helped(self) -> Bool {
  after = if @is_watchmate {
    further_notes(@inside + 1, @outside)
  } else {
    further_notes(@inside, @outside + 1)
  }

  after < further_notes(@inside, @outside)
}

test "of any two pages after the first, one that's helped leads, and then one with fewer notes" {
  pages = [any_page(), any_page()]
  var db = crew_of([6, 6])
  crew = roster.aboard(db, "v")
  (writer, blank) = (copy crew[0], copy crew[6])
  owners = List.filled_by(2, i => copy crew[if pages[i].is_watchmate { 1 + i } else { 7 + i }])
  for about in crew[1..] {
    if about != blank and not owners.has(about) { put_note(edit db, writer, about) }
  }

  for i, page in pages {
    (own, other) = if page.is_watchmate { (3, 9) } else { (9, 3) }
    for it in crew[own..][..page.inside] + crew[other..][..page.outside] {
      put_note(edit db, it, owners[i])
    }
  }

  ranks = for_writer(db, "v", crew, writer).map(it => {
    page = if owners.find(it) is some(i) {
      pages[i]
    } else {
      Page { inside: 0, outside: 0, is_watchmate: false }
    }

    (not page.is_helped(), page.inside + page.outside)
  })

  expect ranks.size == 3 and ranks == ranks.sorted()
}
