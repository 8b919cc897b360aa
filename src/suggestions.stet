// Whom a trainee should write about next.
import ./access { Trainee }
import ../share/gaps
import ./roster { Shipmate }
import ./state { State }

// A shipmate whom the writer hasn't written about. `needs_their_side` says that the page has no
// note yet from the writer's side, whether that's the shipmate's own watch or the others.
data Candidate { shipmate: Shipmate, notes: Size, is_short: Bool, needs_their_side: Bool }

// The first has the fewest notes, and up to two more follow. The counts stay on the server, so that
// nobody is known as the one with no notes.
pub fn for_writer(db: State, writer: Trainee) -> List<Shipmate> {
  all = candidates(db, writer)
  first = most_overlooked(all) else return []
  others = runners_up(all.filter(it => it.shipmate.id != first.shipmate.id))
  [first.shipmate] + others.map(it => copy it.shipmate)
}

fn most_overlooked(all: [Candidate]) -> Candidate? {
  claim (result is none) == all.is_empty()
  claim if result is some(first) {
    all.has(first) and every other in all { first.notes <= other.notes }
  }

  fewest = try all.map(it => it.notes).min()
  tied = all.filter(it => it.notes == fewest)
  tied.first_where(it => it.needs_their_side) else tied.first()
}

// A page can have plenty of notes and still hold the book shut, if they're all from one side. Going
// by the count alone would offer it last.
fn runners_up(rest: [Candidate]) -> List<Candidate> {
  var sorted = rest.sorted_by(it => {
    (not (it.is_short or it.needs_their_side), it.notes, not it.needs_their_side)
  })

  sorted.truncate(2)
  sorted
}

// These start with whoever follows the writer in the roster. Ties keep that order, so a crew that
// all sits down at once is each sent to someone different.
fn candidates(db: State, writer: Trainee) -> List<Candidate> {
  crew = roster.aboard(db, writer.voyage_id)
  place = crew.find_where(it => it.id == writer.id) else panic("a Trainee is aboard")
  (crew[place + 1..] + crew[..place])
    .filter(it => not db.notes.has((writer.voyage_id, it.id, writer.id)))
    .map(it => candidate(db, writer.voyage_id, it, crew[place].watch_id))
}

// A note that's waiting counts, or everyone would be sent to the same page until an officer came.
fn candidate(db: State, voyage_id: Str, shipmate: Shipmate, writers_watch: Str) -> Candidate {
  var watches = List<Text?>()
  for row in db.notes.all().under((voyage_id, shipmate.id)) {
    if row.read(note => note.verdict is :sent_back(_)) { continue }
    if db.watch_of(voyage_id, row.key().2) is some(watch_id) { watches.push(watch_id) }
  }

  lacks = gaps.of(shipmate.watch_id, watches)
  is_watchmate = shipmate.watch_id == writers_watch
  Candidate {
    shipmate,
    notes: watches.size,
    is_short: lacks.notes > 0,
    needs_their_side: if is_watchmate { lacks.own_watch } else { lacks.other_watch },
  }
}
