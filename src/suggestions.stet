// Whom a trainee should write about next.
part proofs/suggestions

import ../share/gaps
import ./counted_notes
import ./roster { Shipmate }
import ./state { NoteKey, State }

// A shipmate whom the writer hasn't written about. `needs_their_side` says that the page has no
// note yet from the writer's side, whether that's the shipmate's own watch or the others.
// `is_helped` says that it would need fewer further notes once it had the writer's.
data Candidate { shipmate: Shipmate, notes: Size, is_helped: Bool, needs_their_side: Bool }

// ## The rule

spec fn is_unwritten(db: State, voyage_id: Str, writer_id: Str, about_id: Str) -> Bool {
  about_id != writer_id and db.notes.row((voyage_id, about_id, writer_id)) is none
}

// How many of the crew have a note about them that's waiting or approved.
spec fn notes_about(db: State, voyage_id: Str, crew: [Shipmate], about_id: Str) -> Int {
  crew.count(writer => {
    db.notes.row((voyage_id, about_id, writer.id))?.verdict is some(:waiting | :approved)
  })
}

// Only shipmates whom the writer hasn't written about are suggested. If there's any such shipmate,
// the first is one with the fewest notes.
pub spec fn favors_the_overlooked(
  db: State,
  voyage_id: Str,
  crew: [Shipmate],
  writer_id: Str,
  suggested: [Shipmate],
) -> Bool {
  (every it in suggested {
    crew.has(it) and is_unwritten(db, voyage_id, writer_id, it.id)
  })
    and (every other in crew {
      if is_unwritten(db, voyage_id, writer_id, other.id) {
        suggested.first() is some(first)
          and notes_about(db, voyage_id, crew, first.id)
            <= notes_about(db, voyage_id, crew, other.id)
      }
    })
}

// ## The code

// The first has the fewest notes, and up to two more follow. The counts stay on the server, so that
// nobody is known as the one with no notes.
pub fn for_writer(db: State, voyage_id: Str, crew: [Shipmate], writer: Shipmate) -> List<Shipmate> {
  claim favors_the_overlooked(db, voyage_id, crew, writer.id, result)

  choose(spread(candidates(db, voyage_id, crew, writer), in_turn(crew, writer.id)))
}

fn Candidate.standing(self) -> (Size, Bool) { (@notes, @needs_their_side) }

// Orders each group who are tied. If every writer began with the next of them in the roster, a
// whole watch would reach the same one. So a writer skips one of the tied for each shipmate whom
// they passed on the way there. That takes nothing from the notes but who is tied.
fn spread(all: [Candidate], shipmates: [Shipmate]) -> List<Candidate> {
  claim every it in result { all.has(it) }
  claim every it in all { result.has(it) }

  var ordered = List<Candidate>()
  for nearest in all {
    if ordered.any(it => it.standing() == nearest.standing()) { continue }
    tied = all.filter(it => it.standing() == nearest.standing())
    passed = shipmates.find(nearest.shipmate) else panic("a candidate is a shipmate")
    start = passed % tied.size
    ordered.append(tied[start..] + tied[..start])
  }

  ordered
}

fn choose(all: [Candidate]) -> List<Shipmate> {
  claim every it in result {
    any one in all { one.shipmate == it }
  }

  claim all.is_empty() or any first in all {
    result.first() == first.shipmate and every other in all { first.notes <= other.notes }
  }

  first = most_overlooked(all) else return []
  others = runners_up(all.filter(it => it.shipmate.id != first.shipmate.id))
  [first.shipmate] + others.map(it => copy it.shipmate)
}

fn most_overlooked(all: [Candidate]) -> Candidate? {
  claim (result is none) == all.is_empty()
  claim if result is some(first) {
    all.has(first) and every other in all { first.notes <= other.notes }
  }

  fewest = try all.map(it => it.notes).min()
  tied = all.filter(it => it.notes == fewest)
  tied.first_where(it => it.needs_their_side) else tied.first()
}

// A page can have plenty of notes and still hold the book shut, if they're all from one side. Going
// by the count alone would offer it last.
fn runners_up(rest: [Candidate]) -> List<Candidate> {
  claim every it in result { rest.has(it) }

  var sorted = rest.sorted_by(it => (not it.is_helped, it.notes, not it.needs_their_side))
  sorted.truncate(2)
  sorted
}

// These start with whoever follows the writer in the roster, so in a blank book everyone is sent to
// someone different.
fn in_turn(crew: [Shipmate], writer_id: Str) -> List<Shipmate> {
  claim every it in result { crew.has(it) and it.id != writer_id }
  claim every it in crew { it.id == writer_id or result.has(it) }

  place = crew.find_where(it => it.id == writer_id) else panic("the writer is aboard")
  (crew[place..] + crew[..place]).filter(it => it.id != writer_id)
}

fn candidates(db: State, voyage_id: Str, crew: [Shipmate], writer: Shipmate) -> List<Candidate> {
  in_turn(crew, writer.id)
    .filter(it => not db.notes.has((voyage_id, it.id, writer.id)))
    .map(it => candidate(db, voyage_id, crew, it, writer.watch_id))
}

fn candidate(
  db: State,
  voyage_id: Str,
  crew: [Shipmate],
  shipmate: Shipmate,
  writers_watch: Str,
) -> Candidate {
  claim result.shipmate == shipmate
    and result.notes == notes_about(db, voyage_id, crew, shipmate.id)

  watches = counted_notes.watches_of_writers(db, voyage_id, crew, shipmate.id)
  lacks = gaps.of(shipmate.watch_id, watches)
  is_watchmate = shipmate.watch_id == writers_watch
  Candidate {
    shipmate,
    notes: watches.size,
    is_helped: lacks.after_note(is_watchmate).notes_needed() < lacks.notes_needed(),
    needs_their_side: if is_watchmate { lacks.own_watch } else { lacks.other_watch },
  }
}
