// Whom a trainee should write about next.
part proofs/suggestions

import ../share/gaps
import ./counted_notes
import ./roster { Shipmate }
import ./state { NoteKey, State }

// ## The rule

spec fn is_unwritten(db: State, voyage_id: Str, writer_id: Str, about_id: Str) -> Bool {
  about_id != writer_id and db.notes.row((voyage_id, about_id, writer_id)) is none
}

// How many of the crew have a note about them that's waiting or approved.
spec fn notes_about(db: State, voyage_id: Str, crew: [Shipmate], about_id: Str) -> Int {
  crew.count(writer => {
    db.notes.row((voyage_id, about_id, writer.id))?.verdict is some(:waiting | :approved)
  })
}

// Only shipmates whom the writer hasn't written about are suggested. If there's any such shipmate,
// the first is one with the fewest notes.
pub spec fn favors_the_overlooked(
  db: State,
  voyage_id: Str,
  crew: [Shipmate],
  writer_id: Str,
  suggested: [Shipmate],
) -> Bool {
  (every it in suggested {
    crew.has(it) and is_unwritten(db, voyage_id, writer_id, it.id)
  })
    and (every other in crew {
      if is_unwritten(db, voyage_id, writer_id, other.id) {
        suggested.first() is some(first)
          and notes_about(db, voyage_id, crew, first.id)
            <= notes_about(db, voyage_id, crew, other.id)
      }
    })
}

// ## The code

// A shipmate whom the writer hasn't written about.
data Candidate {
  shipmate: Shipmate,
  notes: Size,

  // The page has no note yet from the writer's side, whether that's its own watch or the others.
  needs_their_side: Bool,

  // The page would need fewer further notes once it had the writer's.
  is_helped: Bool,

  // How many shipmates the writer passes to reach them, going down the roster and round again.
  distance: Int,
}

// The first has the fewest notes, and up to two more follow. The counts stay on the server, so that
// nobody is known as the one with no notes.
pub fn for_writer(db: State, voyage_id: Str, crew: [Shipmate], writer: Shipmate) -> List<Shipmate> {
  claim favors_the_overlooked(db, voyage_id, crew, writer.id, result)

  choose(candidates(db, voyage_id, crew, writer))
}

// The whole order of suggestions is here. It doesn't depend on the order of `all`.
fn choose(all: [Candidate]) -> List<Shipmate> {
  claim every it in result {
    any one in all { one.shipmate == it }
  }

  claim all.is_empty() or any first in all {
    result.first() == first.shipmate and every other in all { first.notes <= other.notes }
  }

  ranked = all.sorted_by(it => (it.notes, not it.needs_their_side, it.turn_in_tie(all)))
  first = ranked.first() else return []

  // A page can have plenty of notes and still hold the book shut, if they're all from one side. So
  // after the first, those that the writer would help move ahead, and otherwise keep their order.
  var others = ranked[1..].sorted_by(it => not it.is_helped)
  others.truncate(2)
  [first.shipmate] + others.map(it => copy it.shipmate)
}

// Those who are tied take turns by their distance, so in a blank book everyone is sent to someone
// different. But if every writer began with the nearest, a whole watch would reach the same one. So
// a writer skips one of the tied for each shipmate whom they pass on the way to the nearest.
fn Candidate.turn_in_tie(self, all: [Candidate]) -> Int {
  distances = all.filter_map(it => {
    if it.notes == @notes and it.needs_their_side == @needs_their_side { it.distance } else { none }
  })

  skipped = distances.min() else panic("a candidate is tied with itself")
  (distances.count(it => it < @distance) - skipped).floor_mod(distances.size)
}

fn candidates(db: State, voyage_id: Str, crew: [Shipmate], writer: Shipmate) -> List<Candidate> {
  require any it in crew { it.id == writer.id }
  claim never panics  // The proof that suggestions keep secrets needs this.

  crew
    .filter(it => it.id != writer.id and not db.notes.has((voyage_id, it.id, writer.id)))
    .map(it => candidate(db, voyage_id, crew, it, writer))
}

fn candidate(
  db: State,
  voyage_id: Str,
  crew: [Shipmate],
  shipmate: Shipmate,
  writer: Shipmate,
) -> Candidate {
  claim result.shipmate == shipmate
    and result.notes == notes_about(db, voyage_id, crew, shipmate.id)

  watches = counted_notes.watches_of_writers(db, voyage_id, crew, shipmate.id)
  lacks = gaps.of(shipmate.watch_id, watches)
  is_watchmate = shipmate.watch_id == writer.watch_id
  Candidate {
    shipmate,
    notes: watches.size,
    needs_their_side: if is_watchmate { lacks.own_watch } else { lacks.other_watch },
    is_helped: lacks.after_note(is_watchmate).notes_needed() < lacks.notes_needed(),
    distance: (place_in(crew, shipmate) - place_in(crew, writer) - 1).floor_mod(crew.size),
  }
}

fn place_in(crew: [Shipmate], trainee: Shipmate) -> Int {
  crew.find_where(it => it.id == trainee.id) else panic("they're aboard")
}
