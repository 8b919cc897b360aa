// How many pages still need notes, as a writer is told it.
part proofs/pages_left

import ../share/gaps
import ./counted_notes
import ./readiness
import ./roster { Shipmate }
import ./state { NoteKey, State }

// ## The rule

// Three of the crew have a note about them that's waiting or approved, including one in their own
// watch and one outside it.
pub spec fn has_enough(db: State, voyage_id: Str, crew: [Shipmate], about: Shipmate) -> Bool {
  writers = crew.filter(it => {
    db.notes.row((voyage_id, about.id, it.id))?.verdict is some(:waiting | :approved)
  })

  writers.size >= 3
    and (any it in writers { it.watch_id == about.watch_id })
    and (any it in writers { it.watch_id != about.watch_id })
}

// ## The code

// The writer's own page is left out. Otherwise they could watch the number fall, and tell that
// someone had written about them.
pub fn for_writer(db: State, voyage_id: Str, crew: [Shipmate], writer_id: Str) -> Size {
  claim result == crew.count(it => it.id != writer_id and not has_enough(db, voyage_id, crew, it))

  crew.count(it => it.id != writer_id and needs_notes(db, voyage_id, crew, it))
}

fn needs_notes(db: State, voyage_id: Str, crew: [Shipmate], about: Shipmate) -> Bool {
  claim result == not has_enough(db, voyage_id, crew, about)

  watches = counted_notes.watches_of_writers(db, voyage_id, crew, about.id)
  not gaps.of(about.watch_id, watches).is_empty()
}
