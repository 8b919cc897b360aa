// How many pages still need notes, as a writer is told it.
import ../share/gaps
import ./roster { Shipmate }
import ./state { State }
import ./suggestions

// The writer's own page is left out. Otherwise they could watch the number fall, and tell that
// someone had written about them.
pub fn for_writer(db: State, voyage_id: Str, crew: [Shipmate], writer_id: Str) -> Size {
  crew.count(it => it.id != writer_id and needs_notes(db, voyage_id, crew, it))
}

fn needs_notes(db: State, voyage_id: Str, crew: [Shipmate], about: Shipmate) -> Bool {
  watches = suggestions.watches_of_writers(db, voyage_id, crew, about.id)
  not gaps.of(about.watch_id, watches).is_empty()
}
