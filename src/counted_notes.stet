// Which notes count while the book is being written, both for suggestions and for the number of
// pages that are left. Opening the book goes by readiness.stet, where only approved notes do.
import ./roster { Shipmate }
import ./state { NoteKey, State }

// A note that's waiting counts, or everyone would be sent to the same page until an officer came.
pub fn is_counted(db: State, key: NoteKey) -> Bool {
  db.notes.read(key, note => note.verdict is not :sent_back(_)) == true
}

// The watch of each of the crew whose note about them counts.
pub fn watches_of_writers(
  db: State,
  voyage_id: Str,
  crew: [Shipmate],
  about_id: Str,
) -> List<Text?> {
  crew.filter(it => is_counted(db, (voyage_id, about_id, it.id))).map(it => some(copy it.watch_id))
}
