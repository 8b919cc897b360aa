// Opening the book.
import calls
import server/backend { User }
import ./access
import ./readiness
import ./state { State, Voyage }

// The pages are counted again here, since a note may have been withdrawn since the officer looked.
export mutation open(user: User, edit db: State, voyage_id: Text) {
  voyage = access.officer(db, user, voyage_id).voyage
  if not readiness.is_ready(db, voyage_id) {
    fail calls.invalid(
      "The book can't open yet. Every trainee needs approved notes from three people, including someone in their own watch and someone outside it."
    )
  }

  db.voyages.put(voyage_id, Voyage { ..voyage, is_open: true })
}
