// Opening the book.
import calls
import server/backend { User }
import ./access
import ./readiness
import ./state { State, Voyage }

// The pages are counted again here, since a note may have been withdrawn since the officer looked.
export mutation open(user: User, edit db: State, voyage_id: Text) {
  // The rules would let this refuse everything. An officer can always open a book that's ready.
  claim succeeds
    == (old db.voyages.row(voyage_id) is not none
      and access.is_officer_of(old db, voyage_id, user.id, user.role)
      and (old db.is_open(voyage_id) or readiness.is_full_book(old db, voyage_id)))
  claim if succeeds { db.voyages.row(voyage_id)?.is_open == true }

  voyage = access.officer(db, user, voyage_id).voyage
  if voyage.is_open { return }  // Another officer was first, and a page may be short by now.
  if not readiness.is_ready(db, voyage_id) {
    fail calls.invalid(
      "The book can't open yet. Every trainee needs approved notes from three people, including someone in their own watch and someone outside it."
    )
  }

  db.voyages.put(voyage_id, Voyage { ..voyage, is_open: true })
  proof readiness.pages_are_as_they_were(old db, db)
}
