// Each trainee's page of their shipmates' words.
import server/backend { User }
import ./access
import ./readiness
import ./roster { Shipmate }
import ./state { State }

pub data SignedNote { writer: Shipmate, text: Text }
pub data Page { trainee: Shipmate, notes: List<SignedNote> }

fn page(db: State, user: User, voyage_id: Str, trainee: Shipmate) -> Page {
  notes = readiness.writers_for(db, voyage_id, trainee.id).filter_map(writer_id => SignedNote {
    writer: try roster.find(db, voyage_id, writer_id),
    text: (try access.read_note(db, user, (voyage_id, trainee.id, writer_id))).text,
  })

  Page { trainee, notes: notes.sorted_by(note => copy note.writer.name) }
}

// The caller's own page, which is none until the book opens. There's no way to ask for another's.
export query mine(user: User, db: State, voyage_id: Text) -> Page? {
  reader = access.trainee(db, user, voyage_id)
  if not reader.voyage.is_open { return none }
  page(db, user, voyage_id, roster.shipmate(db, voyage_id, reader.id))
}

// An officer can look at a page before the book opens too.
export query one(user: User, db: State, voyage_id: Text, trainee_id: Text) -> Page {
  _ = access.officer(db, user, voyage_id)
  page(db, user, voyage_id, roster.shipmate(db, voyage_id, trainee_id))
}

export query all(user: User, db: State, voyage_id: Text) -> List<Page> {
  _ = access.officer(db, user, voyage_id)
  roster.aboard(db, voyage_id).map(trainee => page(db, user, voyage_id, trainee))
}
