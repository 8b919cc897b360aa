// The list of voyages, and setting one up.
import calls { Edit }
import server/backend { Tx, User }
import ./access
import ./review
import ./state { NoteKey, State, Voyage }

pub type Details = state.VoyageDetails

// `waiting` counts the notes for an officer to read, and is always 0 for a trainee.
pub data ListedVoyage {
  key id: Text,
  details: Details,
  part: access.Part,
  is_open: Bool,
  waiting: Size,
}

// The latest to arrive comes first.
export query list(user: User, db: State) -> List<ListedVoyage> {
  listed = access.voyages(db, user).map(((id, voyage, part)) => ListedVoyage {
    id,
    details: voyage.details,
    part,
    is_open: voyage.is_open,
    waiting: if part is :officer { count_waiting(db, access.officer(db, user, id)) } else { 0 },
  })

  listed.sorted_by(voyage => voyage.details.arrives).reversed()
}

fn count_waiting(db: State, officer: access.Officer) -> Size {
  review.keys_in(db, officer, :waiting).size
}

// A three-masted ship names its watches after its masts. An officer can change them.
const usual_watches: List<state.Title> = ["Fore Watch", "Main Watch", "Mizzen Watch"]

export mutation create(user: User, edit db: State, edit tx: Tx, details: Details) -> Text {
  id = tx.new_id()
  db.voyages.insert(id, Voyage { details })
  _ = access.officer(db, user, id)  // A refusal undoes the line above.
  for name in usual_watches { db.watches.insert((id, tx.new_id()), name) }
  id
}

// What's at the top of each of an officer's screens.
pub data Heading { details: Details, is_open: Bool, has_notes: Bool, waiting: Size }

export query heading(user: User, db: State, id: Text) -> Heading {
  officer = access.officer(db, user, id)
  Heading {
    details: officer.voyage.details,
    is_open: officer.voyage.is_open,
    has_notes: db.notes.count_under(id) > 0,
    waiting: count_waiting(db, officer),
  }
}

export mutation update(user: User, edit db: State, id: Text, change: Edit<Details>) -> Details {
  voyage = access.officer(db, user, id).voyage
  details = change.over(voyage.details)
  db.voyages.put(id, Voyage { ..voyage, details })
  details
}

// For a voyage that was started by mistake. Its trainees keep their accounts.
export mutation delete(user: User, edit db: State, id: Text) {
  // Nobody's words are lost with it.
  claim if succeeds {
    every key: NoteKey { key.0 != id or old db.notes.row(key) is none }
  }

  voyage = access.officer(db, user, id).voyage
  if voyage.is_open or db.notes.count_under(id) > 0 {
    fail calls.invalid("Trainees have written notes for this voyage, so it can't be deleted.")
  }

  db.voyages.remove(id)
  _ = db.watches.remove_range(:under(id))
  spec trainees_before = db.trainees
  _ = db.trainees.remove_range(:under(id))

  // The other voyages keep their crews.
  prove every key: (Text, Text) {
    key.0 == id or db.trainees.row(key) == trainees_before.row(key)
  }
}
