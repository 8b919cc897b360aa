// The list of voyages, and setting one up.
import calls { Edit }
import server/backend { Tx, User }
import ./access
import ./review
import ./state { State, Voyage }

pub type Details = state.VoyageDetails

pub data ListedVoyage { key id: Text, details: Details, part: access.Part }

// The latest to arrive comes first.
export query list(user: User, db: State) -> List<ListedVoyage> {
  access.voyages(db, user)
    .map(((id, voyage, part)) => ListedVoyage { id, details: voyage.details, part })
    .sorted_by(voyage => voyage.details.arrives)
    .reversed()
}

// A three-masted ship names its watches after its masts. An officer can change them.
const usual_watches: List<state.Title> = ["Fore Watch", "Main Watch", "Mizzen Watch"]

export mutation create(user: User, edit db: State, edit tx: Tx, details: Details) -> Text {
  id = tx.new_id()
  db.voyages.insert(id, Voyage { details })
  _ = access.officer(db, user, id)  // A refusal undoes the line above.
  for name in usual_watches { db.watches.insert((id, tx.new_id()), name) }
  id
}

// What's at the top of each of an officer's screens.
pub data Heading { details: Details, is_open: Bool, waiting: Size }

export query heading(user: User, db: State, id: Text) -> Heading {
  officer = access.officer(db, user, id)
  Heading {
    details: officer.voyage.details,
    is_open: officer.voyage.is_open,
    waiting: review.keys_in(db, officer, :waiting).size,
  }
}

export mutation update(user: User, edit db: State, id: Text, change: Edit<Details>) -> Details {
  voyage = access.officer(db, user, id).voyage
  details = change.over(voyage.details)
  db.voyages.put(id, Voyage { ..voyage, details })
  details
}
