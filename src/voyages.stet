// The list of voyages, and setting one up.
import server/backend { Tx, User }
import ./access
import ./state { State, Voyage }

pub type Details = state.VoyageDetails

pub data ListedVoyage { key id: Text, details: Details }

// The latest to arrive comes first.
export query list(user: User, db: State) -> List<ListedVoyage> {
  access.voyages(db, user)
    .map(((id, voyage)) => ListedVoyage { id, details: voyage.details })
    .sorted_by(voyage => voyage.details.arrives)
    .reversed()
}

export mutation create(user: User, edit db: State, edit tx: Tx, details: Details) -> Text {
  access.check_officers_rank(user)
  id = tx.new_id()
  db.voyages.insert(id, Voyage { details })
  id
}
