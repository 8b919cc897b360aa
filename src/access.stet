// Who may see and do what. Queries and mutations get their rows from these functions, and don't
// test the user themselves.
import calls
import server/backend { User }
import ./roles { Role }
import ./state { State, Voyage }

fn has_officers_rank(user: User) -> Bool { user.role >= Role.officer.rank() }

pub fn check_officers_rank(user: User) {
  if not has_officers_rank(user) { fail calls.forbidden("Only an officer can do that.") }
}

// The voyages that the user has a part in, with their ids.
pub fn voyages(db: State, user: User) -> List<(Text, Voyage)> {
  if has_officers_rank(user) { db.voyages.all().to_list() } else { [] }
}
