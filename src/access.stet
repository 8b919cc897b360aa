// Who may see and do what. Each export starts by asking for the caller's part in a voyage, and
// doesn't test the user itself.
import calls
import server/backend { Tx, User }
import ./roles { Role }
import ./state { State, Voyage }

pub type Part = officer | trainee

// Trainees often come back as officers. On their old voyage they're still a trainee, or they could
// read their shipmates' pages.
fn part_in(db: State, user: User, voyage_id: Str) -> Part? {
  match db.trainees.get((voyage_id, user.id)) {
    some(trainee) => if trainee.watch_id is none { none } else { :trainee }
    none => if user.role >= Role.officer.rank() { :officer } else { none }
  }
}

// The voyages that the user has a part in, with their ids.
pub fn voyages(db: State, user: User) -> List<(Text, Voyage, Part)> {
  db.voyages.all().to_list().filter_map(((id, voyage)) => (id, voyage, try part_in(db, user, id)))
}

// A stranger gets this too, so that they can't tell which voyages exist.
fn no_such_voyage() -> calls.CallError {
  calls.not_found("You aren't aboard that voyage, or it has been deleted.")
}

// The caller, as an officer of one voyage. Only this module can make one.
pub check Officer { pub readonly voyage_id: Text, pub readonly voyage: Voyage }

pub fn officer(db: State, user: User, voyage_id: Str) -> Officer {
  find_officer(db, user.id, user.role, voyage_id)
}

// The same, for a change that isn't given a `User`.
pub fn acting_officer(db: State, tx: Tx, voyage_id: Str) -> Officer {
  find_officer(db, tx.user_id, tx.role, voyage_id)
}

fn find_officer(db: State, user_id: Str, rank: Int, voyage_id: Str) -> Officer {
  if rank < Role.officer.rank() { fail calls.forbidden("Only an officer can do that.") }
  voyage = db.voyages.get(voyage_id) else fail no_such_voyage()
  if db.trainees.has((voyage_id, user_id)) {
    fail calls.forbidden("You sailed as a trainee on this voyage, so you can't be its officer.")
  }

  Officer { voyage_id, voyage }
}
