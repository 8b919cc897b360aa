// A trainee's place on a voyage, and who may be given one.
import calls
import server/backend { Tx }
import server/members
import ./crew_list
import ./names
import ./roles { Role }
import ./roster
import ./state { State, Trainee }
import ./watches

// What an officer can change about a trainee. They have no watch once they're off the voyage.
pub data Berth { name: state.UserName, watch_id: Text? }

pub fn Berth.new(trainee: Trainee) -> Berth {
  Berth { name: trainee.name, watch_id: trainee.watch_id }
}

pub fn saved_trainee(db: State, voyage_id: Str, id: Str) -> Trainee {
  db.trainees.get((voyage_id, id)) else fail calls.not_found("They aren't on this voyage.")
}

// Writers go by names, so two that are the same would send a note to the wrong page.
fn check_name_is_free(db: State, voyage_id: Str, id: Str, name: Str) {
  for other in roster.aboard(db, voyage_id) {
    if other.id != id and names.are_alike(other.name, name) {
      fail calls.invalid(
        "Someone called {other.name} is already aboard. Add a surname or a nickname."
      )
    }
  }
}

fn check_is_no_officer(account: members.Member) {
  if account.role >= Role.officer.rank() {
    fail crew_list.refusal("{account.name} is an officer, and can't be a trainee too.")
  }
}

// For an account that's about to be added or invited. The refusal quotes `address` as it was typed.
pub fn check_may_sail(account: members.Member, address: Str) {
  check_is_no_officer(account)
  if account.disabled {
    fail crew_list.refusal("{address} has been disabled. Enable it under People first.")
  }
}

pub fn save(edit db: State, tx: Tx, voyage_id: Str, id: Str, berth: Berth) {
  account = tx.members.get(id)
    else fail calls.invalid("Their invitation has been withdrawn. Add them to a watch again.")
  if db.is_open(voyage_id) and berth.watch_id != db.watch_of(voyage_id, id) {
    fail calls.invalid("The book is open, so the crew and their watches can't change.")
  }

  if berth.watch_id is some(watch_id) {
    if db.watch_of(voyage_id, id) is none { check_is_no_officer(account) }
    _ = watches.name_of(db, voyage_id, watch_id)
    check_name_is_free(db, voyage_id, id, berth.name)
  }

  db.trainees.put((voyage_id, id), Trainee { name: berth.name, watch_id: berth.watch_id })
}
