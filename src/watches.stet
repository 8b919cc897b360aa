// An officer names a voyage's watches.
import calls { Edit }
import server/backend { Tx, User }
import ./access
import ./names
import ./state { State }

pub type WatchName = state.Title

pub fn name_of(db: State, voyage_id: Str, watch_id: Str) -> WatchName {
  db.watches.get((voyage_id, watch_id)) else fail calls.not_found("That watch has been removed.")
}

fn check_name_is_free(db: State, voyage_id: Str, watch_id: Str, name: Str) {
  for (key, other) in db.watches.all().under(voyage_id).to_list() {
    if key.1 != watch_id and names.are_alike(other, name) {
      fail calls.invalid("There's already a watch called {other}.")
    }
  }
}

export mutation add(user: User, edit db: State, edit tx: Tx, voyage_id: Text, name: WatchName) {
  if access.officer(db, user, voyage_id).voyage.is_open {
    fail calls.invalid("The book is open, so nobody could join a new watch.")
  }

  id = tx.new_id()
  check_name_is_free(db, voyage_id, id, name)
  db.watches.insert((voyage_id, id), name)
}

export mutation rename(
  user: User,
  edit db: State,
  voyage_id: Text,
  id: Text,
  name: Edit<WatchName>,
) -> WatchName {
  _ = access.officer(db, user, voyage_id)
  new_name = name.over(name_of(db, voyage_id, id))
  check_name_is_free(db, voyage_id, id, new_name)
  db.watches.put((voyage_id, id), new_name)
  new_name
}

export mutation remove(user: User, edit db: State, voyage_id: Text, id: Text) {
  _ = access.officer(db, user, voyage_id)
  name = name_of(db, voyage_id, id)
  if db.trainees.all().under(voyage_id).values().any(trainee => trainee.watch_id == id) {
    fail calls.invalid("{name} still has trainees in it. Move them to another watch first.")
  }

  db.watches.remove((voyage_id, id))
}
