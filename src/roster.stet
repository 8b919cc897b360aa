// The trainees who are aboard a voyage, as their shipmates know them.
import calls
import unicode
import ./state { State }

pub data Shipmate { key id: Text, name: Text, watch_id: Text, watch: Text }

// Returns none unless they're aboard.
pub fn find(db: State, voyage_id: Str, id: Str) -> Shipmate? {
  trainee = try db.trainees.get((voyage_id, id))
  watch_id = try trainee.watch_id
  Shipmate {
    id,
    name: trainee.name,
    watch_id,
    watch: db.watches.get((voyage_id, watch_id)) else "",
  }
}

pub fn shipmate(db: State, voyage_id: Str, id: Str) -> Shipmate {
  find(db, voyage_id, id) else fail calls.not_found("That trainee isn't aboard this voyage.")
}

// They're in order of watch, and then of name.
pub fn aboard(db: State, voyage_id: Str) -> List<Shipmate> {
  keys = db.trainees.all().under(voyage_id).keys()
  keys
    .filter_map(key => find(db, voyage_id, key.1))
    .sorted_by(it => (copy it.watch_id, unicode.name_key(it.name)))
}
