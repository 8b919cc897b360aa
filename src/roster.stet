// The trainees who are aboard a voyage, as their shipmates know them.
import calls
import unicode
import ./access
import ./state { State }

pub data Shipmate { key id: Text, name: Text, watch_id: Text, watch: Text }

// They're aboard, with this name and this watch.
pub spec fn is_as_saved(db: State, voyage_id: Str, shipmate: Shipmate) -> Bool {
  db.trainees.row((voyage_id, shipmate.id)) is some(saved)
    and saved.name == shipmate.name
    and saved.watch_id == shipmate.watch_id
    and shipmate.watch == (db.watches.row((voyage_id, shipmate.watch_id)) else "")
}

// Returns none unless they're aboard.
pub fn find(db: State, voyage_id: Str, id: Str) -> Shipmate? {
  claim (result is not none) == access.is_aboard(db, voyage_id, id)
  claim if result is some(found) { found.id == id and is_as_saved(db, voyage_id, found) }

  trainee = try db.trainees.get((voyage_id, id))
  watch_id = try trainee.watch_id
  Shipmate {
    id,
    name: trainee.name,
    watch_id,
    watch: db.watches.get((voyage_id, watch_id)) else "",
  }
}

pub fn shipmate(db: State, voyage_id: Str, id: Str) -> Shipmate {
  find(db, voyage_id, id) else fail calls.not_found("That trainee isn't aboard this voyage.")
}

// They're in order of watch, and then of name.
pub fn aboard(db: State, voyage_id: Str) -> List<Shipmate> {
  claim every shipmate in result { is_as_saved(db, voyage_id, shipmate) }
  claim every id: Text {
    if access.is_aboard(db, voyage_id, id) {
      any shipmate in result { shipmate.id == id }
    }
  }

  claim result.all_distinct(shipmate => shipmate.id)

  keys = db.trainees.all().under(voyage_id).keys()

  // The keys all differ and share a voyage, so their ids all differ.
  prove every i in 0..keys.size { keys[i].0 == voyage_id }
  prove every i in 0..keys.size {
    every j in 0..i { keys[i] != keys[j] }
  }

  prove keys.all_distinct(key => key.1)
  found = keys.filter_map(key => find(db, voyage_id, key.1))
  prove found.all_distinct(shipmate => shipmate.id)
  found.sorted_by(it => (copy it.watch_id, unicode.name_key(it.name)))
}
