// Whether the book may open. The spec functions at the top are the brief's rule, word for word,
// and the code below is proved to agree with them.
part proofs/readiness

import ../share/gaps
import ../share/gaps { Gaps }
import ./state { NoteKey, State }

// ## The rule

pub spec fn watch(db: State, voyage_id: Str, id: Str) -> Text? {
  if db.trainees.row((voyage_id, id)) is some(trainee) { trainee.watch_id } else { none }
}

// The page has an approved note from this shipmate.
pub spec fn has_note(db: State, voyage_id: Str, about_id: Str, writer_id: Str) -> Bool {
  writer_id != about_id
    and watch(db, voyage_id, writer_id) is not none
    and db.notes.row((voyage_id, about_id, writer_id)) is some(note)
    and note.verdict is :approved
}

pub spec fn is_full_page(db: State, voyage_id: Str, id: Str) -> Bool {
  own = watch(db, voyage_id, id)
  from_three = any a: Text {
    any b: Text {
      any c: Text {
        a != b
          and a != c
          and b != c
          and has_note(db, voyage_id, id, a)
          and has_note(db, voyage_id, id, b)
          and has_note(db, voyage_id, id, c)
      }
    }
  }

  from_three
    and (any inside: Text {
      has_note(db, voyage_id, id, inside) and watch(db, voyage_id, inside) == own
    })
    and (any outside: Text {
      has_note(db, voyage_id, id, outside) and watch(db, voyage_id, outside) != own
    })
}

pub spec fn is_full_book(db: State, voyage_id: Str) -> Bool {
  (any id: Text { watch(db, voyage_id, id) is not none })
    and (every id: Text {
      watch(db, voyage_id, id) is none or is_full_page(db, voyage_id, id)
    })
}

// The harm that all of this is for: somebody opens their page, and it's short or empty.
spec fn is_left_short(db: State, voyage_id: Str, id: Str) -> Bool {
  db.voyages.row(voyage_id)?.is_open == true
    and watch(db, voyage_id, id) is not none
    and not is_full_page(db, voyage_id, id)
}

// That only comes about when a note on the open page is sent back.
pub spec fn falls_short_only_by_sending_back(before: State, after: State) -> Bool {
  every voyage_id: Text {
    every id: Text {
      if is_left_short(after, voyage_id, id) and not is_left_short(before, voyage_id, id) {
        before.voyages.row(voyage_id)?.is_open == true and any writer_id: Text {
          has_note(before, voyage_id, id, writer_id)
            and after.notes.row((voyage_id, id, writer_id))?.verdict is some(:sent_back(_))
        }
      }
    }
  }
}

// A page depends only on the trainees and the notes, so opening the book doesn't change any.
pub proof fn pages_are_as_they_were(before: State, after: State) {
  require identical(after.trainees, before.trainees) and identical(after.notes, before.notes)

  claim every voyage_id: Text {
    every id: Text {
      is_full_page(after, voyage_id, id) == is_full_page(before, voyage_id, id)
    }
  }
}

// ## The code

fn trainee_ids(db: State, voyage_id: Str) -> List<Text> {
  claim every id: Text { result.has(id) == (watch(db, voyage_id, id) is not none) }
  claim every i in 0..result.size {
    every j in 0..i { result[i] != result[j] }
  }

  keys = db.trainees.all().under(voyage_id).keys()

  // The keys all differ and share a voyage, so their ids all differ.
  prove every i in 0..keys.size { keys[i].0 == voyage_id }
  ids = keys.map(key => copy key.1)
  ids.filter(id => db.watch_of(voyage_id, id) is not none)
}

// The shipmates whose approved notes are on a trainee's page.
pub fn writers_for(db: State, voyage_id: Str, about_id: Str) -> List<Text> {
  claim every id: Text { result.has(id) == has_note(db, voyage_id, about_id, id) }
  claim every i in 0..result.size {
    every j in 0..i { result[i] != result[j] }
  }

  trainee_ids(db, voyage_id)
    .filter(id => id != about_id and db.is_approved((voyage_id, about_id, id)))
}

pub fn gaps_in_page(db: State, voyage_id: Str, id: Str) -> Gaps {
  claim result.is_empty() == is_full_page(db, voyage_id, id)

  writers = writers_for(db, voyage_id, id)

  // The first three writers are the rule's three different people.
  prove if writers.size >= 3 {
    writers.has(writers[0]) and writers.has(writers[1]) and writers.has(writers[2])
  }

  gaps.of(db.watch_of(voyage_id, id), writers.map(writer_id => db.watch_of(voyage_id, writer_id)))
}

pub fn is_ready(db: State, voyage_id: Str) -> Bool {
  claim result == is_full_book(db, voyage_id)

  ids = trainee_ids(db, voyage_id)
  not ids.is_empty() and ids.all(id => gaps_in_page(db, voyage_id, id).is_empty())
}
