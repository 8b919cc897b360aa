// Each trainee's page of their shipmates' words.
part proofs/pages

import server/backend { User }
import ./access
import ./readiness
import ./roster { Shipmate }
import ./state { NoteKey, State }

pub data SignedNote { writer: Shipmate, text: Text }
pub data Page { trainee: Shipmate, notes: List<SignedNote> }

// Each note is an approved one about this trainee, in its writer's words and signed by them.
spec fn has_only_its_notes(db: State, voyage_id: Str, page: Page) -> Bool {
  every note in page.notes {
    readiness.has_note(db, voyage_id, page.trainee.id, note.writer.id)
      and access.saved_words(db, (voyage_id, page.trainee.id, note.writer.id)) == note.text
      and roster.is_as_saved(db, voyage_id, note.writer)
  }
}

// None of the notes that counted toward opening the book is missing, or there twice.
spec fn has_all_its_notes(db: State, voyage_id: Str, page: Page) -> Bool {
  page.notes.all_distinct(note => note.writer.id) and every writer_id: Text {
    if readiness.has_note(db, voyage_id, page.trainee.id, writer_id) {
      any note in page.notes { note.writer.id == writer_id }
    }
  }
}

// This is the trainee's page, under their own name.
spec fn is_page_of(db: State, voyage_id: Str, id: Str, page: Page) -> Bool {
  page.trainee.id == id
    and roster.is_as_saved(db, voyage_id, page.trainee)
    and has_only_its_notes(db, voyage_id, page)
    and (if db.is_valid() { has_all_its_notes(db, voyage_id, page) })
}

// What the brief promises, judged only by what the trainee is sent.
spec fn is_complete(page: Page) -> Bool {
  page.notes.size >= 3
    and page.notes.all_distinct(note => note.writer.id)
    and page.notes.any(note => note.writer.watch_id == page.trainee.watch_id)
    and page.notes.any(note => note.writer.watch_id != page.trainee.watch_id)
}

fn page(db: State, user: User, voyage_id: Str, trainee: Shipmate) -> Page {
  claim result.trainee == trainee and has_only_its_notes(db, voyage_id, result)
  spec is_their_own = trainee.id == user.id and db.is_open(voyage_id)
  claim if db.is_valid()
      and access.is_aboard(db, voyage_id, trainee.id)
      and (is_their_own or access.is_officer_of(db, voyage_id, user.id, user.role)) {
    has_all_its_notes(db, voyage_id, result)
  }

  notes = readiness.writers_for(db, voyage_id, trainee.id)
    .filter_map(writer_id => signed_note(db, user, (voyage_id, trainee.id, writer_id)))
  Page { trainee, notes: notes.sorted_by(note => copy note.writer.name) }
}

fn signed_note(db: State, user: User, key: NoteKey) -> SignedNote? {
  SignedNote {
    writer: try roster.find(db, key.0, key.2),
    text: (try access.read_note(db, user, key)).text,
  }
}

// The caller's own page, which is none until the book opens. There's no way to ask for another's.
export query mine(user: User, db: State, voyage_id: Text) -> Page? {
  claim succeeds
    == (db.voyages.row(voyage_id) is not none and access.is_aboard(db, voyage_id, user.id))
  claim if succeeds { (result is not none) == db.is_open(voyage_id) }
  claim if succeeds and result is some(sent) { is_page_of(db, voyage_id, user.id, sent) }

  // A page that's complete as it's saved is complete as it's sent.
  claim if db.is_valid()
      and readiness.is_full_page(db, voyage_id, user.id)
      and succeeds
      and result is some(sent) {
    is_complete(sent)
  }

  reader = access.trainee(db, user, voyage_id)
  if not reader.voyage.is_open { return none }
  page(db, user, voyage_id, roster.shipmate(db, voyage_id, reader.id))
}

// An officer can look at a page before the book opens too.
export query one(user: User, db: State, voyage_id: Text, trainee_id: Text) -> Page {
  claim if succeeds {
    access.is_officer_of(db, voyage_id, user.id, user.role)
      and is_page_of(db, voyage_id, trainee_id, result)
  }

  _ = access.officer(db, user, voyage_id)
  page(db, user, voyage_id, roster.shipmate(db, voyage_id, trainee_id))
}

export query all(user: User, db: State, voyage_id: Text) -> List<Page> {
  claim succeeds
    == (db.voyages.row(voyage_id) is not none
      and access.is_officer_of(db, voyage_id, user.id, user.role))
  claim if succeeds {
    every sent in result { is_page_of(db, voyage_id, sent.trainee.id, sent) }
  }

  // The printed book leaves nobody out.
  claim if succeeds {
    every id: Text {
      if access.is_aboard(db, voyage_id, id) {
        any sent in result { sent.trainee.id == id }
      }
    }
  }

  _ = access.officer(db, user, voyage_id)
  roster.aboard(db, voyage_id).map(trainee => page(db, user, voyage_id, trainee))
}
