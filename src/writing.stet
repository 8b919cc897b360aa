// A trainee's own notes about their shipmates. Nothing here depends on what's been written about
// the caller, so no answer or refusal can give that away.
import calls { Edit, Seen }
import server/backend { User }
import server/private_rows { Private }
import ./access { Status, Trainee }
import ./pages_left
import ./readiness
import ./roster { Shipmate }
import ./state { Note, NoteKey, State }
import ./suggestions

pub type NoteText = state.NoteText

// `text` and `status` are none until the note is written.
pub data OwnNote { about: Shipmate, text: NoteText?, status: Status?, is_in_open_book: Bool }

fn key_of(writer: Trainee, about_id: Str) -> NoteKey { (writer.voyage_id, about_id, writer.id) }

fn own_note(db: State, user: User, writer: Trainee, about_id: Str) -> OwnNote {
  if about_id == writer.id {
    fail calls.forbidden("You can't write about yourself. Leave that to your shipmates.")
  }

  about = roster.shipmate(db, writer.voyage_id, about_id)
  reading = access.read_note(db, user, key_of(writer, about_id))
  is_in_open_book = writer.voyage.is_open and db.is_approved(key_of(writer, about_id))
  OwnNote { about, text: reading?.text, status: reading?.status, is_in_open_book }
}

fn note_to_change(db: State, user: User, writer: Trainee, about_id: Str) -> OwnNote {
  saved = own_note(db, user, writer, about_id)
  if saved.is_in_open_book {
    fail calls.forbidden("The book is open, and this note now belongs to {saved.about.name}.")
  }

  saved
}

export query note(user: User, db: State, voyage_id: Text, about_id: Text) -> OwnNote {
  own_note(db, user, access.trainee(db, user, voyage_id), about_id)
}

// Writes a note or changes it, and sends it to the officers.
export mutation send(
  user: User,
  edit db: State,
  voyage_id: Text,
  about_id: Text,
  change: Edit<NoteText?>,
) -> NoteText? {
  // The words go on the page of the shipmate whom the writer chose, and nowhere else.
  spec key = (voyage_id, about_id, user.id)
  claim if succeeds {
    result is not none
      and access.saved_words(db, key) == result
      and db.notes.differs_only_at(old db.notes, key)
  }

  writer = access.trainee(db, user, voyage_id)
  saved = note_to_change(db, user, writer, about_id)
  text = change.over(saved.text) else fail calls.invalid("Write a few words first.")

  // Pressing Send on an approved note that hasn't changed mustn't cost it its approval.
  if saved.status == :approved and saved.text == text { return text }

  db.notes.put(key_of(writer, about_id), Note { words: Private(writer.id, text) })
  text
}

export mutation withdraw(
  user: User,
  edit db: State,
  voyage_id: Text,
  about_id: Text,
  seen: Seen<NoteText?>,
) {
  spec key = (voyage_id, about_id, user.id)
  claim if succeeds {
    db.notes.row(key) is none and db.notes.differs_only_at(old db.notes, key)
  }

  writer = access.trainee(db, user, voyage_id)
  seen.check_unchanged(note_to_change(db, user, writer, about_id).text)
  db.notes.remove(key_of(writer, about_id))
}

// A shipmate, and what's become of the caller's note about them.
pub data Entry { shipmate: Shipmate, status: Status? }

// `pages_left` is none once the book is open, or if the caller has no shipmates.
pub data Desk {
  details: state.VoyageDetails,
  is_open: Bool,
  me: Shipmate,
  suggested: List<Shipmate>,
  pages_left: Size?,
  entries: List<Entry>,
}

export query desk(user: User, db: State, voyage_id: Text) -> Desk {
  claim succeeds
    == (db.voyages.row(voyage_id) is not none and access.is_aboard(db, voyage_id, user.id))
  claim if succeeds {
    suggestions.favors_the_overlooked(
      db,
      voyage_id,
      roster.aboard(db, voyage_id),
      user.id,
      result.suggested,
    )
  }

  claim if succeeds {
    aboard = roster.aboard(db, voyage_id)
    if db.is_open(voyage_id) or (every it in aboard { it.id == user.id }) {
      result.pages_left is none
    } else {
      result.pages_left is some(pages)
        and pages == aboard.count(it => {
          it.id != user.id and not pages_left.has_enough(db, voyage_id, aboard, it)
        })
    }
  }

  // Nobody is urged to write more for a book that's ready to open.
  claim if succeeds and readiness.is_full_book(db, voyage_id) { (result.pages_left else 0) == 0 }

  writer = access.trainee(db, user, voyage_id)
  crew = roster.aboard(db, voyage_id)
  me = roster.shipmate(db, voyage_id, writer.id)
  shipmates = crew.filter(it => it.id != writer.id)
  proof if readiness.is_full_book(db, voyage_id) {
    prove every it in crew { pages_left.has_enough(db, voyage_id, crew, it) } by {
      pages_left.full_page_has_enough(db, voyage_id, crew, it)
    }
  }

  Desk {
    details: writer.voyage.details,
    is_open: writer.voyage.is_open,
    me,
    suggested: suggestions.for_writer(db, voyage_id, crew, me),
    pages_left: if writer.voyage.is_open or shipmates.is_empty() {
      none
    } else {
      pages_left.for_writer(db, voyage_id, crew, writer.id)
    },
    entries: shipmates.map(shipmate => Entry {
      shipmate,
      status: access.read_note(db, user, key_of(writer, shipmate.id))?.status,
    }),
  }
}
