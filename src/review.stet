// An officer reads each note, and approves it or sends it back to its writer.
import calls { Seen }
import server/backend { User }
import server/private_rows { Private }
import ../share/gaps
import ../share/gaps { Gaps }
import ./access { Officer, Reading }
import ./readiness
import ./roster { Shipmate }
import ./state { Note, NoteKey, State, Verdict }

pub type Advice = state.Advice

// A note as the officer read it. They pass this back with their decision, which is refused if the
// writer or another officer has got there first.
pub data ReadNote { about: Shipmate, writer: Shipmate, reading: Reading }

pub table Tray | title: Str {
  waiting      | "Waiting"
  sent_back    | "Sent back"
  approved     | "Approved"
}

table tray_of(verdict: Verdict) -> Tray {
  :waiting      => :waiting
  :sent_back(_) => :sent_back
  :approved     => :approved
}

// This leaves out the notes that are set aside, since one of the two has left the voyage.
pub fn keys_in(db: State, officer: Officer, tray: Tray) -> List<NoteKey> {
  var keys = List<NoteKey>()
  for row in db.notes.all().under(officer.voyage_id) {
    if row.read(note => tray_of(note.verdict)) != tray { continue }
    (voyage_id, about_id, writer_id) = row.key()
    if [about_id, writer_id].all(id => db.watch_of(voyage_id, id) is not none) {
      keys.push(row.key())
    }
  }

  keys
}

fn read_note(db: State, user: User, key: NoteKey) -> ReadNote {
  (voyage_id, about_id, writer_id) = key
  ReadNote {
    about: roster.shipmate(db, voyage_id, about_id),
    writer: roster.shipmate(db, voyage_id, writer_id),
    reading: access.read_note(db, user, key)
      else fail calls.not_found("Its writer has withdrawn that note."),
  }
}

// The notes for one page come together, so that the officer reads them as that trainee will.
export query notes(user: User, db: State, voyage_id: Text, tray: Tray) -> List<ReadNote> {
  keys_in(db, access.officer(db, user, voyage_id), tray)
    .map(key => read_note(db, user, key))
    .sorted_by(note => (copy note.about.name, copy note.writer.name))
}

// The note has the words that the officer read, and this verdict. No other note has changed.
spec fn is_decided(
  before: State,
  after: State,
  voyage_id: Str,
  shown: ReadNote,
  verdict: Verdict,
) -> Bool {
  key: NoteKey = (voyage_id, shown.about.id, shown.writer.id)
  access.saved_words(after, key) == shown.reading.text
    and after.notes.row(key)?.verdict == verdict
    and after.notes.differs_only_at(before.notes, key)
}

fn decide(edit db: State, user: User, voyage_id: Str, seen: Seen<ReadNote>, verdict: Verdict) {
  _ = access.officer(db, user, voyage_id)
  key: NoteKey = (voyage_id, seen.value.about.id, seen.value.writer.id)
  seen.check_unchanged(read_note(db, user, key))
  saved = db.notes.get(key) else panic("it has just been read")
  db.notes.put(key, Note { ..saved, verdict })
}

export mutation approve(user: User, edit db: State, voyage_id: Text, seen: Seen<ReadNote>) {
  claim if succeeds { is_decided(old db, db, voyage_id, seen.value, :approved) }

  decide(edit db, user, voyage_id, seen, :approved)
}

// What a note's page would lack without it. This is none unless the note is on a page of an open
// book, and that would be short.
export query shortfall(
  user: User,
  db: State,
  voyage_id: Text,
  about_id: Text,
  writer_id: Text,
) -> Gaps? {
  _ = access.officer(db, user, voyage_id)
  if not db.is_open(voyage_id) or not db.is_approved((voyage_id, about_id, writer_id)) {
    return none
  }

  rest = readiness.writers_for(db, voyage_id, about_id).filter(id => id != writer_id)
  lack = gaps.of(db.watch_of(voyage_id, about_id), rest.map(id => db.watch_of(voyage_id, id)))
  if lack.is_empty() { none } else { lack }
}

// `agreed` is the shortfall that the officer was told of, and agreed to.
export mutation send_back(
  user: User,
  edit db: State,
  voyage_id: Text,
  seen: Seen<ReadNote>,
  advice: Advice,
  agreed: Gaps? = none,
) {
  claim if succeeds {
    is_decided(old db, db, voyage_id, seen.value, :sent_back(Private(seen.value.writer.id, advice)))
  }

  // An open page is only left short if the officer agreed to just what it now lacks.
  spec page_id = seen.value.about.id
  claim if succeeds
      and old db.is_open(voyage_id)
      and old db.is_approved((voyage_id, page_id, seen.value.writer.id))
      and not readiness.is_full_page(db, voyage_id, page_id) {
    agreed == readiness.gaps_in_page(db, voyage_id, page_id)
  }

  (about, writer) = (seen.value.about, seen.value.writer)
  was_on_open_page = db.is_open(voyage_id) and db.is_approved((voyage_id, about.id, writer.id))
  decide(edit db, user, voyage_id, seen, :sent_back(Private(writer.id, advice)))

  // The page is counted again here, since another officer may have changed it.
  lack = readiness.gaps_in_page(db, voyage_id, about.id)
  if was_on_open_page and not lack.is_empty() and agreed != lack {
    fail calls.invalid(
      "{about.name}'s page would fall short without this note. Send it back again, to see what the page would now lack."
    )
  }
}
