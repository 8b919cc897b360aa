// An officer reads each note, and approves it or sends it back to its writer.
import calls { Seen }
import server/backend { User }
import server/private_rows { Private }
import ./access { Officer, Reading }
import ./readiness
import ./roster { Shipmate }
import ./state { Note, NoteKey, State, Verdict }

pub type Advice = state.Advice

// A note as the officer read it. They pass this back with their decision, which is refused if the
// writer or another officer has got there first.
pub data ReadNote { about: Shipmate, writer: Shipmate, reading: Reading }

pub table Tray | title: Str {
  waiting      | "Waiting"
  sent_back    | "Sent back"
  approved     | "Approved"
}

table tray_of(verdict: Verdict) -> Tray {
  :waiting      => :waiting
  :sent_back(_) => :sent_back
  :approved     => :approved
}

// This leaves out the notes that are set aside, since one of the two has left the voyage.
pub fn keys_in(db: State, officer: Officer, tray: Tray) -> List<NoteKey> {
  var keys = List<NoteKey>()
  for row in db.notes.all().under(officer.voyage_id) {
    if row.read(note => tray_of(note.verdict)) != tray { continue }
    (voyage_id, about_id, writer_id) = row.key()
    if [about_id, writer_id].all(id => db.watch_of(voyage_id, id) is not none) {
      keys.push(row.key())
    }
  }

  keys
}

fn read_note(db: State, user: User, key: NoteKey) -> ReadNote {
  (voyage_id, about_id, writer_id) = key
  ReadNote {
    about: roster.shipmate(db, voyage_id, about_id),
    writer: roster.shipmate(db, voyage_id, writer_id),
    reading: access.read_note(db, user, key)
      else fail calls.not_found("Its writer has withdrawn that note."),
  }
}

// The notes for one page come together, so that the officer reads them as that trainee will.
export query notes(user: User, db: State, voyage_id: Text, tray: Tray) -> List<ReadNote> {
  keys_in(db, access.officer(db, user, voyage_id), tray)
    .map(key => read_note(db, user, key))
    .sorted_by(note => (copy note.about.name, copy note.writer.name))
}

// The note has the words that the officer read, and this verdict. No other note has changed.
spec fn is_decided(
  before: State,
  after: State,
  voyage_id: Str,
  shown: ReadNote,
  verdict: Verdict,
) -> Bool {
  key: NoteKey = (voyage_id, shown.about.id, shown.writer.id)
  access.saved_words(after, key) == shown.reading.text
    and after.notes.row(key)?.verdict == verdict
    and after.notes.differs_only_at(before.notes, key)
}

fn decide(edit db: State, user: User, voyage_id: Str, seen: Seen<ReadNote>, verdict: Verdict) {
  _ = access.officer(db, user, voyage_id)
  key: NoteKey = (voyage_id, seen.value.about.id, seen.value.writer.id)
  seen.check_unchanged(read_note(db, user, key))
  saved = db.notes.get(key) else panic("it has just been read")
  db.notes.put(key, Note { ..saved, verdict })

  is_taken_off = db.is_open(voyage_id) and saved.verdict is :approved and verdict is not :approved
  if is_taken_off and not readiness.gaps_in_page(db, voyage_id, key.1).is_empty() {
    fail calls.invalid(
      "{seen.value.about.name}'s page would fall short without this note. Ask another shipmate to write one, and approve that first."
    )
  }
}

export mutation approve(user: User, edit db: State, voyage_id: Text, seen: Seen<ReadNote>) {
  claim if succeeds { is_decided(old db, db, voyage_id, seen.value, :approved) }

  decide(edit db, user, voyage_id, seen, :approved)
}

export mutation send_back(
  user: User,
  edit db: State,
  voyage_id: Text,
  seen: Seen<ReadNote>,
  advice: Advice,
) {
  claim if succeeds {
    is_decided(old db, db, voyage_id, seen.value, :sent_back(Private(seen.value.writer.id, advice)))
  }

  decide(edit db, user, voyage_id, seen, :sent_back(Private(seen.value.writer.id, advice)))
}
