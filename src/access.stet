// Who may see and do what. Each export starts by asking for the caller's part in a voyage, and
// doesn't test the user itself.
import calls
import server/backend { Tx, User }
import server/private_rows
import ./roles { Role }
import ./state { Advice, Note, NoteKey, NoteText, State, Voyage }

pub type Part = officer | trainee

// Who has which part, as NOTES.md has it. The code below is proved to agree.

pub spec fn is_aboard(db: State, voyage_id: Str, user_id: Str) -> Bool {
  db.trainees.row((voyage_id, user_id)) is some(saved) and saved.watch_id is not none
}

pub spec fn is_officer_of(db: State, voyage_id: Str, user_id: Str, rank: Int) -> Bool {
  rank >= Role.officer.rank() and db.trainees.row((voyage_id, user_id)) is none
}

// Trainees often come back as officers. On their old voyage they're still a trainee, or they could
// read their shipmates' pages.
fn part_in(db: State, user: User, voyage_id: Str) -> Part? {
  claim (result is some(:trainee)) == is_aboard(db, voyage_id, user.id)
  claim (result is some(:officer)) == is_officer_of(db, voyage_id, user.id, user.role)

  match db.trainees.get((voyage_id, user.id)) {
    some(trainee) => if trainee.watch_id is none { none } else { :trainee }
    none => if user.role >= Role.officer.rank() { :officer } else { none }
  }
}

// The voyages that the user has a part in, with their ids.
pub fn voyages(db: State, user: User) -> List<(Text, Voyage, Part)> {
  claim every (id, _, part) in result {
    if part is :trainee {
      is_aboard(db, id, user.id)
    } else {
      is_officer_of(db, id, user.id, user.role)
    }
  }

  claim every id: Text {
    if db.voyages.row(id) is not none
        and (is_aboard(db, id, user.id) or is_officer_of(db, id, user.id, user.role)) {
      any listed in result { listed.0 == id }
    }
  }

  db.voyages.all().to_list().filter_map(((id, voyage)) => (id, voyage, try part_in(db, user, id)))
}

// A stranger gets this too, so that they can't tell which voyages exist.
fn no_such_voyage() -> calls.CallError {
  calls.not_found("You aren't aboard that voyage, or it has been deleted.")
}

// The caller, as an officer of one voyage. Only this module can make one.
pub check Officer { pub readonly voyage_id: Text, pub readonly voyage: Voyage }

pub fn officer(db: State, user: User, voyage_id: Str) -> Officer {
  claim succeeds
    == (db.voyages.row(voyage_id) is not none and is_officer_of(db, voyage_id, user.id, user.role))
  claim if succeeds {
    result.voyage_id == voyage_id and db.voyages.row(voyage_id) == result.voyage
  }

  find_officer(db, user.id, user.role, voyage_id)
}

// The same, for a change that isn't given a `User`.
pub fn acting_officer(db: State, tx: Tx, voyage_id: Str) -> Officer {
  claim succeeds
    == (db.voyages.row(voyage_id) is not none and is_officer_of(db, voyage_id, tx.user_id, tx.role))

  find_officer(db, tx.user_id, tx.role, voyage_id)
}

fn find_officer(db: State, user_id: Str, rank: Int, voyage_id: Str) -> Officer {
  if rank < Role.officer.rank() { fail calls.forbidden("Only an officer can do that.") }
  voyage = db.voyages.get(voyage_id) else fail no_such_voyage()
  if db.trainees.has((voyage_id, user_id)) {
    fail calls.forbidden("You sailed as a trainee on this voyage, so you can't be its officer.")
  }

  Officer { voyage_id, voyage }
}

// Both have been trainees on one voyage, even if either has been taken off it.
pub spec fn are_shipmates(db: State, one_id: Str, other_id: Str) -> Bool {
  any voyage_id: Text {
    db.voyages.row(voyage_id) is not none
      and db.trainees.row((voyage_id, one_id)) is not none
      and db.trainees.row((voyage_id, other_id)) is not none
  }
}

pub fn have_sailed_together(db: State, one_id: Str, other_id: Str) -> Bool {
  claim result == are_shipmates(db, one_id, other_id)

  db.voyages.all().keys().any(voyage_id => {
    db.trainees.has((voyage_id, one_id)) and db.trainees.has((voyage_id, other_id))
  })
}

// An account reaches its pages on every voyage, so it isn't enough to be an officer of one of them.
pub fn check_is_no_shipmate(db: State, user_id: Str, trainee_id: Str) {
  claim succeeds == not are_shipmates(db, user_id, trainee_id)

  if have_sailed_together(db, user_id, trainee_id) {
    fail calls.forbidden("You sailed with them as a trainee, so another officer has to do that.")
  }
}

// The caller, as a trainee who is aboard one voyage. Only this module can make one.
pub check Trainee {
  pub readonly voyage_id: Text,
  pub readonly voyage: Voyage,
  pub readonly id: Text,
}

pub fn trainee(db: State, user: User, voyage_id: Str) -> Trainee {
  claim succeeds == (db.voyages.row(voyage_id) is not none and is_aboard(db, voyage_id, user.id))
  claim if succeeds {
    result.id == user.id
      and result.voyage_id == voyage_id
      and db.voyages.row(voyage_id) == result.voyage
  }

  if part_in(db, user, voyage_id) != :trainee { fail no_such_voyage() }
  voyage = db.voyages.get(voyage_id) else fail no_such_voyage()
  Trainee { voyage_id, voyage, id: user.id }
}

pub type Status = waiting | approved | sent_back(Advice)
pub data Reading { text: NoteText, status: Status }

// What a note says, for claims. Code can't call this.
pub spec fn saved_words(db: State, key: NoteKey) -> NoteText? {
  (try db.notes.row(key)).words.read(private_rows.read_as(key.2))
}

spec fn is_reading_of(reading: Reading, saved: Note, writer_id: Str) -> Bool {
  reader = private_rows.read_as(writer_id)
  saved.words.read(reader) == reading.text and match saved.verdict {
    :waiting => reading.status is :waiting
    :approved => reading.status is :approved
    :sent_back(advice) => reading.status is :sent_back(shown) and advice.read(reader) == shown
  }
}

// The one way to a note's words. Returns none if there's no such note, or the user may not read it.
pub fn read_note(db: State, user: User, key: NoteKey) -> Reading? {
  // Nobody reads a note about themselves before the book opens, or one that isn't approved.
  claim if result is not none and key.1 == user.id {
    db.voyages.row(key.0)?.is_open == true and db.notes.row(key)?.verdict is some(:approved)
  }

  // A voyage's trainees read only their own page and what they wrote, and only while they're
  // aboard, whatever their rank now.
  claim if result is not none and db.trainees.row((key.0, user.id)) is some(trainee) {
    trainee.watch_id is not none and (key.1 == user.id or key.2 == user.id)
  }

  // Anyone else has to be an officer.
  claim if result is not none and db.trainees.row((key.0, user.id)) is none {
    user.role >= Role.officer.rank()
  }

  // The words, the status and any advice are those of the note that the claims above are about.
  claim if result is some(reading) {
    db.notes.row(key) is some(saved) and is_reading_of(reading, saved, key.2)
  }

  // Whoever may read a note does get it.
  claim if db.is_valid() and db.notes.row(key) is some(saved) {
    is_on_their_page =
      key.1 == user.id and db.voyages.row(key.0)?.is_open == true and saved.verdict is :approved
    is_their_own = key.2 == user.id and key.1 != user.id
    if is_aboard(db, key.0, user.id) and (is_on_their_page or is_their_own)
        or is_officer_of(db, key.0, user.id, user.role) and key.1 != user.id {
      result is not none
    }
  }

  (voyage_id, about_id, writer_id) = key
  note = try db.notes.get(key)
  part = try part_in(db, user, voyage_id)
  may_read = if about_id == user.id {
    db.is_open(voyage_id) and note.verdict is :approved
  } else {
    part is :officer or writer_id == user.id
  }

  if not may_read { return none }
  reader = private_rows.read_as(writer_id)
  status: Status = match note.verdict {
    :waiting => :waiting
    :approved => :approved
    :sent_back(advice) => :sent_back(try advice.read(reader))
  }

  Reading { text: try note.words.read(reader), status }
}
