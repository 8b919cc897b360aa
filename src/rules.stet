// The rules that every change has to keep, which `State.rules` lists. They don't ask access.stet
// who may do what, so that one mistake can't get past both. They're `inline` so that a proof can
// follow them through a mutation's loops.
import server/saved_state { Tx }
import ./readiness
import ./roles { Role }
import ./state { State }

fn is_by_officer(db: State, tx: Tx, voyage_id: Str) -> Bool {
  tx.role >= Role.officer.rank() and not db.trainees.has((voyage_id, tx.user_id))
}

// ## The crew

pub inline fn officers_keep_the_crew(before: State, after: State, tx: Tx) -> Bool {
  after.voyages.all_changes(before.voyages, (id, _, _) => is_by_officer(before, tx, id))
    and after.watches.all_changes(before.watches, (key, _, _) => is_by_officer(before, tx, key.0))
    and after.trainees.all_changes(before.trainees, (key, _, _) => is_by_officer(before, tx, key.0))
}

pub inline fn trainees_stay_listed(before: State, after: State) -> Bool {
  after.trainees.all_changes(before.trainees, (key, _, trainee) => {
    trainee is not none or not after.voyages.has(key.0)
  })
}

// Otherwise a trainee could be taken off, promoted and put back.
pub inline fn only_trainees_come_aboard(before: State, after: State, tx: Tx) -> Bool {
  after.trainees.all_changes(before.trainees, ((_, id), old_trainee, new_trainee) => {
    comes_aboard = old_trainee?.watch_id is none and new_trainee?.watch_id is not none
    not comes_aboard or (tx.members.get(id)?.role else 0) < Role.officer.rank()
  })
}

// ## Boarding passes

// The record has to be new, so a pass that has ended can't come back or be given to someone else.
pub inline fn passes_are_recorded(before: State, after: State) -> Bool {
  after.working_passes.all_changes(before.working_passes, (id, old_pass, new_pass) => {
    pass = new_pass else return true
    old_pass == new_pass
      or (after.pass_records.has((id, pass.record_id))
        and not before.pass_records.has((id, pass.record_id)))
  })
}

pub inline fn pass_records_are_true(before: State, after: State, tx: Tx) -> Bool {
  after.pass_records.all_changes(before.pass_records, (_, old_record, new_record) => {
    old_record is none and new_record?.maker_id == tx.user_id and new_record?.made_at == tx.now
  })
}

pub inline fn no_shipmate_makes_a_pass(before: State, after: State, tx: Tx) -> Bool {
  after.pass_records.all_changes(before.pass_records, ((id, _), _, _) => {
    tx.role >= Role.officer.rank() and before.voyages.all().keys().all(voyage_id => {
      not before.trainees.has((voyage_id, id)) or is_by_officer(before, tx, voyage_id)
    })
  })
}

// ## Notes

pub inline fn words_are_the_writers(before: State, after: State, tx: Tx) -> Bool {
  after.notes.all_changes(before.notes, ((_, _, writer_id), old_note, new_note) => {
    old_note?.words == new_note?.words or writer_id == tx.user_id
  })
}

pub inline fn notes_are_about_shipmates(before: State, after: State) -> Bool {
  after.notes.all_changes(before.notes, ((voyage_id, about_id, writer_id), old_note, new_note) => {
    new_note is none
      or old_note?.words == new_note?.words
      or (about_id != writer_id
        and after.watch_of(voyage_id, about_id) is not none
        and after.watch_of(voyage_id, writer_id) is not none)
  })
}

pub inline fn verdicts_are_an_officers(before: State, after: State, tx: Tx) -> Bool {
  after.notes.all_changes(before.notes, (key, old_note, new_note) => {
    note = new_note else return true
    note.verdict is :waiting or (is_by_officer(before, tx, key.0) and old_note?.words == note.words)
  })
}

// Otherwise a trainee could take away the approval of a shipmate's note.
pub inline fn others_leave_a_note_alone(before: State, after: State, tx: Tx) -> Bool {
  after.notes.all_changes(before.notes, (key, old_note, new_note) => {
    old_note == new_note or key.2 == tx.user_id or is_by_officer(before, tx, key.0)
  })
}

// A note that was saved under anyone else's id would count toward its page, and never show there.
pub inline fn notes_belong_to_their_writers(before: State, after: State) -> Bool {
  after.notes.all_changes(before.notes, (key, _, new_note) => {
    note = new_note else return true
    note.words.owner == key.2 and (note.verdict is not :sent_back(advice) or advice.owner == key.2)
  })
}

// ## The book

pub inline fn book_opens_complete(before: State, after: State) -> Bool {
  after.voyages.all_changes(before.voyages, (id, _, _) => {
    before.is_open(id) or not after.is_open(id) or readiness.is_ready(after, id)
  })
}

// A name can still be corrected.
pub inline fn open_book_is_settled(before: State, after: State) -> Bool {
  after.voyages.all_changes(
    before.voyages,
    (id, _, _) => after.is_open(id) or not before.is_open(id),
  )
    and after.trainees.all_changes(before.trainees, ((voyage_id, id), _, _) => {
      not before.is_open(voyage_id)
        or after.watch_of(voyage_id, id) == before.watch_of(voyage_id, id)
    })
}

// Only an officer can take a note off an open page, and only by sending it back. Their agreement to
// a short page isn't saved, so `review.send_back` has the claim about that.
pub inline fn open_pages_keep_their_notes(before: State, after: State, tx: Tx) -> Bool {
  after.notes.all_changes(before.notes, (key, _, new_note) => {
    is_taken_off = before.is_open(key.0) and before.is_approved(key) and not after.is_approved(key)
    not is_taken_off
      or (is_by_officer(before, tx, key.0) and new_note?.verdict is some(:sent_back(_)))
  })
}
