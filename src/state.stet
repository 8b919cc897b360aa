// What the server saves, and the rules that it follows. Rows are held in memory, and each change is
// synced to a log on disk before the reply is sent.
import time
import server/members
import server/private_rows { Private }
import server/saved_state
import server/store
import ./readiness
import ./roles { Role }
import ./rules

// A form shows the message that follows each `where`.
pub type UserName = Text
  where not it.is_blank() and it.char_count() <= 100, "Enter a name of up to 100 characters."

pub type Title = Text
  where not it.is_blank() and it.char_count() <= 60, "Enter a name of up to 60 characters."

pub data VoyageDetails { title: Title, ship: Title, port_name: Title, arrives: time.Date }

pub data Voyage { details: VoyageDetails, is_open: Bool = false }

// `watch_id` is none once they've been taken off the voyage. Their row stays, so that they can be
// put back, and can't come back as its officer.
pub data Trainee { name: UserName, watch_id: Text? }

pub type NoteText = Text
  where not it.is_blank() and it.char_count() <= 1_000, "Write a note of up to 1,000 characters."

pub type Advice = Text
  where not it.is_blank() and it.char_count() <= 300, "Say what to change, in up to 300 characters."

pub type Verdict = waiting | approved | sent_back(Private<Advice>)

// Only `access.read_note` can look inside the private parts, which belong to the note's writer.
pub data Note { words: Private<NoteText>, verdict: Verdict = :waiting }

// The voyage, the trainee that it's about, and its writer. So nobody has two notes on one page.
pub type NoteKey = (Text, Text, Text)

// What's remembered of a boarding pass, for good.
pub data PassRecord { maker_id: Text, maker_name: Text, made_at: Moment, ended_password: Bool }

// A pass that hasn't been used or ended, though it may have expired.
pub data WorkingPass { record_id: Text, code_hash: Text, expires: Moment }

pub data PassIndexes { code_hash: store.Index<Text> }

pub PassIndexes is store.Indexes<Text, WorkingPass> {
  fn add_keys(edit self, _key: Text, pass: WorkingPass) { @code_hash.add_unique(pass.code_hash) }
}

pub type State {
  // By user id. A voyage has its own name for each trainee.
  pub names: store.Table<Text, UserName> = store.Table(),
  pub voyages: store.Table<Text, Voyage> = store.Table(),            // by id
  pub watches: store.Table<(Text, Text), Title> = store.Table(),     // by voyage and id
  pub trainees: store.Table<(Text, Text), Trainee> = store.Table(),  // by voyage and user id
  pub notes: store.Table<NoteKey, Note> = store.Table(),

  // By the trainee's user id and an id of its own, so the oldest comes first.
  pub pass_records: store.Table<(Text, Text), PassRecord> = store.Table(),

  // By user id, so a newer pass replaces the one before.
  pub working_passes: store.Table<Text, WorkingPass, store.InMemory, PassIndexes> = store.Table(),
}

pub State is store.Tables

// The rules and the mutations both call these three, so only their claims would notice a mistake.

// This is none for anyone who isn't aboard as a trainee.
pub fn State.watch_of(self, voyage_id: Str, user_id: Str) -> Text? {
  claim if @trainees.row((voyage_id, user_id)) is some(saved) {
    result == saved.watch_id
  } else {
    result is none
  }

  trainee = try @trainees.get((voyage_id, user_id))
  trainee.watch_id
}

pub fn State.is_open(self, voyage_id: Str) -> Bool {
  claim result == (@voyages.row(voyage_id) is some(voyage) and voyage.is_open)

  @voyages.get(voyage_id)?.is_open == true
}

pub fn State.is_approved(self, key: NoteKey) -> Bool {
  claim result == (@notes.row(key) is some(note) and note.verdict is :approved)

  @notes.get(key)?.verdict is some(:approved)
}

// Every saved note can be opened with its writer's id. `State.invariants` proves that this is
// always true, so a claim that begins with it covers every state that the server can be in.
pub spec fn State.is_valid(self) -> Bool {
  every key: NoteKey {
    if @notes.row(key) is some(note) {
      note.words.owner == key.2
        and (if note.verdict is :sent_back(advice) { advice.owner == key.2 })
    }
  }
}

pub proof fn a_new_server_is_valid() { claim State {}.is_valid() }

pub const database = saved_state.Database<State>.new()

// Users sign in with an email address, or a name from sign_in_names.stet. The library takes any
// name, so whatever adds or renames an account checks the address. Their session is in a cookie.
pub const store_options: saved_state.Options = saved_state.Options {
  members: members.Options {
    token_transport: :cookie,
    names: :custom,
    // So that an admin who leaves can be removed by another.
    top_role: Role.admin.rank(),
  },
}

pub State is saved_state.Stored {
  keeps_members = true
  keeps_jobs = true
  staff_role = Role.officer.rank()  // The lowest rank for an export that takes `Staff`.

  // This runs after every change, whichever mutation or job made it, and nothing is saved if a rule
  // is broken. `stet prove` shows that no change can break one. They're written out in rules.stet.
  fn rules(before: State, after: State, edit tx: saved_state.Tx) {
    // A new table won't compile until it's listed here.
    State {
      names,
      voyages: _,
      watches: _,
      trainees: _,
      notes: _,
      pass_records: _,
      working_passes: _,
    } = after

    only_own_name = names.all_changes(before.names, (member_id, _, _) => member_id == tx.user_id)
    tx.guard_rule(
      "only an officer can set someone else's name",
      only_own_name or tx.role >= Role.officer.rank(),
    )

    kept_crew = tx.keeps_rule(
      "only its officers change a voyage or its crew",
      rules.officers_keep_the_crew(before, after, tx),
    )
    proved require kept_crew

    kept_trainees = tx.keeps_rule(
      "a voyage never forgets who its trainees were",
      rules.trainees_stay_listed(before, after),
    )
    proved require kept_trainees

    kept_ranks = tx.keeps_rule(
      "an officer's account never comes aboard",
      rules.only_trainees_come_aboard(before, after, tx),
    )
    proved require kept_ranks

    kept_words = tx.keeps_rule(
      "only its writer writes, changes or withdraws a note",
      rules.words_are_the_writers(before, after, tx),
    )
    proved require kept_words

    kept_subjects = tx.keeps_rule(
      "a note is from one trainee about another",
      rules.notes_are_about_shipmates(before, after),
    )
    proved require kept_subjects

    kept_verdicts = tx.keeps_rule(
      "only an officer decides on a note, and new words wait for that",
      rules.verdicts_are_an_officers(before, after, tx),
    )
    proved require kept_verdicts

    kept_alone = tx.keeps_rule(
      "only its writer or an officer touches a note",
      rules.others_leave_a_note_alone(before, after, tx),
    )
    proved require kept_alone

    kept_shut = tx.keeps_rule(
      "the book only opens when every page is complete",
      rules.book_opens_complete(before, after),
    )
    proved require kept_shut

    kept_open = tx.keeps_rule(
      "an open book stays open, with the same crew",
      rules.open_book_is_settled(before, after),
    )
    proved require kept_open

    kept_pages = tx.keeps_rule(
      "a note only leaves an open page when an officer sends it back",
      rules.open_pages_keep_their_notes(before, after, tx),
    )
    proved require kept_pages

    kept_recording =
      tx.keeps_rule("every pass is recorded as it's made", rules.passes_are_recorded(before, after))
    proved require kept_recording

    kept_records = tx.keeps_rule(
      "a pass's record says who made it and when, and never changes",
      rules.pass_records_are_true(before, after, tx),
    )
    proved require kept_records

    kept_makers = tx.keeps_rule(
      "only an officer who was never their shipmate makes someone's pass",
      rules.no_shipmate_makes_a_pass(before, after, tx),
    )
    proved require kept_makers

    // Together, the rules leave no other way to a short page in an open book.
    if not tx.skips_proof {
      proved require readiness.falls_short_only_by_sending_back(before, after)
    }
  }

  // This also runs on all the rows when a new release starts, so proofs can rest on it.
  fn invariants(before: State, after: State, edit checks: saved_state.Checks) {
    kept_owners = checks.keeps_rule(
      "a note's words and advice belong to its writer",
      rules.notes_belong_to_their_writers(before, after),
    )
    proved require kept_owners

    proved require if before.is_valid() and checks.have_passed() { after.is_valid() }
  }
}

// The two are the same, but for the note that has this key, if either has one.
pub spec fn differ_only_at(one: State, other: State, key: NoteKey) -> Bool {
  identical(one.voyages, other.voyages)
    and identical(one.watches, other.watches)
    and identical(one.trainees, other.trainees)
    and every k: NoteKey { k == key or identical(one.notes.row(k), other.notes.row(k)) }
}
