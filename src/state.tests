// These tests break each rule in `State.rules` on purpose. The mutations never do, so nothing else
// would notice if a rule were weakened or removed.

// Ann and Bo are in the fore watch of voyage "v", and Cy and Di are in its main watch. Bo has
// written about Ann.
fn sample() -> State {
  var db = State {}
  arrives = time.date(Moment.epoch())
  db.voyages.put("v", Voyage {
    details: VoyageDetails { title: "T", ship: "S", port_name: "P", arrives },
  })

  for id in ["fore", "main"] { db.watches.put(("v", id), "A watch") }
  for id in ["ann", "bo"] { place(edit db, id, "fore") }
  for id in ["cy", "di"] { place(edit db, id, "main") }
  put_note(edit db, "bo", "ann")
  db
}

fn put_note(
  edit db: State,
  writer: Str,
  about: Str,
  verdict: Verdict = :waiting,
  text: NoteText = "Thanks",
) {
  db.notes.put(("v", about, writer), Note { words: Private(writer, text), verdict })
}

fn place(edit db: State, id: Str, watch_id: Text?) {
  db.trainees.put(("v", id), Trainee { name: "Someone", watch_id })
}

// Returns the name of the rule that this edit would break. The mate has an officer's rank, and so
// has Di, who has been promoted since the voyage.
fn broken_by(user_id: Str, before: State = sample(), make_edit: fn(edit State)) -> Text? {
  role = if user_id is "mate" | "di" { Role.officer } else { Role.trainee }
  var after = copy before, tx = saved_state.fake_tx(user_id, Moment.epoch(), role.rank())
  make_edit(edit after)
  saved_state.run_rules(before, after, edit tx)
  tx.broken_rule.map(rule => "{rule.text()}")
}

test "only an officer can set someone else's name" {
  expect broken_by(each("ann", "mate"), db => db.names.put("ann", "Ann")) is none
  expect broken_by("bo", db => db.names.put("ann", "Ann")) is not none
}

test "only its officers change a voyage or its crew" {
  (user, is_allowed) = each(("mate", true), ("ann", false), ("di", false), ("", false))
  expect (broken_by(user, db => db.voyages.remove("v")) is none) == is_allowed
  expect (broken_by(user, db => db.watches.put(("v", "fore"), "Red")) is none) == is_allowed
  expect (broken_by(user, db => place(edit db, "bo", none)) is none) == is_allowed
}

test "a voyage never forgets who its trainees were" {
  expect broken_by("mate", db => db.trainees.remove(("v", "di")))
    == "a voyage never forgets who its trainees were"
}

test "an officer's account never comes aboard" {
  role = each(Role.all)
  var tx = saved_state.fake_tx("mate", Moment.epoch(), Role.officer.rank())
  id = members.add_account(edit tx, "flo@example.com", members.no_password(), database).id
  members.set_role(edit tx, id, role.rank(), members.allowed_by_app(), database)
  var before = sample()
  if each(false, true) { place(edit before, id, none) }
  var after = copy before
  place(edit after, id, "fore")
  saved_state.run_rules(before, after, edit tx)
  expect tx.broken_rule.map(rule => "{rule.text()}")
    == if role is :trainee { none } else { some("an officer's account never comes aboard") }
}

test "only its writer writes, changes or withdraws a note" {
  (user, is_allowed) = each(("bo", true), ("ann", false), ("mate", false))
  expect (broken_by(user, db => put_note(edit db, "bo", "cy")) is none) == is_allowed
  expect (broken_by(user, db => put_note(edit db, "bo", "ann", text: "Hm")) is none) == is_allowed
  expect (broken_by(user, db => db.notes.remove(("v", "ann", "bo"))) is none) == is_allowed
}

test "a note is from one trainee about another" {
  (writer, about) = each(("bo", "bo"), ("bo", "mate"), ("mate", "bo"))
  expect broken_by(writer, db => put_note(edit db, writer, about))
    == "a note is from one trainee about another"
}

test "only an officer decides on a note, and new words wait for that" {
  rule = "only an officer decides on a note, and new words wait for that"
  expect broken_by("mate", db => put_note(edit db, "bo", "ann", :approved)) is none
  expect broken_by(each("ann", "bo", "di"), db => put_note(edit db, "bo", "ann", :approved)) == rule

  var approved = sample()
  put_note(edit approved, "bo", "ann", :approved)
  expect broken_by("bo", approved, db => put_note(edit db, "bo", "ann", :approved, "Hm")) == rule
}

test "only its writer or an officer touches a note" {
  var before = sample()
  put_note(edit before, "bo", "ann", :approved)
  expect broken_by(each("bo", "mate"), before, db => put_note(edit db, "bo", "ann")) is none
  expect broken_by(each("ann", "cy", "di", ""), before, db => put_note(edit db, "bo", "ann"))
    == "only its writer or an officer touches a note"
}

test "a note's words and advice belong to its writer" {
  rule = "a note's words and advice belong to its writer"
  misfiled = Note { words: Private("ann", "Thanks") }
  expect broken_by("bo", db => db.notes.put(("v", "ann", "bo"), misfiled)) == rule

  (owner, broken) = each(("bo", none), ("mate", some(Text(rule))))
  verdict: Verdict = :sent_back(Private(owner, "Say more."))
  expect broken_by("mate", db => put_note(edit db, "bo", "ann", verdict)) == broken
}

// Everyone has an approved note from each of the other three.
fn full_book(is_open: Bool) -> State {
  var db = sample()
  ids = ["ann", "bo", "cy", "di"]
  for about in ids {
    for writer in ids.filter(id => id != about) { put_note(edit db, writer, about, :approved) }
  }

  set_open(edit db, is_open)
  db
}

fn set_open(edit db: State, is_open: Bool) {
  _ = db.voyages.update("v", voyage => { voyage.is_open = is_open })
}

test "the book only opens when every page is complete" {
  var before = full_book(false)
  expect broken_by("mate", before, db => set_open(edit db, true)) is none
  put_note(edit before, "bo", "ann", :waiting)
  expect broken_by("mate", before, db => set_open(edit db, true))
    == "the book only opens when every page is complete"
}

test "an open book stays open, with the same crew" {
  (before, rule) = (full_book(true), "an open book stays open, with the same crew")
  expect broken_by("mate", before, db => set_open(edit db, false)) == rule
  expect broken_by("mate", before, db => db.voyages.remove("v")) == rule
  expect broken_by("mate", before, db => place(edit db, each("ann", "ed"), "main")) == rule
  expect broken_by("mate", before, db => place(edit db, "ann", none)) == rule
}

const kept_pages = "a note only leaves an open page when an officer sends it back"

test "a note only leaves an open page when an officer sends it back" {
  before = full_book(true)
  expect broken_by("mate", before, db => put_note(edit db, "bo", "ann", :waiting)) == kept_pages
  expect broken_by("bo", before, db => db.notes.remove(("v", "ann", "bo"))) == kept_pages

  sent_back: Verdict = :sent_back(Private("bo", "Say more."))
  (user, is_allowed) = each(("mate", true), ("ann", false), ("bo", false), ("di", false))
  expect (broken_by(user, before, db => put_note(edit db, "bo", "ann", sent_back)) is none)
    == is_allowed
}

// Ann has a fourth note, from Ed in the main watch. So her page can spare any of them but Bo's,
// which is the only one from her own watch.
fn book_with_a_spare_note(is_open: Bool) -> State {
  var db = full_book(is_open)
  place(edit db, "ed", "main")
  put_note(edit db, "ed", "ann", :approved)
  for writer in ["ann", "bo", "cy"] { put_note(edit db, writer, "ed", :approved) }
  db
}

test "once the book is open, a writer can't take back even a note that its page could spare" {
  (is_open, writer) = (each(false, true), each("cy", "di", "ed"))
  before = book_with_a_spare_note(is_open)
  broken: Text? = if is_open { kept_pages } else { none }
  expect broken_by(writer, before, db => db.notes.remove(("v", "ann", writer))) == broken
  expect broken_by(writer, before, db => put_note(edit db, writer, "ann")) == broken
  expect broken_by(writer, before, db => put_note(edit db, writer, "ann", text: "Hm")) == broken
}

// ## Boarding passes

fn record_pass(edit db: State, maker_id: Str, made_at: Moment = Moment.epoch()) {
  db.pass_records.put(("ann", "1"), PassRecord {
    maker_id,
    maker_name: "Someone",
    made_at,
    ended_password: false,
  })
}

fn put_pass(edit db: State, id: Str, code_hash: Str = "a hash") {
  db.working_passes.put(id, WorkingPass { record_id: "1", code_hash, expires: Moment.epoch() })
}

test "every pass is recorded as it's made" {
  rule = "every pass is recorded as it's made"
  expect broken_by("mate", db => {
    record_pass(edit db, "mate")
    put_pass(edit db, "ann")
  }) is none

  expect broken_by("mate", db => {
    record_pass(edit db, "mate")
    put_pass(edit db, "bo")
  }) == rule

  expect broken_by("mate", db => put_pass(edit db, "ann")) == rule

  var before = sample()
  record_pass(edit before, "mate")
  if each(false, true) { put_pass(edit before, "ann") }
  expect broken_by("mate", before, db => put_pass(edit db, "ann", "another hash")) == rule
}

test "a pass's record says who made it and when, and never changes" {
  rule = "a pass's record says who made it and when, and never changes"
  expect broken_by("mate", db => record_pass(edit db, "bosun")) == rule
  expect broken_by("mate", db => record_pass(edit db, "mate", Moment.epoch() + 1h)) == rule

  var before = sample()
  record_pass(edit before, "bosun")
  expect broken_by("mate", before, db => record_pass(edit db, "mate")) == rule
  expect broken_by(each("mate", "ann"), before, db => db.pass_records.remove(("ann", "1"))) == rule
}

test "only an officer who was never their shipmate makes someone's pass" {
  maker = each("ann", "bo", "di", "stranger", "")
  expect broken_by(maker, db => record_pass(edit db, maker))
    == "only an officer who was never their shipmate makes someone's pass"
}
