// An officer is asked before an account comes aboard under another name, since that may be a
// nickname, or it may be a sibling who shares the address.
//
// The questions are a refusal's lines, and the officer agrees by sending those lines back. Each has
// the address and both names, so an agreement covers just what they read. If a name has changed
// meanwhile, its line no longer matches, and they're asked again. The server remembers nothing in
// between.
import calls
import server/backend { Tx }
import ./names
import ./state { State }

// A name can have a line break in it, which would make this two questions.
fn question(address: Str, known_as: Str, entered: Str) -> Text {
  "{address} is {known_as}'s account, but you've entered {entered}.".replace("\n", " ")
}

// Nobody has come aboard on an account that had another name, unless the officer agreed to that.
pub spec fn keeps_names(
  before: State,
  after: State,
  tx: Tx,
  voyage_id: Str,
  agreed: [Text],
) -> Bool {
  every id: Text {
    listed = before.trainees.row((voyage_id, id))
    old_name = if listed is some(it) { some(it.name) } else { before.names.row(id) }
    if old_name is some(known_as) and after.trainees.row((voyage_id, id)) is some(trainee) {
      listed == trainee
        or names.are_alike(known_as, trainee.name)
        or (tx.members.get(id) is some(account)
          and agreed.has(question(account.name, known_as, trainee.name)))
    }
  }
}

// This is none if the account is new, or already goes by that name. Someone who was taken off goes
// by their name on this voyage, since the notes about them were written to that.
pub fn question_for(db: State, tx: Tx, voyage_id: Str, id: Str, entered: Str) -> Text? {
  known_as = db.trainees.get((voyage_id, id))?.name else try db.names.get(id)
  if names.are_alike(known_as, entered) { return none }
  question((try tx.members.get(id)).name, known_as, entered)
}

// The page sends the refusal's message back whole. With a list among `crew.add`'s inputs,
// access.tests would search past its time limit.
pub fn read_agreement(message: Str) -> List<Text> { message.lines().map(it => Text(it)) }

pub fn check_agreed(questions: [Text], agreed: [Text]) {
  if not questions.all(it => agreed.has(it)) {
    fail calls.invalid(questions.join("\n")).with_code("other_name")
  }
}
