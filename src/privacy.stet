// Proves that a note which is hidden from someone makes no difference to what they're sent, whether
// that's a reply or a refusal. Each function makes one kind of call twice, on two States that
// differ only in that note. Nothing calls this code. Add to it each new export that can depend on a
// note.
import calls { Edit, Seen }
import server/backend { User }
import ../share/gaps { Gaps }
import ./book
import ./pages
import ./pages_left
import ./people
import ./progress
import ./review { ReadNote, Tray }
import ./roles { Role }
import ./roster
import ./state { Advice, Note, NoteKey, NoteText, State }
import ./suggestions
import ./voyages
import ./writing

// Any note at all, in place of whatever is saved under `key`. With none, there's no note there.
pub data Secret { key: NoteKey, note: Note? }

fn with_secret(db: State, secret: Secret) -> State {
  var other = copy db
  if secret.note is some(note) {
    other.notes.put(secret.key, note)
  } else {
    other.notes.remove(secret.key)
  }

  other
}

// These don't ask access.stet, or a mistake there would change the rule along with the code.
fn is_officer(db: State, user: User, voyage_id: Str) -> Bool {
  user.role >= Role.officer.rank() and not db.trainees.has((voyage_id, user.id))
}

// A note is hidden from all but the voyage's officers, its writer, and the trainee whose open page
// it's on.
fn is_hidden(db: State, other: State, user: User, key: NoteKey) -> Bool {
  (voyage_id, about_id, writer_id) = key
  is_on_their_page = about_id == user.id
    and db.is_open(voyage_id)
    and (db.is_approved(key) or other.is_approved(key))
  not is_officer(db, user, voyage_id) and writer_id != user.id and not is_on_their_page
}

type Outcome<T, E> = replied(T) | refused(E)

fn outcome<T, E>(call: fn() -> T fails E) -> Outcome<T, E> {
  :replied(call() catch refusal { return :refused(refusal) })
}

// A mutation's outcome, on a copy of the State.
fn dry_run<T, E>(db: State, call: fn(edit State) -> T fails E) -> Outcome<T, E> {
  var scratch = copy db

  // allow(lost-edit): only the reply is compared.
  :replied(call(edit scratch) catch refusal { return :refused(refusal) })
}

// ## What a trainee may ask

pub fn page_keeps_secret(db: State, secret: Secret, user: User, voyage_id: Text) -> ProofOnly<Bool>
    fails nothing {
  claim result

  other = with_secret(db, secret)
  if not is_hidden(db, other, user, secret.key) { return proof_only(true) }

  proof if db.is_open(voyage_id) and roster.find(db, voyage_id, user.id) is some(me) {
    pages.page_is_the_same(db, other, secret.key, user, voyage_id, me)
  }

  before = outcome(() => pages.mine(user, db, voyage_id))
  after = outcome(() => pages.mine(user, other, voyage_id))
  proof_only(identical(before, after))
}

fn counts(db: State, key: NoteKey) -> Bool {
  db.notes.get(key)?.verdict is some(:waiting | :approved)
}

pub fn desk_keeps_secret(db: State, secret: Secret, user: User, voyage_id: Text) -> ProofOnly<Bool>
    fails nothing {
  claim result

  (other, key) = (with_secret(db, secret), secret.key)
  if not is_hidden(db, other, user, key) { return proof_only(true) }

  // Suggestions and the number of pages left have to follow the notes about the user's shipmates.
  is_about_shipmate = key.0 == voyage_id and key.1 != user.id
  if is_about_shipmate and counts(db, key) != counts(other, key) { return proof_only(true) }

  proof if roster.find(db, voyage_id, user.id) is some(me) {
    suggestions.are_the_same(db, other, key, voyage_id, roster.aboard(db, voyage_id), me)
    pages_left.is_the_same(db, other, key, voyage_id, roster.aboard(db, voyage_id), user.id)
  }

  before = outcome(() => writing.desk(user, db, voyage_id))
  after = outcome(() => writing.desk(user, other, voyage_id))
  proof_only(identical(before, after))
}

pub fn writing_keeps_secret(
  db: State,
  secret: Secret,
  user: User,
  voyage_id: Text,
  about_id: Text,
  change: Edit<NoteText?>,
  seen: Seen<NoteText?>,
) -> ProofOnly<Bool> fails nothing {
  claim result

  other = with_secret(db, secret)
  if not is_hidden(db, other, user, secret.key) { return proof_only(true) }

  reads = (
    outcome(() => writing.note(user, db, voyage_id, about_id)),
    outcome(() => writing.note(user, other, voyage_id, about_id)),
  )
  sends = (
    dry_run(db, it => writing.send(user, edit it, voyage_id, about_id, change)),
    dry_run(other, it => writing.send(user, edit it, voyage_id, about_id, change)),
  )
  withdrawals = (
    dry_run(db, it => writing.withdraw(user, edit it, voyage_id, about_id, seen)),
    dry_run(other, it => writing.withdraw(user, edit it, voyage_id, about_id, seen)),
  )
  proof_only(
    identical(reads.0, reads.1)
      and identical(sends.0, sends.1)
      and identical(withdrawals.0, withdrawals.1)
  )
}

// This leaves out a trainee who has been promoted, whose list counts other voyages' notes.
pub fn list_keeps_secret(db: State, secret: Secret, user: User) -> ProofOnly<Bool> fails nothing {
  claim result

  if user.role >= Role.officer.rank() { return proof_only(true) }
  other = with_secret(db, secret)
  before = outcome(() => voyages.list(user, db))
  after = outcome(() => voyages.list(user, other))
  proof_only(identical(before, after))
}

// ## What only a voyage's officers may ask

pub type OfficersCall =
  | heading
  | progress
  | tray(Tray)
  | one_page(trainee_id: Text)
  | all_pages
  | approve(Seen<ReadNote>)
  | shortfall(about_id: Text, writer_id: Text)
  | send_back(Seen<ReadNote>, Advice, Gaps?)
  | open
  | delete
  | check_has_no_page(trainee_id: Text)

fn make(edit db: State, user: User, voyage_id: Text, call: OfficersCall) {
  match call {
    :heading => _ = voyages.heading(user, db, voyage_id)
    :progress => _ = progress.of_book(user, db, voyage_id)
    :tray(tray) => _ = review.notes(user, db, voyage_id, tray)
    :one_page(trainee_id) => _ = pages.one(user, db, voyage_id, trainee_id)
    :all_pages => _ = pages.all(user, db, voyage_id)
    :approve(seen) => review.approve(user, edit db, voyage_id, seen)
    :shortfall(about_id, writer_id) =>
      _ = review.shortfall(user, db, voyage_id, about_id, writer_id)
    :send_back(seen, advice, agreed) =>
      review.send_back(user, edit db, voyage_id, seen, advice, agreed: agreed)
    :open => book.open(user, edit db, voyage_id)
    :delete => voyages.delete(user, edit db, voyage_id)
    :check_has_no_page(trainee_id) => people.check_has_no_page(db, user, voyage_id, trainee_id)
  }
}

// Anyone else is refused, in words that don't depend on any note.
pub fn refusal_keeps_secret(
  db: State,
  secret: Secret,
  user: User,
  voyage_id: Text,
  call: OfficersCall,
) -> ProofOnly<Bool> fails nothing {
  claim result

  if is_officer(db, user, voyage_id) { return proof_only(true) }
  before = dry_run(db, it => make(edit it, user, voyage_id, call))
  after = dry_run(with_secret(db, secret), it => make(edit it, user, voyage_id, call))
  proof_only(before is :refused(_) and identical(before, after))
}
