// An officer says who the trainees are, and which watch each is in.
import calls { Edit }
import email { Email }
import unicode
import server/backend { After, Now, Staff, Tx, User }
import server/members
import server/password_reset
import ./access
import ./account_mail
import ./additions { Addition }
import ./berths
import ./berths { Berth }
import ./crew_list
import ./other_names
import ./reminders { Reminder }
import ./roles { Role }
import ./roster
import ./sign_in_names
import ./state { database, State }
import ./watches
import ./ways_in { PasswordState }

// `email` is "" for someone who has no address.
pub data CrewMember {
  key id: Text,
  berth: Berth,
  email: Text,
  signs_in_as: Text,
  password: PasswordState,
  has_pass: Bool,
}

pub data Watch { key id: Text, name: watches.WatchName }

// `trainees` includes those who have been taken off the voyage.
pub data Crew { watches: List<Watch>, trainees: List<CrewMember>, is_settled: Bool, has_mail: Bool }

// This reads the State by itself, since a query that takes `db` can't read the accounts.
export query list(user: User, now: Now, voyage_id: Text) -> Crew {
  db = database.state()
  _ = access.officer(db, user, voyage_id)
  var trainees = List<CrewMember>()
  for (key, trainee) in db.trainees.all().under(voyage_id).to_list() {
    account = database.members().get(key.1)
    known = ways_in.known_to(db, database.members(), user.id, key.1, now)
    trainees.push(CrewMember {
      id: key.1,
      berth: Berth(trainee),
      email: account.map(sign_in_names.address_of) else "",
      signs_in_as: account?.name else "",
      password: known.password,
      has_pass: known.has_pass,
    })
  }

  Crew {
    watches: db.watches.all()
      .under(voyage_id)
      .map(row => Watch { id: row.key().1, name: row.value() }),
    trainees: trainees.sorted_by(trainee => unicode.name_key(trainee.berth.name)),
    is_settled: db.is_open(voyage_id),
    has_mail: account_mail.is_set_up(),
  }
}

// Adds everyone in the list to a watch, or nobody if any of them is refused. If an address has an
// account under another name, the refusal has the code "other_name", and the officer agrees by
// sending its message back. Checking the mail settings needs a port, so Addition's `save` is the
// transaction.
export mutation add(
  _: Staff,
  voyage_id: Text,
  watch_id: Text,
  list: Text,
  names_only: Bool = false,
  agreed: Text = "",
) -> After<Addition, ()> {
  newcomers = crew_list.read(list, names_only: names_only)
  After(Addition {
    voyage_id,
    watch_id,
    newcomers,
    agreed: other_names.read_agreement(agreed),
    has_mail: account_mail.is_set_up(),
  })
}

// Corrects a name, moves someone to another watch, takes them off the voyage or puts them back.
export mutation update(
  user: User,
  edit db: State,
  edit tx: Tx,
  voyage_id: Text,
  id: Text,
  change: Edit<Berth>,
) -> Berth {
  _ = access.officer(db, user, voyage_id)
  berth = change.over(Berth(berths.saved_trainee(db, voyage_id, id)))
  berths.save(edit db, tx, voyage_id, id, berth)
  berth
}

// Mails a new link to a trainee whose invitation was lost or has expired.
export mutation invite_again(_: Staff, voyage_id: Text, id: Text) -> After<Reminder, ()> {
  account_mail.check_can_send()
  After(Reminder { voyage_id, id })
}

// Moves the invitation of a trainee who has never had a password. They keep their account, and so
// all that's filed under it.
export mutation correct_address(
  _: Staff,
  voyage_id: Text,
  id: Text,
  change: Edit<Text>,
) -> After<Correction, Text> {
  After(Correction { voyage_id, id, change, has_mail: account_mail.is_set_up() })
}

data Correction { voyage_id: Text, id: Text, change: Edit<Text>, has_mail: Bool }

Correction is backend.Change {
  fn save(self, staff: Staff, edit db: State, edit tx: Tx) -> Text {
    claim identical(db, State { ..old db, working_passes: db.working_passes })
    claim db.working_passes.differs_only_at(old db.working_passes, @id)

    _ = access.acting_officer(db, tx, @voyage_id)
    _ = berths.saved_trainee(db, @voyage_id, @id)
    address = change_address(edit db, edit tx, staff, @id, @change)
    if @has_mail { password_reset.queue_code(edit tx, @id, database) }
    address
  }
}

// Whoever changes an address can sign in as its owner, so every change of one comes through here.
pub fn change_address(
  edit db: State,
  edit tx: Tx,
  staff: Staff,
  id: Str,
  change: Edit<Text>,
) -> Text {
  claim before members.set_name(_, member_id, _, _, _) {
    (old tx).members.get(member_id) is some(member)
      and member.invited
      and not ways_in.has_lost_password(old db, member_id)
      and not member.disabled
      and member.role < Role.officer.rank()
      and not access.are_shipmates(old db, (old tx).user_id, member_id)
  }

  claim if succeeds { db.working_passes.row(id) is none }

  access.check_is_no_shipmate(db, tx.user_id, id)
  account = tx.members.get(id) else fail calls.not_found("Their invitation has been withdrawn.")
  if ways_in.has_had_password(db, tx.members, id) {
    fail calls.invalid("They've already chosen a password, so their address can't be changed.")
  }

  if account.disabled {
    fail calls.invalid("Their account has been disabled. Enable it under People first.")
  }

  if account.role >= Role.officer.rank() {
    fail calls.invalid("They're an officer now, so their address can't be changed.")
  }

  address = Text(unicode.trim(change.over(sign_in_names.address_of(account))))
  if Email.read(address) is none { fail calls.invalid("“{address}” isn't an email address.") }
  if tx.members.by_name(address) is not none {
    fail calls.invalid("{address} already has an account.")
  }

  // A new name ends every earlier link, even one that's still waiting to be mailed.
  members.set_name(edit tx, id, address, members.as_staff(staff), database)
  members.confirm_address(edit tx, id, address, members.as_staff(staff), database)
  db.working_passes.remove(id)
  address
}
