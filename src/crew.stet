// An officer says who the trainees are, and which watch each is in.
import calls { Edit }
import email { Email }
import unicode
import server/backend { After, Now, Staff, Tx, User }
import server/members
import server/password_reset
import ./access
import ./account_mail
import ./crew_list
import ./names
import ./people
import ./roles { Role }
import ./roster
import ./sign_in_names
import ./state { database, State, Trainee }
import ./watches
import ./ways_in { PasswordState }

// What an officer can change about a trainee. They have no watch once they're off the voyage.
pub data Berth { name: state.UserName, watch_id: Text? }

fn Berth.new(trainee: Trainee) -> Berth { Berth { name: trainee.name, watch_id: trainee.watch_id } }

// `email` is "" for someone who has no address.
pub data CrewMember {
  key id: Text,
  berth: Berth,
  email: Text,
  signs_in_as: Text,
  password: PasswordState,
  has_pass: Bool,
}

pub data Watch { key id: Text, name: watches.WatchName }

// `trainees` includes those who have been taken off the voyage.
pub data Crew { watches: List<Watch>, trainees: List<CrewMember>, is_settled: Bool, has_mail: Bool }

// This reads the State by itself, since a query that takes `db` can't read the accounts.
export query list(user: User, now: Now, voyage_id: Text) -> Crew {
  db = database.state()
  _ = access.officer(db, user, voyage_id)
  var trainees = List<CrewMember>()
  for (key, trainee) in db.trainees.all().under(voyage_id).to_list() {
    account = database.members().get(key.1)
    known = ways_in.known_to(db, database.members(), user.id, key.1, now)
    trainees.push(CrewMember {
      id: key.1,
      berth: Berth(trainee),
      email: account.map(sign_in_names.address_of) else "",
      signs_in_as: account?.name else "",
      password: known.password,
      has_pass: known.has_pass,
    })
  }

  Crew {
    watches: db.watches.all()
      .under(voyage_id)
      .map(row => Watch { id: row.key().1, name: row.value() }),
    trainees: trainees.sorted_by(trainee => unicode.name_key(trainee.berth.name)),
    is_settled: db.is_open(voyage_id),
    has_mail: account_mail.is_set_up(),
  }
}

pub fn saved_trainee(db: State, voyage_id: Str, id: Str) -> Trainee {
  db.trainees.get((voyage_id, id)) else fail calls.not_found("They aren't on this voyage.")
}

// Writers go by names, so two that are the same would send a note to the wrong page.
fn check_name_is_free(db: State, voyage_id: Str, id: Str, name: Str) {
  for other in roster.aboard(db, voyage_id) {
    if other.id != id and names.are_alike(other.name, name) {
      fail calls.invalid(
        "Someone called {other.name} is already aboard. Add a surname or a nickname."
      )
    }
  }
}

fn check_is_no_officer(account: members.Member) {
  if account.role >= Role.officer.rank() {
    fail crew_list.refusal("{account.name} is an officer, and can't be a trainee too.")
  }
}

fn save_berth(edit db: State, tx: Tx, voyage_id: Str, id: Str, berth: Berth) {
  account = tx.members.get(id)
    else fail calls.invalid("Their invitation has been withdrawn. Add them to a watch again.")
  if db.is_open(voyage_id) and berth.watch_id != db.watch_of(voyage_id, id) {
    fail calls.invalid("The book is open, so the crew and their watches can't change.")
  }

  if berth.watch_id is some(watch_id) {
    if db.watch_of(voyage_id, id) is none { check_is_no_officer(account) }
    _ = watches.name_of(db, voyage_id, watch_id)
    check_name_is_free(db, voyage_id, id, berth.name)
  }

  db.trainees.put((voyage_id, id), Trainee { name: berth.name, watch_id: berth.watch_id })
}

// What an officer is asked about, on one line. It may be a nickname, or it may be a sibling.
fn question(address: Str, known_as: Str, entered: Str) -> Text {
  "{address} is {known_as}'s account, but you've entered {entered}.".replace("\n", " ")
}

// Nobody has come aboard on an account that had another name, unless the officer agreed to that.
spec fn keeps_names(before: State, after: State, tx: Tx, voyage_id: Str, agreed: [Text]) -> Bool {
  every id: Text {
    listed = before.trainees.row((voyage_id, id))
    old_name = if listed is some(it) { some(it.name) } else { before.names.row(id) }
    if old_name is some(known_as) and after.trainees.row((voyage_id, id)) is some(trainee) {
      listed == trainee
        or names.are_alike(known_as, trainee.name)
        or (tx.members.get(id) is some(account)
          and agreed.has(question(account.name, known_as, trainee.name)))
    }
  }
}

// This is none if the account is new, or already goes by that name. Someone who was taken off goes
// by their name on this voyage, since the notes about them were written to that.
fn question_for(db: State, tx: Tx, voyage_id: Str, id: Str, entered: Str) -> Text? {
  known_as = db.trainees.get((voyage_id, id))?.name else try db.names.get(id)
  if names.are_alike(known_as, entered) { return none }
  question((try tx.members.get(id)).name, known_as, entered)
}

// Adds everyone in the list to a watch, or nobody if any of them is refused. If an address has an
// account under another name, the refusal has the code "other_name", and the officer agrees by
// sending its message back. Checking the mail settings needs a port, so Boarding's `save` is the
// transaction.
export mutation add(
  _: Staff,
  voyage_id: Text,
  watch_id: Text,
  list: Text,
  names_only: Bool = false,
  agreed: Text = "",
) -> After<Boarding, ()> {
  newcomers = crew_list.read(list, names_only: names_only)
  After(Boarding {
    voyage_id,
    watch_id,
    newcomers,
    agreed: agreed.lines().map(it => Text(it)),
    has_mail: account_mail.is_set_up(),
  })
}

data Boarding {
  voyage_id: Text,
  watch_id: Text,
  newcomers: List<crew_list.Newcomer>,
  agreed: List<Text>,
  has_mail: Bool,
}

Boarding is backend.Change {
  fn save(self, staff: Staff, edit db: State, edit tx: Tx) {
    claim if succeeds { keeps_names(old db, db, tx, @voyage_id, @agreed) }

    _ = access.acting_officer(db, tx, @voyage_id)

    // The accounts are settled first, so that each role is checked as it will be saved.
    ids = @newcomers.map(newcomer => match newcomer.address {
      some(address) => find_or_add(edit db, edit tx, staff, address, @has_mail)
      none => add_account(edit tx, sign_in_names.make_up(tx.members, newcomer.name))
    })

    by_line =
      List.filled_by(ids.size, i => question_for(db, tx, @voyage_id, ids[i], @newcomers[i].name))
    questions = by_line.filter_map(it => it)
    for i, newcomer in @newcomers {
      invariant every id: Text {
        db.trainees.row((@voyage_id, id)) == old db.trainees.row((@voyage_id, id))
          or (tx.members.get(id) is not none and any j in 0..i {
            ids[j] == id and db.trainees.row((@voyage_id, id))?.name == @newcomers[j].name
          })
      }

      id = ids[i]
      if newcomer.address is some(address)
          and db.trainees.get((@voyage_id, id)) is some(trainee)
          and trainee.watch_id is not none {
        fail crew_list.refusal("{address} is already aboard, as {trainee.name}.")
      }

      if not db.names.has(id) { db.names.put(id, newcomer.name) }
      save_berth(edit db, tx, @voyage_id, id, Berth { name: newcomer.name, watch_id: @watch_id })
    }

    // This comes last, so that nobody is asked about a list that would be refused anyway.
    if not questions.all(it => @agreed.has(it)) {
      fail calls.invalid(questions.join("\n")).with_code("other_name")
    }
  }
}

fn add_account(edit tx: Tx, take name: Text) -> Text {
  members.add_account(edit tx, name, members.no_password(), database).id
}

// Returns the id of the trainee's account. If the site has mail, anyone who has no password is sent
// a new link.
fn find_or_add(edit db: State, edit tx: Tx, staff: Staff, address: Str, has_mail: Bool) -> Text {
  if tx.members.by_name(address) is some(account) {
    check_is_no_officer(account)
    if account.disabled {
      fail crew_list.refusal("{address} has been disabled. Enable it under People first.")
    }

    if not account.invited or not has_mail { return account.id }
  }

  if has_mail {
    return people.send_invitation(edit db, edit tx, staff, address)
  }

  id = add_account(edit tx, address)
  members.confirm_address(edit tx, id, address, members.as_staff(staff), database)
  id
}

// Corrects a name, moves someone to another watch, takes them off the voyage or puts them back.
export mutation update(
  user: User,
  edit db: State,
  edit tx: Tx,
  voyage_id: Text,
  id: Text,
  change: Edit<Berth>,
) -> Berth {
  _ = access.officer(db, user, voyage_id)
  berth = change.over(Berth(saved_trainee(db, voyage_id, id)))
  save_berth(edit db, tx, voyage_id, id, berth)
  berth
}

// Mails a new link to a trainee whose invitation was lost or has expired.
export mutation invite_again(_: Staff, voyage_id: Text, id: Text) -> After<Reminder, ()> {
  account_mail.check_can_send()
  After(Reminder { voyage_id, id })
}

data Reminder { voyage_id: Text, id: Text }

Reminder is backend.Change {
  fn save(self, staff: Staff, edit db: State, edit tx: Tx) {
    _ = access.acting_officer(db, tx, @voyage_id)
    _ = saved_trainee(db, @voyage_id, @id)
    account = tx.members.get(@id) else fail calls.not_found("Their account has been deleted.")
    if ways_in.known_to(db, tx.members, tx.user_id, @id, tx.now).password is :chosen {
      fail calls.invalid("They've already accepted their invitation.")
    }

    if not sign_in_names.is_address(account.name) {
      fail calls.invalid("They have no email address. Make them a boarding pass instead.")
    }

    _ = find_or_add(edit db, edit tx, staff, account.name, true)
  }
}

// Moves the invitation of a trainee who has never had a password. They keep their account, and so
// all that's filed under it.
export mutation correct_address(
  _: Staff,
  voyage_id: Text,
  id: Text,
  change: Edit<Text>,
) -> After<Correction, Text> {
  After(Correction { voyage_id, id, change, has_mail: account_mail.is_set_up() })
}

data Correction { voyage_id: Text, id: Text, change: Edit<Text>, has_mail: Bool }

Correction is backend.Change {
  fn save(self, staff: Staff, edit db: State, edit tx: Tx) -> Text {
    claim identical(db, State { ..old db, working_passes: db.working_passes })
    claim db.working_passes.differs_only_at(old db.working_passes, @id)

    _ = access.acting_officer(db, tx, @voyage_id)
    _ = saved_trainee(db, @voyage_id, @id)
    address = change_address(edit db, edit tx, staff, @id, @change)
    if @has_mail { password_reset.queue_code(edit tx, @id, database) }
    address
  }
}

// Whoever changes an address can sign in as its owner, so every change of one comes through here.
pub fn change_address(
  edit db: State,
  edit tx: Tx,
  staff: Staff,
  id: Str,
  change: Edit<Text>,
) -> Text {
  claim before members.set_name(_, member_id, _, _, _) {
    (old tx).members.get(member_id) is some(member)
      and member.invited
      and not ways_in.has_lost_password(old db, member_id)
      and not member.disabled
      and member.role < Role.officer.rank()
      and not access.are_shipmates(old db, (old tx).user_id, member_id)
  }

  claim if succeeds { db.working_passes.row(id) is none }

  access.check_is_no_shipmate(db, tx.user_id, id)
  account = tx.members.get(id) else fail calls.not_found("Their invitation has been withdrawn.")
  if ways_in.has_had_password(db, tx.members, id) {
    fail calls.invalid("They've already chosen a password, so their address can't be changed.")
  }

  if account.disabled {
    fail calls.invalid("Their account has been disabled. Enable it under People first.")
  }

  if account.role >= Role.officer.rank() {
    fail calls.invalid("They're an officer now, so their address can't be changed.")
  }

  address = Text(unicode.trim(change.over(sign_in_names.address_of(account))))
  if Email.read(address) is none { fail calls.invalid("“{address}” isn't an email address.") }
  if tx.members.by_name(address) is not none {
    fail calls.invalid("{address} already has an account.")
  }

  // A new name ends every earlier link, even one that's still waiting to be mailed.
  members.set_name(edit tx, id, address, members.as_staff(staff), database)
  members.confirm_address(edit tx, id, address, members.as_staff(staff), database)
  db.working_passes.remove(id)
  address
}
