// An officer says who the trainees are, and which watch each is in.
//
// Checking the mail settings needs a port, which a transaction can't use. So each export that may
// send mail returns `After`, with a transaction that has a file of its own.
import calls { Edit }
import unicode
import server/backend { After, Now, Staff, Tx, User }
import ./access
import ./account_mail
import ./additions { Addition }
import ./addresses { Correction }
import ./berths
import ./berths { Berth }
import ./crew_list
import ./other_names
import ./reminders { Reminder }
import ./sign_in_names
import ./state { database, State }
import ./watches
import ./ways_in { PasswordState }

// `email` is "" for someone who has no address.
pub data CrewMember {
  key id: Text,
  berth: Berth,
  email: Text,
  signs_in_as: Text,
  password: PasswordState,
  has_pass: Bool,
}

pub data Watch { key id: Text, name: watches.WatchName }

// `trainees` includes those who have been taken off the voyage.
pub data Crew { watches: List<Watch>, trainees: List<CrewMember>, is_settled: Bool, has_mail: Bool }

// This reads the State by itself, since a query that takes `db` can't read the accounts.
export query list(user: User, now: Now, voyage_id: Text) -> Crew {
  db = database.state()
  _ = access.officer(db, user, voyage_id)
  var trainees = List<CrewMember>()
  for (key, trainee) in db.trainees.all().under(voyage_id).to_list() {
    account = database.members().get(key.1)
    known = ways_in.known_to(db, database.members(), user.id, key.1, now)
    trainees.push(CrewMember {
      id: key.1,
      berth: Berth(trainee),
      email: account.map(sign_in_names.address_of) else "",
      signs_in_as: account?.name else "",
      password: known.password,
      has_pass: known.has_pass,
    })
  }

  Crew {
    watches: db.watches.all()
      .under(voyage_id)
      .map(row => Watch { id: row.key().1, name: row.value() }),
    trainees: trainees.sorted_by(trainee => unicode.name_key(trainee.berth.name)),
    is_settled: db.is_open(voyage_id),
    has_mail: account_mail.is_set_up(),
  }
}

// Adds everyone in the list to a watch, or nobody if any of them is refused. If an address has an
// account under another name, the refusal has the code "other_name", and the officer agrees by
// sending its message back.
export mutation add(
  _: Staff,
  voyage_id: Text,
  watch_id: Text,
  list: Text,
  names_only: Bool = false,
  agreed: Text = "",
) -> After<Addition, ()> {
  newcomers = crew_list.read(list, names_only: names_only)
  After(Addition {
    voyage_id,
    watch_id,
    newcomers,
    agreed: other_names.read_agreement(agreed),
    has_mail: account_mail.is_set_up(),
  })
}

// Corrects a name, moves someone to another watch, takes them off the voyage or puts them back.
export mutation update(
  user: User,
  edit db: State,
  edit tx: Tx,
  voyage_id: Text,
  id: Text,
  change: Edit<Berth>,
) -> Berth {
  _ = access.officer(db, user, voyage_id)
  berth = change.over(Berth(berths.saved_trainee(db, voyage_id, id)))
  berths.save(edit db, tx, voyage_id, id, berth)
  berth
}

// Mails a new link to a trainee whose invitation was lost or has expired.
export mutation invite_again(_: Staff, voyage_id: Text, id: Text) -> After<Reminder, ()> {
  account_mail.check_can_send()
  After(Reminder { voyage_id, id })
}

// Moves the invitation of a trainee who has never had a password. They keep their account, and so
// all that's filed under it.
export mutation correct_address(
  _: Staff,
  voyage_id: Text,
  id: Text,
  change: Edit<Text>,
) -> After<Correction, Text> {
  After(Correction { voyage_id, id, change, has_mail: account_mail.is_set_up() })
}
