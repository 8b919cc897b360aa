// A trainee uses their boarding pass.
import calls
import server/backend { Password, Session, Tx }
import server/members
import server/rules
import ./pass_codes
import ./roles { Role }
import ./state { database, State }

// Sets their password, and signs them in. A password that's refused doesn't use up the pass.
export mutation board(edit session: Session, code: Text, password: Password) by anyone {
  code_hash = pass_codes.hash(code)

  // Hashing a password is slow, so it isn't done for a stranger.
  _ = holder(database.state(), database.members(), code_hash, Clock.now())
  hashed = backend.hash_password(password, database)
  name =
    database.change(rules.no_caller(), (db, tx) => use_pass(edit db, edit tx, code_hash, hashed))
  backend.sign_in(edit session, name, password, database)
}

// The account that a code opens, with its id. Every other code gets the same refusal.
fn holder(
  db: State,
  accounts: members.Members,
  code_hash: Str,
  now: Moment,
) -> (Text, members.Member) {
  if db.working_passes.find(it => it.code_hash, code_hash) is some((id, pass))
      and now < pass.expires
      and accounts.get(id) is some(account)
      and account.invited
      and not account.disabled
      and account.role < Role.officer.rank() {
    return (id, account)
  }

  fail calls.invalid(
    "That code doesn't work. Check it, or ask an officer for a new pass. If you've already chosen a password, sign in with that.",
    field: "code",
  )
}

// Returns what they sign in as.
pub fn use_pass(
  edit db: State,
  edit tx: Tx,
  code_hash: Str,
  password: members.PasswordHash,
) -> Text {
  // A pass only opens the account that it was made for, in time, and never an officer's.
  claim before members.set_password(_, id, _, _, _) {
    old db.working_passes.row(id) is some(pass)
      and pass.code_hash == code_hash
      and (old tx).now < pass.expires
      and (old tx).members.get(id) is some(member)
      and member.role < Role.officer.rank()
      and not member.disabled
  }

  // It works once.
  claim if succeeds {
    every id: Text { db.working_passes.row(id)?.code_hash != code_hash }
  }

  claim identical(db, State { ..old db, working_passes: db.working_passes })

  (holder_id, account) = holder(db, tx.members, code_hash, tx.now)
  db.working_passes.remove(holder_id)
  members.set_password(edit tx, holder_id, password, members.allowed_by_app(), database)

  // That leaves an address unconfirmed, and then they couldn't be added to another voyage by it.
  members.confirm_address(edit tx, holder_id, account.name, members.allowed_by_app(), database)
  account.name
}
