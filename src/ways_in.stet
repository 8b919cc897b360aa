// How someone gets into their account, and how much of that an officer may know or change.
import calls
import server/backend { Tx }
import server/members
import ./access
import ./roles { Role }
import ./state { State }

pub type PasswordState =
  | never_chosen
  | chosen
  | ended       // by a boarding pass, and they haven't chosen another
  | no_account  // Their invitation was withdrawn.

pub spec fn has_lost_password(db: State, id: Str) -> Bool {
  any record_id: Text { db.pass_records.row((id, record_id))?.ended_password == true }
}

// An account's `invited` only says that it has no password now. Only a pass takes one away, so the
// record of passes has the rest.
fn password_of(db: State, accounts: members.Members, id: Str) -> PasswordState {
  claim (result is :chosen) == (accounts.get(id)?.invited == false)
  claim (result is :ended) == (result is not :chosen and has_lost_password(db, id))

  is_invited = accounts.get(id)?.invited
  if is_invited == false { return :chosen }

  for row in db.pass_records.all().under(id) {
    if row.value().ended_password {
      prove db.pass_records.row((id, row.key().1))?.ended_password == true
      return :ended
    }
  }

  if is_invited is none { :no_account } else { :never_chosen }
}

// Any officer may know this much.
pub fn has_had_password(db: State, accounts: members.Members, id: Str) -> Bool {
  claim result == (accounts.get(id)?.invited == false or has_lost_password(db, id))

  password_of(db, accounts, id) is :chosen | :ended
}

pub data WaysIn { password: PasswordState, has_pass: Bool }

// Whatever else an officer is told of a password or a pass goes by this, refusals included.
pub fn known_to(
  db: State,
  accounts: members.Members,
  officer_id: Str,
  id: Str,
  now: Moment,
) -> WaysIn {
  // An old shipmate learns whether they've ever had a password, and nothing more.
  claim if access.are_shipmates(db, officer_id, id) {
    not result.has_pass
      and result.password is not :ended
      and (result.password is :chosen)
        == (accounts.get(id)?.invited == false or has_lost_password(db, id))
  }

  password = password_of(db, accounts, id)
  if access.have_sailed_together(db, officer_id, id) {
    return WaysIn { password: if password is :ended { :chosen } else { password }, has_pass: false }
  }

  WaysIn { password, has_pass: db.working_passes.get(id) is some(pass) and now < pass.expires }
}

// An officer could use either of these to sign in as the trainee.
pub type NewWayIn = pass | new_address

// Returns their account, or fails with the reason that the caller can't give them this way in.
pub fn account_for(db: State, tx: Tx, id: Str, way: NewWayIn) -> members.Member {
  access.check_is_no_shipmate(db, tx.user_id, id)
  account = tx.members.get(id) else fail calls.not_found("Their invitation has been withdrawn.")
  if way is :new_address and has_had_password(db, tx.members, id) {
    fail calls.invalid("They've already chosen a password, so their address can't be changed.")
  }

  if account.disabled {
    fail calls.invalid("Their account has been disabled. Enable it under People first.")
  }

  if account.role >= Role.officer.rank() {
    fail calls.invalid(match way {
      :pass => "They're an officer now, so they can't have a pass."
      :new_address => "They're an officer now, so their address can't be changed."
    })
  }

  account
}
