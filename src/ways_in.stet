// How someone gets into their account, and how much of that an officer may know.
import server/members
import ./access
import ./state { State }

pub type PasswordState =
  | never_chosen
  | chosen
  | ended       // by a boarding pass, and they haven't chosen another
  | no_account  // Their invitation was withdrawn.

pub spec fn has_lost_password(db: State, id: Str) -> Bool {
  any record_id: Text { db.pass_records.row((id, record_id))?.ended_password == true }
}

// An account's `invited` only says that it has no password now. Only a pass takes one away, so the
// record of passes has the rest.
fn password_of(db: State, accounts: members.Members, id: Str) -> PasswordState {
  is_invited = accounts.get(id)?.invited
  if is_invited == false { return :chosen }
  was_ended = db.pass_records.all()
    .under(id)
    .keys()
    .any(key => db.pass_records.get((id, key.1))?.ended_password == true)
  if was_ended { :ended } else if is_invited is none { :no_account } else { :never_chosen }
}

// Any officer may know this much.
pub fn has_had_password(db: State, accounts: members.Members, id: Str) -> Bool {
  claim result == (accounts.get(id)?.invited == false or has_lost_password(db, id))

  password_of(db, accounts, id) is :chosen | :ended
}

pub data WaysIn { password: PasswordState, has_pass: Bool }

// Whatever else an officer is told of a password or a pass goes by this, refusals included.
pub fn known_to(
  db: State,
  accounts: members.Members,
  officer_id: Str,
  id: Str,
  now: Moment,
) -> WaysIn {
  // An old shipmate learns whether they've ever had a password, and nothing more.
  claim if access.are_shipmates(db, officer_id, id) {
    not result.has_pass
      and result.password is not :ended
      and (result.password is :chosen)
        == (accounts.get(id)?.invited == false or has_lost_password(db, id))
  }

  password = password_of(db, accounts, id)
  if access.have_sailed_together(db, officer_id, id) {
    return WaysIn { password: if password is :ended { :chosen } else { password }, has_pass: false }
  }

  WaysIn { password, has_pass: db.working_passes.get(id) is some(pass) and now < pass.expires }
}
