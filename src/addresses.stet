// The transaction of `crew.correct_address`, which gives a trainee's account another address.
import calls { Edit }
import email { Email }
import unicode
import server/backend { Staff, Tx }
import server/members
import server/password_reset
import ./access
import ./berths
import ./roles { Role }
import ./sign_in_names
import ./state { database, State }
import ./ways_in

pub data Correction { voyage_id: Text, id: Text, change: Edit<Text>, has_mail: Bool }

pub Correction is backend.Change {
  fn save(self, staff: Staff, edit db: State, edit tx: Tx) -> Text {
    claim identical(db, State { ..old db, working_passes: db.working_passes })
    claim db.working_passes.differs_only_at(old db.working_passes, @id)

    _ = access.acting_officer(db, tx, @voyage_id)
    _ = berths.saved_trainee(db, @voyage_id, @id)
    address = change_address(edit db, edit tx, staff, @id, @change)
    if @has_mail { password_reset.queue_code(edit tx, @id, database) }
    address
  }
}

// Whoever changes an address can sign in as its owner, so every change of one comes through here.
pub fn change_address(
  edit db: State,
  edit tx: Tx,
  staff: Staff,
  id: Str,
  change: Edit<Text>,
) -> Text {
  claim before members.set_name(_, member_id, _, _, _) {
    (old tx).members.get(member_id) is some(member)
      and member.invited
      and not ways_in.has_lost_password(old db, member_id)
      and not member.disabled
      and member.role < Role.officer.rank()
      and not access.are_shipmates(old db, (old tx).user_id, member_id)
  }

  claim if succeeds { db.working_passes.row(id) is none }

  account = ways_in.account_for(db, tx, id, :new_address)
  address = Text(unicode.trim(change.over(sign_in_names.address_of(account))))
  if Email.read(address) is none { fail calls.invalid("“{address}” isn't an email address.") }
  if tx.members.by_name(address) is not none {
    fail calls.invalid("{address} already has an account.")
  }

  // A new name ends every earlier link, even one that's still waiting to be mailed.
  members.set_name(edit tx, id, address, members.as_staff(staff), database)
  members.confirm_address(edit tx, id, address, members.as_staff(staff), database)
  db.working_passes.remove(id)
  address
}
