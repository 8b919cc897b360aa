// The transaction of `crew.invite_again`, which mails a trainee a new link.
import calls
import server/backend { Staff, Tx }
import ./access
import ./berths
import ./people
import ./sign_in_names
import ./state { State }
import ./ways_in

pub data Reminder { voyage_id: Text, id: Text }

pub Reminder is backend.Change {
  fn save(self, staff: Staff, edit db: State, edit tx: Tx) {
    _ = access.acting_officer(db, tx, @voyage_id)
    _ = berths.saved_trainee(db, @voyage_id, @id)
    account = tx.members.get(@id) else fail calls.not_found("Their account has been deleted.")
    if ways_in.known_to(db, tx.members, tx.user_id, @id, tx.now).password is :chosen {
      fail calls.invalid("They've already accepted their invitation.")
    }

    if not sign_in_names.is_address(account.name) {
      fail calls.invalid("They have no email address. Make them a boarding pass instead.")
    }

    berths.check_may_sail(account, account.name)
    _ = people.send_invitation(edit db, edit tx, staff, account.name)
  }
}
