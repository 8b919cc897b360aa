// What officers and admins do to other people's accounts. Each can change those of a lower rank,
// and admins can also demote or disable each other. Nobody can change their own, so an admin is
// always left.
//
// Nothing here sets a password or an address, since whoever can do that can sign in as anyone, and
// read what's private to them. People choose their own passwords, by a mailed link or a boarding
// pass. Until a trainee has, `crew.correct_address` can send that link elsewhere.
import calls
import error
import logging
import server/backend { After, Staff, Tx, User }
import server/members
import server/password_reset
import ./access
import ./account
import ./account { UserName }
import ./account_mail
import ./roles
import ./roles { Role }
import ./sign_in_names
import ./state { database, State }
import ./ways_in

// If the role went to whoever joined first, a stranger could take over a new server. If no admin
// can sign in, a new ADMIN_EMAIL adds another, who can then disable the old ones.
pub fn add_first_admin() {
  if Env.get("ADMIN_EMAIL") is some(address)
      and address != ""
      and not sign_in_names.is_valid_address(address) {
    if database.members().list(limit: 1).items.is_empty() {
      fail error.other("the first admin can't be added, since ADMIN_EMAIL isn't an email address")
    }

    return logging.warn("no admin was added, since ADMIN_EMAIL isn't an email address")
  }

  members.add_admin_from_env_with(
    "ADMIN_EMAIL",
    "ADMIN_PASSWORD",
    database,
    Role.admin.rank(),
    (draft, admin) => { draft.state.names.insert(admin.id, "Admin") },
  )
}

pub data Person {
  key id: Text,
  name: Text,
  email: Text,
  role: Role,
  has_had_password: Bool,
  is_disabled: Bool,
  may_change: Bool,
}

export query list(staff: Staff) -> List<Person> {
  database.members().list().items.map(member => Person {
    id: member.id,
    name: account.name_of(database.state(), member.id),
    email: member.name,
    role: roles.with_rank(member.role),
    has_had_password: ways_in.has_had_password(database.state(), database.members(), member.id),
    is_disabled: member.disabled,
    may_change: member.role < staff.role
      or (member.role == staff.role and staff.role >= Role.admin.rank() and member.id != staff.id),
  })
}

// Makes an account, and mails them a link. Until they've used it, inviting them again sends a new
// one. Checking the mail settings needs a port, which a transaction can't use. So this returns
// `After`, and Invitation's `save` is the transaction.
export mutation invite(_: Staff, name: UserName, email: Text, role: Role) -> After<Invitation, ()> {
  account_mail.check_can_send()
  After(Invitation { name, email, role })
}

data Invitation { name: UserName, email: Text, role: Role }

Invitation is backend.Change {
  fn save(self, staff: Staff, edit db: State, edit tx: Tx) {
    if @role is not :trainee { roles.check_at_least(staff.role, :admin) }
    if not sign_in_names.is_valid_address(@email) {
      fail calls.invalid("That isn't a valid name or email address.").with_code("bad_name")
    }

    // The library refuses this too, but not once a pass has ended the password.
    if tx.members.by_name(@email) is some(member)
        and ways_in.known_to(db, tx.members, tx.user_id, member.id, tx.now).password is :chosen {
      fail calls.invalid("That name or email address already has an account.").with_code("taken")
    }

    id = send_invitation(edit db, edit tx, staff, @email)
    give_role(edit db, edit tx, staff, id, @role)
    db.names.put(id, @name)
  }
}

// An invitation takes the place of any boarding pass. Returns their account's id.
pub fn send_invitation(edit db: State, edit tx: Tx, staff: Staff, address: Str) -> Text {
  claim if succeeds { db.working_passes.row(result) is none }

  id = password_reset.invite(edit tx, address, members.as_staff(staff), database).id
  db.working_passes.remove(id)
  id
}

// A page is filed under its trainee's account, so they could never get it back with a new one.
spec fn has_page(db: State, voyage_id: Str, id: Str) -> Bool {
  db.voyages.row(voyage_id) is not none
    and db.trainees.row((voyage_id, id)) is some(trainee)
    and (trainee.watch_id is not none
      or any writer_id: Text { db.notes.row((voyage_id, id, writer_id)) is not none })
}

// Only the voyage's officers may ask, or a promoted trainee could tell whether a shipmate has
// notes.
pub fn check_has_no_page(db: State, user: User, voyage_id: Str, id: Str) {
  claim if succeeds { not has_page(db, voyage_id, id) }

  _ = access.officer(db, user, voyage_id)
  if db.notes.count_under((voyage_id, id)) > 0 {
    fail calls.invalid(
      "The notes about them would be lost with their account. Disable it instead, which ends their link."
    )
  }

  if db.watch_of(voyage_id, id) is not none {
    fail calls.invalid("They're aboard a voyage. Take them off it first.")
  }
}

// Removes someone who hasn't accepted, which ends their link and frees their address.
export mutation withdraw(staff: Staff, edit db: State, edit tx: Tx, id: Text) {
  claim if succeeds {
    every voyage_id: Text { not has_page(old db, voyage_id, id) }
  }

  claim if succeeds {
    (old tx).members.get(id)?.invited != false and not ways_in.has_lost_password(old db, id)
  }

  if ways_in.has_had_password(db, tx.members, id) {
    fail calls.invalid(
      "They've had a password, so their account can't be withdrawn. Disable it instead."
    )
  }

  members.withdraw_invitation(edit tx, id, members.as_staff(staff), database)
  for voyage_id in db.voyages.all().keys() {
    if db.trainees.has((voyage_id, id)) {
      check_has_no_page(db, User.of_staff(staff), voyage_id, id)
    }
  }

  db.names.remove(id)
  db.working_passes.remove(id)
}

export mutation set_role(staff: Staff, edit db: State, edit tx: Tx, id: Text, role: Role) {
  roles.check_at_least(staff.role, :admin)
  give_role(edit db, edit tx, staff, id, role)
}

// Every change of role comes through here.
pub fn give_role(edit db: State, edit tx: Tx, staff: Staff, id: Str, role: Role) {
  // Nobody's role is raised while they're aboard a shut book, or have no address.
  claim before members.set_role(_, member_id, rank, _, _) {
    if (old tx).members.get(member_id) is some(member) and rank > member.role {
      sign_in_names.is_address(member.name) and every voyage_id: Text {
        old db.voyages.row(voyage_id)?.is_open != false
          or not access.is_aboard(old db, voyage_id, member_id)
      }
    }
  }

  claim if succeeds and role is not :trainee { db.working_passes.row(id) is none }

  if tx.members.get(id) is some(member) and role.rank() > member.role {
    if not sign_in_names.is_address(member.name) {
      fail calls.invalid("They have no email address, so their role can't be raised.")
    }

    for (voyage_id, voyage) in db.voyages.all().to_list() {
      if not voyage.is_open and db.watch_of(voyage_id, id) is not none {
        fail calls.invalid(
          "They're aboard {voyage.details.title}, so their role can't be raised until its book is open."
        )
      }
    }
  }

  members.set_role(edit tx, id, role.rank(), members.as_staff(staff), database)
  if role is not :trainee { db.working_passes.remove(id) }
}

// For someone who has left. They're signed out and can't sign in, and their rows stay.
export mutation set_disabled(
  staff: Staff,
  edit db: State,
  edit tx: Tx,
  id: Text,
  is_disabled: Bool,
) {
  claim if succeeds and is_disabled { db.working_passes.row(id) is none }

  if is_disabled {
    members.disable(edit tx, id, members.as_staff(staff), database)
    db.working_passes.remove(id)
  } else {
    members.enable(edit tx, id, members.as_staff(staff), database)
  }
}
