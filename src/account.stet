// Signing in, and a user's own account. Nobody joins by themselves, since an officer adds them.
import smtp
import unicode
import server/backend { Password, Session, User }
import ./roles
import ./roles { Role }
import ./state { database, State }

pub type UserName = state.UserName

pub fn name_of(db: State, user_id: Str) -> Text { db.names.get(user_id) else "" }

pub data Me { name: Text, role: Role }

export query me(user: User, db: State) -> Me {
  Me { name: name_of(db, user.id), role: roles.with_rank(user.role) }
}

export mutation sign_in(edit session: Session, email: Text, password: Password) by anyone {
  safe to repeat

  backend.sign_in(edit session, account_name(unicode.trim(email)), password, database)
}

// An invitation's email field may have turned müller.de into xn--mller-kva.de. The sign-in form's
// field doesn't, since it has to take a sign-in name too.
fn account_name(typed: Str) -> Text {
  if database.members().by_name(typed) is not none { return typed }
  address = smtp.Address.parse_international(typed) else return typed
  address.with_ascii_domain().as_str()
}

export mutation change_password(
  edit session: Session,
  user: User,
  old_password: Password,
  new_password: Password,
) {
  backend.change_password(edit session, user, old_password, new_password, database, (_, _) => {})
}
