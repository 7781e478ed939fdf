// Signing in, and a user's own account.
import calls
import server/backend { Password, Session, Tx, User }
import server/members { Members }
import ./on_file
import ./roles { Role }
import ./rows { Signature }
import ./state { database, State }

pub type UserName = state.UserName

pub fn name_of(db: State, user_id: Str) -> Text { db.names.get(user_id) else "" }

// Two people can have the same name, but not the same address.
pub data Identity { name: Text, email: Text }

// Addresses aren't in State, so a query gets `accounts` from `database.members()`, and reads its
// rows with `database.read`.
pub fn identify(db: State, accounts: Members, user_id: Str) -> Identity {
  claim accounts.get(user_id)?.name == result.email

  found = accounts.get(user_id) else panic("an account that has been used is never removed")
  Identity { name: name_of(db, user_id), email: found.name }
}

// The signature of whoever is making this change.
pub fn signature(db: State, tx: Tx) -> Signature {
  claim on_file.is_signature_of(result, tx.members, tx.user_id, tx.now)

  Signature { account_id: tx.user_id, person: identify(db, tx.members, tx.user_id), at: tx.now }
}

pub fn is_disabled(accounts: Members, user_id: Str) -> Bool {
  accounts.get(user_id)?.disabled == true
}

export query my_name(user: User, db: State) -> Text { name_of(db, user.id) }

export query is_staff(user: User) -> Bool { user.role >= Role.staff.rank() }
export query is_admin(user: User) -> Bool { user.role >= Role.admin.rank() }

// Nobody creates their own account. This is only here to say so to a caller that still asks, such
// as a tab that has been open since an earlier release.
export mutation join(
  edit session: Session,
  name: UserName,
  email: Text,
  password: Password,
  code: Text?,
) by anyone {
  safe to repeat

  _ = (session, name, email, password, code)  // A call is read by these names, so they stay.
  fail calls.forbidden("You need an invitation to join.")
}

export mutation sign_in(edit session: Session, email: Text, password: Password) by anyone {
  safe to repeat

  backend.sign_in(edit session, email, password, database)
}

export mutation change_password(
  edit session: Session,
  user: User,
  old_password: Password,
  new_password: Password,
) {
  backend.change_password(edit session, user, old_password, new_password, database, (_, _) => {})
}
