// Signing in, and a user's own account. People join by invitation, in people.stet.
import calls { Edit }
import server/backend { Password, Session, Staff, User }
import ./access
import ./spelling
import ./state { database, State }

pub type UserName = state.UserName

pub data Me { name: UserName, is_clerk: Bool, is_admin: Bool }

export query me(user: User, db: State) -> Me {
  name = db.names.get(user.id) else panic("every account is made with a name")
  Me { name, is_clerk: access.is_clerk(user), is_admin: access.is_admin(user) }
}

// A driver who could choose their name could pose as a colleague.
export mutation rename(staff: Staff, edit db: State, change: Edit<UserName>) -> UserName {
  change_name(edit db, staff.id, change)
}

pub fn change_name(edit db: State, user_id: Str, change: Edit<UserName>) -> UserName {
  name = change.over(db.names.get(user_id) else fail calls.not_found())
  check_name(db, user_id, name)
  db.names.put(user_id, name)
  name
}

// The sheets go by names, so nobody may be given a colleague's. Anyone can keep the one they have.
pub fn check_name(db: State, user_id: Str, name: Str) {
  if db.names.get(user_id) == name { return }
  if not spelling.is_legible(name) { fail calls.invalid(spelling.what_is_allowed("name")) }
  if is_name_taken(db, user_id, name) {
    fail calls.invalid("Someone else has that name. Add an initial to tell the two apart.")
  }
}

pub fn is_name_taken(db: State, user_id: Str, name: Str) -> Bool {
  key = spelling.name_key(name)
  db.names.all().to_list().any(((id, other)) => id != user_id and spelling.name_key(other) == key)
}

export mutation sign_in(edit session: Session, email: Text, password: Password) by anyone {
  safe to repeat

  backend.sign_in(edit session, email, password, database)
}

export mutation change_password(
  edit session: Session,
  user: User,
  old_password: Password,
  new_password: Password,
) {
  backend.change_password(edit session, user, old_password, new_password, database, (_, _) => {})
}
