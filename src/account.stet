// Joining, signing in, and a user's own account.
import calls
import unicode
import server/backend { Password, Session, User }
import ../share/joining { anyone_may_join }
import ../share/lines
import ./account_mail
import ./roles { Role }
import ./state { database, State }

pub type UserName = state.UserName

// People with the same name are numbered in the order that they joined, as in "Bo" and "Bo #2".
pub fn name_of(db: State, user_id: Str) -> Text {
  name = db.names.get(user_id) else return ""
  var number = 1
  for row in db.names.all_with_key(it => it.namesakes, state.namesake_key(name)) {
    if row.key() == user_id { break }
    number += 1
  }

  is_clear = number == 1 and not name.has('#') and not reads_as_you(name)
  if is_clear { name } else { "{name} #{number}" }
}

// A page calls its reader "You", so everyone has a namesake in someone who's called that.
fn reads_as_you(name: Str) -> Bool {
  visible = unicode.split_where(name, unicode.is_default_ignorable).join("")
  unicode.equals_no_case(unicode.trim(lines.flatten(visible)), "you")
}

// This has no number, which would tell a stranger who works here.
export query my_name(user: User, db: State) -> Text { db.names.get(user.id) else "" }

export query is_manager(user: User) -> Bool { roles.is_manager(user.role) }
export query is_admin(user: User) -> Bool { user.role >= Role.admin.rank() }

// The page calls this twice: the first call mails a code, and the second brings it. Without that, a
// stranger could take someone's address, and be given their records by staff who go by it. The
// function that's passed last runs in the transaction that adds the user. It can refuse them or
// save rows.
export mutation join(
  edit session: Session,
  name: UserName,
  email: Text,
  password: Password,
  code: Text?,
) by anyone {
  safe to repeat

  if not anyone_may_join { fail calls.forbidden("You need an invitation to join.") }
  account_mail.check_can_send()
  backend.sign_up_with_code(edit session, email, password, code, database, (draft, user) => {
    draft.state.names.insert(user.id, name)
  })
}

export mutation sign_in(edit session: Session, email: Text, password: Password) by anyone {
  safe to repeat

  backend.sign_in(edit session, email, password, database)
}

export mutation change_password(
  edit session: Session,
  user: User,
  old_password: Password,
  new_password: Password,
) {
  backend.change_password(edit session, user, old_password, new_password, database, (_, _) => {})
}
