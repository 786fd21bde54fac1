// Joining, signing in, and a user's own account.
import server/backend { Password, Session, User }
import ./access
import ./account_mail
import ./names
import ./roles { Role }
import ./state { database, State, UserName }

pub data Me { id: Text, name: Text, is_moderator: Bool }

// This is none for a visitor.
export query me(user: User?, db: State) -> Me? by anyone {
  member = try user
  Me {
    id: member.id,
    name: access.name_of(db, member.id),
    is_moderator: access.is_moderator(member),
  }
}

export query my_name(user: User, db: State) -> Text { access.name_of(db, user.id) }

export query is_admin(user: User) -> Bool { user.role >= Role.admin.rank() }

// The page calls this twice: the first call mails a code, and the second brings it. Without that, a
// stranger could take someone's address, and be given their records by staff who go by it. The
// function that's passed last runs in the transaction that adds the user. It can refuse them or
// save rows.
export mutation join(
  edit session: Session,
  name: UserName,
  email: Text,
  password: Password,
  code: Text?,
) by anyone {
  safe to repeat

  account_mail.check_can_send()
  backend.sign_up_with_code(edit session, email, password, code, database, (draft, user) => {
    names.give_to_member(edit draft.state, user.id, name)
  })
}

export mutation sign_in(edit session: Session, email: Text, password: Password) by anyone {
  safe to repeat

  backend.sign_in(edit session, email, password, database)
}

export mutation change_password(
  edit session: Session,
  user: User,
  old_password: Password,
  new_password: Password,
) {
  backend.change_password(edit session, user, old_password, new_password, database, (_, _) => {})
}
