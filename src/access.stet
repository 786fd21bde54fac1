// Who may see and do what. Queries and mutations get their rows from these functions, and don't
// test the user themselves.
import server/backend { User }
import ./roles { Role }
import ./state { State }

pub fn is_moderator(user: User) -> Bool { user.role >= Role.moderator.rank() }

// ## What anyone may read

pub fn name_of(db: State, member_id: Str) -> Text { db.names.get(member_id) else "" }
