// Who may see and do what. Queries and mutations get their rows from these functions, and don't
// test the user themselves.
import calls
import server/backend { User }
import ./roles { Role }
import ./state { Maker, Product, State }

pub fn is_moderator(user: User) -> Bool { user.role >= Role.moderator.rank() }

// ## What anyone may read

pub fn name_of(db: State, member_id: Str) -> Text { db.names.get(member_id) else "" }

pub fn maker(db: State, id: Str) -> Maker {
  db.makers.get(id) else fail calls.not_found("That maker isn't listed.")
}

pub fn product(db: State, id: Str) -> Product {
  db.products.get(id) else fail calls.not_found("That product isn't listed.")
}
