// Who may see and do what. Queries and mutations get their rows from these functions, and don't
// test the user themselves.
import calls
import server/backend { User }
import server/private_rows { Private }
import ../share/appearance
import ./roles { Role }
import ./state { Maker, Product, Request, Review, State, Terms, Tie }

pub fn is_moderator(user: User) -> Bool { user.role >= Role.moderator.rank() }

// ## What anyone may read

pub fn name_of(db: State, member_id: Str) -> Text {
  appearance.in_typed_order(db.names.get(member_id) else "")
}

pub fn maker(db: State, id: Str) -> Maker {
  db.makers.get(id) else fail calls.not_found("That maker isn't listed.")
}

pub fn product(db: State, id: Str) -> Product {
  db.products.get(id) else fail calls.not_found("That product isn't listed.")
}

pub fn partner(db: State, product_id: Str, partner_id: Str) -> Terms {
  product(db, product_id).partners.get(partner_id)
    else fail calls.not_found("That partner has been removed.")
}

pub fn review(db: State, id: Str) -> Review {
  db.reviews.get(id) else fail calls.not_found("That review has been removed.")
}

pub fn tie(db: State, id: Str) -> Tie {
  db.ties.get(id) else fail calls.not_found("That tie has been removed.")
}

// ## What's a member's own

pub fn own_review(db: State, user: User, id: Str) -> Review {
  saved = review(db, id)
  if saved.author_id != user.id { fail calls.forbidden("That isn't your review.") }
  saved
}

pub fn own_tie(db: State, user: User, id: Str) -> Tie {
  saved = tie(db, id)
  if saved.member_id != user.id { fail calls.forbidden("That isn't your tie.") }
  saved
}

// Returns none unless the request is the user's own, or they're a moderator.
pub fn request(user: User, stored: Private<Request>) -> read Request? {
  from stored

  claim if result is not none {
    stored.owner == user.id or user.role >= Role.moderator.rank()
  }

  if stored.owner != user.id and not is_moderator(user) { return none }
  stored.read(private_rows.read_as(stored.owner))
}
