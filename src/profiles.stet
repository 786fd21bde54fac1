// A member's ties and reviews, as anyone may see them.
import calls
import time { Date }
import server/backend { Now }
import ./access
import ./lookups
import ./partners { ShownPartner }
import ./shown { are_shown, ShownReview, ShownTie }
import ./state { State }

pub data Profile {
  name: Text,
  ties: List<ShownTie>,
  reviews: List<ShownReview>,
  tied_partners: List<ShownPartner>,  // of the products that they've reviewed
  today: Date,
}

export query page(db: State, now: Now, id: Text) -> Profile by anyone {
  claim if db.is_whole() { succeeds == (db.names.row(id) is not none) }
  claim if succeeds {
    are_shown(result.reviews, db, db.reviews.entries().filter(row => row.1.author_id == id))
  }

  if not db.names.has(id) { fail calls.not_found("There's no such member.") }
  (ties, reviews) = (shown.tie_list(db, lookups.ties_of(db, id)), shown.reviews_by(db, id))
  companies = Set.of(ties.map(tie => tie.maker.id))
  var tied_partners = List<ShownPartner>()
  for review in reviews {
    tied_partners += partners_among(db, review.product.id, companies)
  }

  Profile { name: access.name_of(db, id), ties, reviews, tied_partners, today: time.date(now) }
}

fn partners_among(db: State, product_id: Text, companies: Set<Text>) -> List<ShownPartner> {
  claim if db.is_whole() and db.products.row(product_id) is not none { succeeds }

  access.product(db, product_id).partners
    .filter((id, _) => companies.has(id))
    .map((id, terms) => ShownPartner { product_id, company: shown.maker(db, id), terms })
}
