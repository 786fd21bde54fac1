// A product's vendors, factories and designers, and how moderators change them.
import calls { Edit, Seen }
import time { Date }
import server/backend { Staff, Tx }
import ../share/appearance
import ../share/vocabulary { max_partners }
import ./access
import ./days
import ./lookups
import ./marks { is_tied, should_be_marked }
import ./moderation
import ./ratings { counted }
import ./reaches { Reaches }
import ./shown { Named }
import ./state { ChangedPartner, Product, Reason, Review, State, Terms }

pub data ShownPartner { product_id: Text, company: Named, terms: Terms }

// In the order of their names.
pub fn of_product(db: State, product_id: Str, product: Product) -> List<ShownPartner> {
  claim if every id, _ in product.partners { db.makers.row(id) is not none } { succeeds }
  claim if succeeds { are_shown(result, product) }

  product.partners
    .map((id, terms) => ShownPartner { product_id, company: shown.maker(db, id), terms })
    .sorted_by(it => appearance.sort_key(it.company.name))
}

export mutation add(
  _: Staff,
  edit db: State,
  edit tx: Tx,
  product_id: Text,
  partner_id: Text,
  terms: Terms,
) {
  claim if (old db).is_whole() {
    succeeds
      == (old db.products.row(product_id) is some(it)
        and db.makers.row(partner_id) is not none
        and partner_id != it.maker_id
        and not it.partners.has(partner_id)
        and it.partners.size < 20
        and are_in_time(terms, time.date(tx.now)))
  }

  claim if succeeds { is_saved(old db, db, product_id, partner_id, terms) }

  // A new partner never brings a review back into the independent rating.
  claim every review: Review {
    if succeeds and is_tied(old db, review) { is_tied(db, review) }
  }

  product = access.product(db, product_id)
  if product.partners.has(partner_id) {
    fail calls.invalid(
      "{access.maker(db, partner_id).name} is already a partner in {product.name}."
    )
  }

  check_dates(terms, time.date(tx.now))
  save(edit db, edit tx, product_id, partner_id, terms, none)
}

export mutation change(
  _: Staff,
  edit db: State,
  edit tx: Tx,
  product_id: Text,
  partner_id: Text,
  change: Edit<Terms>,
  reason: Reason?,
) -> Terms {
  claim if succeeds { is_saved(old db, db, product_id, partner_id, result) }
  claim if succeeds and old db.products.row(product_id)?.partners.get(partner_id) != result {
    are_in_time(result, time.date(tx.now))
  }

  previous = access.partner(db, product_id, partner_id)
  terms = change.over(previous)
  if terms == previous { return terms }

  check_dates(terms, time.date(tx.now))
  if reason is none {
    fail calls.invalid("Give a reason for the change.", field: "reason")
  }

  save(edit db, edit tx, product_id, partner_id, terms, reason)
  terms
}

export mutation remove(
  _: Staff,
  edit db: State,
  edit tx: Tx,
  seen: Seen<ShownPartner>,
  reason: Reason,
) {
  claim if succeeds {
    is_saved(old db, db, seen.value.product_id, seen.value.company.id, none)
  }

  (product_id, partner_id) = (seen.value.product_id, seen.value.company.id)
  terms = access.partner(db, product_id, partner_id)
  seen.check_unchanged(ShownPartner { product_id, company: shown.maker(db, partner_id), terms })
  save(edit db, edit tx, product_id, partner_id, none, reason)
}

// How many of a product's reviews would become marked, and how many would become independent.
pub data Effect { marked: Int, cleared: Int }

// What saving the partner on these terms would do, or removing it if there are none.
export query effect(
  _: Staff,
  db: State,
  product_id: Text,
  partner_id: Text,
  terms: Terms?,
) -> Effect {
  claim every after: State {
    if succeeds and is_saved(db, after, product_id, partner_id, terms) {
      result.is_between(db, after, product_id)
    }
  }

  product = access.product(db, product_id)
  changed = with_partner(db, product, partner_id, terms)
  prove every after: State, review: Review {
    if is_saved(db, after, product_id, partner_id, terms) and review.product_id == product_id {
      is_tied(after, review) == should_be_marked(db, review, changed)
    }
  }

  compare_marks(db, product_id, product, changed)
}

// This is `pub` for sizes.tests, which can't make the `Staff` that the query takes.
pub fn compare_marks(db: State, product_id: Str, product: Product, changed: Product) -> Effect {
  (reaches, rows) = (Reaches.of(db), lookups.reviews_of(db, product_id))
  Effect {
    marked: rows.count(row => reaches.mark(row.1, changed) and not reaches.mark(row.1, product)),
    cleared: rows.count(row => reaches.mark(row.1, product) and not reaches.mark(row.1, changed)),
  }
}

fn check_dates(terms: Terms, today: Date) {
  if terms.first is some(day) { days.check(day, today, "first") }
  if terms.last is some(day) { days.check(day, today, "last") }
}

fn save(
  edit db: State,
  edit tx: Tx,
  product_id: Str,
  partner_id: Str,
  terms: Terms?,
  reason: Reason?,
) {
  product = access.product(db, product_id)
  db.products.put(product_id, with_partner(db, product, partner_id, terms))
  moderation.record(edit db, edit tx, product_id, :changed_partner(ChangedPartner {
    product: product.name,
    maker: access.maker(db, product.maker_id).name,
    partner_id,
    partner: access.maker(db, partner_id).name,
    from: product.partners.get(partner_id),
    to: terms,
    reason,
  }))
}

// The product with that partner on these terms, or without it if there are none.
fn with_partner(db: State, product: Product, partner_id: Str, terms: Terms?) -> Product {
  company = access.maker(db, partner_id)
  if partner_id == product.maker_id {
    fail calls.invalid("{company.name} makes {product.name}, so it can't be its partner too.")
  }

  var partners = product.partners
  if terms is some(it) { partners[partner_id] = it } else { _ = partners.swap_remove(partner_id) }
  if partners.size > max_partners {
    fail calls.invalid("{product.name} already has {max_partners} partners.")
  }

  Product { ..product, partners }
}

// ## What should be shown, saved and foretold

// The list has each of the product's partners once, with its role and dates.
pub spec fn are_shown(list: [ShownPartner], product: Product) -> Bool {
  is_permutation(list.map(it => it.company.id), product.partners.keys())
    and every it in list { product.partners.get(it.company.id) == it.terms }
}

// That partner now has these terms, or has gone if there are none. Nothing else that decides a mark
// has changed.
spec fn is_saved(
  before: State,
  after: State,
  product_id: Str,
  partner_id: Str,
  terms: Terms?,
) -> Bool {
  identical(after.ties, before.ties)
    and identical(after.reviews, before.reviews)
    and after.products.differs_only_at(before.products, product_id)
    and before.products.row(product_id) is some(was)
    and after.products.row(product_id) is some(now)
    and now.maker_id == was.maker_id
    and every id: Text {
      now.partners.get(id) == if id == partner_id { terms } else { was.partners.get(id) }
    }
}

spec fn Effect.is_between(self, before: State, after: State, product_id: Str) -> Bool {
  reviews = counted(before, product_id, :all)
  @marked == reviews.count(review => not is_tied(before, review) and is_tied(after, review))
    and @cleared == reviews.count(review => is_tied(before, review) and not is_tied(after, review))
}

spec fn are_in_time(terms: Terms, today: Date) -> Bool {
  (if terms.first is some(day) { is_in_time(day, today) })
    and if terms.last is some(day) { is_in_time(day, today) }
}

spec fn is_in_time(day: Date, today: Date) -> Bool {
  1970 <= day.year and (day.year, day.month, day.day) <= marks.anniversary(today, 1)
}
