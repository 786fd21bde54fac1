// Which reviews are marked. Nothing here is saved, so a tie that's declared late marks the reviews
// that came before it, and a tie that's removed marks nothing.
import time { Date }
import ../share/period { Period, reach_between, Span }
import ./state { Product, Review, State, Terms, Tie }

// The days on which a tie to this company counts for the product. For its maker, that's all of
// them.
pub fn company_reach(product: Product, company_id: Str) -> Span? {
  claim every day: Date {
    (result is some(span) and span.has(day)) == counts_on(product, company_id, day)
  }

  if company_id == product.maker_id { return reach_between(none, none) }
  terms = try product.partners.get(company_id)
  reach_between(terms.first, terms.last)
}

// Whether this tie marks this review of that product.
pub fn marks(tie: Tie, review: Review, product: Product) -> Bool {
  claim result == should_mark(tie, review, product)

  tie.member_id == review.author_id
    and marks_days(tie.maker_id, tie.period, product, review.written_on, review.edited_on)
}

// Whether a tie to this company, for this period, marks what its member wrote about the product on
// these days. Neither the tie nor the review has to be saved.
pub fn marks_days(
  company_id: Str,
  period: Period,
  product: Product,
  written_on: Date,
  edited_on: [Date],
) -> Bool {
  claim every tie: Tie {
    if tie.maker_id == company_id and tie.period == period {
      result == should_mark_days(tie, product, written_on, edited_on)
    }
  }

  company_days = company_reach(product, company_id) else return false
  tie_days = period.reach()
  (tie_days.has(written_on) and company_days.has(written_on))
    or edited_on.any(day => tie_days.has(day) and company_days.has(day))
}

// The first to be declared of the member's ties that would mark a review with these days.
pub fn first_tie(
  db: State,
  member_id: Str,
  product: Product,
  written_on: Date,
  edited_on: [Date] = [],
) -> Tie? {
  claim (result is not none) == any id: Text {
    db.ties.row(id) is some(tie)
      and tie.member_id == member_id
      and should_mark_days(tie, product, written_on, edited_on)
  }

  claim if result is some(tie) {
    tie.member_id == member_id
      and should_mark_days(tie, product, written_on, edited_on)
      and any id: Text { db.ties.row(id) == tie }
  }

  ties = db.ties.all_with_key(it => it.member, member_id).values()
  prove every tie in ties {
    tie.member_id == member_id and any id: Text { db.ties.row(id) == tie }
  }

  ties.first_where(tie => marks_days(tie.maker_id, tie.period, product, written_on, edited_on))
}

// A member may have any number of ties, and each of their reviews would repeat them all.
const max_named_ties = 5

// How many ties mark a review, and the first few of them to be declared.
pub data Marking { count: Int = 0, named: List<(Text, Tie)> = [] }

pub fn marking(authors_ties: [(Text, Tie)], review: Review, product: Product) -> Marking {
  spec all = authors_ties.filter(row => should_mark(row.1, review, product))
  claim result.count == all.size and identical(result.named, all[..min(all.size, 5)])

  var found = Marking {}
  for row in authors_ties {
    if not marks(row.1, review, product) { continue }
    if found.count < max_named_ties { found.named.push(row) }
    found.count += 1
  }

  found
}

// ## The rule, in the brief's terms

// The maker and the partners are whoever the catalog now says that they are.
pub spec fn is_tied(db: State, review: Review) -> Bool {
  db.products.row(review.product_id) is some(product) and should_be_marked(db, review, product)
}

// The day on which the tie was declared plays no part.
pub spec fn should_be_marked(db: State, review: Review, product: Product) -> Bool {
  any id: Text {
    db.ties.row(id) is some(tie) and should_mark(tie, review, product)
  }
}

// The same, by a tie to this one company.
pub spec fn should_be_marked_through(
  db: State,
  review: Review,
  product: Product,
  company_id: Str,
) -> Bool {
  any id: Text {
    db.ties.row(id) is some(tie)
      and tie.maker_id == company_id
      and should_mark(tie, review, product)
  }
}

pub spec fn should_mark(tie: Tie, review: Review, product: Product) -> Bool {
  tie.member_id == review.author_id
    and should_mark_days(tie, product, review.written_on, review.edited_on)
}

spec fn should_mark_days(tie: Tie, product: Product, written_on: Date, edited_on: [Date]) -> Bool {
  marks_day(tie, product, written_on) or any day in edited_on { marks_day(tie, product, day) }
}

// One and the same day has to be in both reaches.
spec fn marks_day(tie: Tie, product: Product, day: Date) -> Bool {
  is_within_a_year(tie, day) and counts_on(product, tie.maker_id, day)
}

pub spec fn counts_on(product: Product, company_id: Str, day: Date) -> Bool {
  company_id == product.maker_id
    or (product.partners.get(company_id) is some(terms) and is_within_a_year_of(terms, day))
}

spec fn is_within_a_year_of(terms: Terms, day: Date) -> Bool {
  (if terms.first is some(first) { anniversary(first, -1) <= (day.year, day.month, day.day) })
    and if terms.last is some(last) { (day.year, day.month, day.day) <= anniversary(last, 1) }
}

pub spec fn is_within_a_year(tie: Tie, day: Date) -> Bool {
  anniversary(tie.period.first, -1) <= (day.year, day.month, day.day)
    and if tie.period.last is some(last) { (day.year, day.month, day.day) <= anniversary(last, 1) }
}

// The year before or after a leap year has no February 29.
pub spec fn anniversary(day: Date, years: Int) -> (Int, Int, Int) {
  (day.year + years, day.month, if day.month == 2 and day.day == 29 { 28 } else { day.day })
}

// ## The harm, in days and without the calendar

// How long after the tie's end a day is. No day is after a tie that's still going.
pub spec fn days_after(tie: Tie, day: Date) -> Int {
  day.day_number() - (tie.period.last else day).day_number()
}

pub proof fn no_favor_is_missed(tie: Tie, review: Review, product: Product) {
  claim if review.author_id == tie.member_id
      and product.maker_id == tie.maker_id
      and tie.period.first.day_number() - 365 <= review.written_on.day_number()
      and days_after(tie, review.written_on) <= 365 {
    marks(tie, review, product)
  }

  // The reach has 365 days on each side, unless the calendar ends there.
  (period, reach) = (tie.period, tie.period.reach())
  prove period.first.year == 0 or reach.first.day_number() <= period.first.day_number() - 365
  prove if period.last is some(last) {
    last.year == 9999 or reach.last.day_number() >= last.day_number() + 365
  }
}

pub proof fn nobody_is_marked_forever(tie: Tie, review: Review, product: Product) {
  claim if review.edited_on.is_empty() and marks(tie, review, product) {
    tie.period.first.day_number() - 366 <= review.written_on.day_number()
      and days_after(tie, review.written_on) <= 366
  }
}

// How far a day is outside a partner's dates. A missing day is never passed.
pub spec fn days_outside(terms: Terms, day: Date) -> Int {
  max(
    (terms.first else day).day_number() - day.day_number(),
    day.day_number() - (terms.last else day).day_number(),
  )
}

// For a review that's written within 365 days of its dates, a partner is as good as the maker.
pub proof fn no_partners_favor_is_missed(tie: Tie, review: Review, product: Product, terms: Terms) {
  claim if review.author_id == tie.member_id
      and product.partners.get(tie.maker_id) == terms
      and days_outside(terms, review.written_on) <= 365
      and tie.period.first.day_number() - 365 <= review.written_on.day_number()
      and days_after(tie, review.written_on) <= 365 {
    marks(tie, review, product)
  }

  a_year_has_365_days(tie.period.first, review.written_on)
  if tie.period.last is some(last) { a_year_has_365_days(last, review.written_on) }
  if terms.first is some(first) { a_year_has_365_days(first, review.written_on) }
  if terms.last is some(last) { a_year_has_365_days(last, review.written_on) }
}

proof fn a_year_has_365_days(end: Date, day: Date) {
  claim if end.day_number() - 365 <= day.day_number() {
    anniversary(end, -1) <= (day.year, day.month, day.day)
  }

  claim if day.day_number() <= end.day_number() + 365 {
    (day.year, day.month, day.day) <= anniversary(end, 1)
  }

  reach = reach_between(end, end)
  prove end.year == 0 or reach.first.day_number() <= end.day_number() - 365
  prove end.year == 9999 or reach.last.day_number() >= end.day_number() + 365
}
