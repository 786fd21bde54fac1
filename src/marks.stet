// Which reviews are marked. Nothing here is saved, so a tie that's declared late marks the reviews
// that came before it, and a tie that's removed marks nothing.
import time { Date }
import ./state { Review, State, Tie }

// Whether this tie marks this review of a product by that maker.
pub fn marks(tie: Tie, review: Review, maker_id: Str) -> Bool {
  claim result == should_mark(tie, review, maker_id)

  if tie.member_id != review.author_id or tie.maker_id != maker_id { return false }
  reach = tie.period.reach()
  reach.has(review.written_on) or review.edited_on.any(day => reach.has(day))
}

pub fn is_marked(db: State, review: Review, maker_id: Str) -> Bool {
  claim result == should_be_marked(db, review, maker_id)

  authors_ties = db.ties.all_with_key(it => it.member, review.author_id).values()
  authors_ties.any(tie => marks(tie, review, maker_id))
}

// A member may have any number of ties, and each of their reviews would repeat them all.
const max_named_ties = 5

// How many ties mark a review, and the first few of them to be declared.
pub data Marking { count: Int = 0, named: List<(Text, Tie)> = [] }

pub fn marking(authors_ties: [(Text, Tie)], review: Review, maker_id: Str) -> Marking {
  spec all = authors_ties.filter(row => should_mark(row.1, review, maker_id))
  claim result.count == all.size and identical(result.named, all[..min(all.size, 5)])

  var found = Marking {}
  for row in authors_ties {
    if not marks(row.1, review, maker_id) { continue }
    if found.count < max_named_ties { found.named.push(row) }
    found.count += 1
  }

  found
}

// ## The rule, in the brief's terms

// The maker is whoever the catalog now says makes the review's product.
pub spec fn is_tied(db: State, review: Review) -> Bool {
  db.products.row(review.product_id) is some(product)
    and should_be_marked(db, review, product.maker_id)
}

// The day on which the tie was declared plays no part.
pub spec fn should_be_marked(db: State, review: Review, maker_id: Str) -> Bool {
  any id: Text {
    db.ties.row(id) is some(tie) and should_mark(tie, review, maker_id)
  }
}

pub spec fn should_mark(tie: Tie, review: Review, maker_id: Str) -> Bool {
  tie.member_id == review.author_id
    and tie.maker_id == maker_id
    and (is_within_a_year(tie, review.written_on)
      or any day in review.edited_on { is_within_a_year(tie, day) })
}

pub spec fn is_within_a_year(tie: Tie, day: Date) -> Bool {
  anniversary(tie.period.first, -1) <= (day.year, day.month, day.day)
    and if tie.period.last is some(last) { (day.year, day.month, day.day) <= anniversary(last, 1) }
}

// The year before or after a leap year has no February 29.
spec fn anniversary(day: Date, years: Int) -> (Int, Int, Int) {
  (day.year + years, day.month, if day.month == 2 and day.day == 29 { 28 } else { day.day })
}

// ## The harm, in days and without the calendar

// How long after the tie's end a day is. No day is after a tie that's still going.
pub spec fn days_after(tie: Tie, day: Date) -> Int {
  day.day_number() - (tie.period.last else day).day_number()
}

pub proof fn no_favor_is_missed(tie: Tie, review: Review) {
  claim if review.author_id == tie.member_id
      and tie.period.first.day_number() - 365 <= review.written_on.day_number()
      and days_after(tie, review.written_on) <= 365 {
    marks(tie, review, tie.maker_id)
  }

  // The reach has 365 days on each side, unless the calendar ends there.
  (period, reach) = (tie.period, tie.period.reach())
  prove period.first.year == 0 or reach.first.day_number() <= period.first.day_number() - 365
  prove if period.last is some(last) {
    last.year == 9999 or reach.last.day_number() >= last.day_number() + 365
  }
}

pub proof fn nobody_is_marked_forever(tie: Tie, review: Review, maker_id: Str) {
  claim if review.edited_on.is_empty() and marks(tie, review, maker_id) {
    tie.period.first.day_number() - 366 <= review.written_on.day_number()
      and days_after(tie, review.written_on) <= 366
  }
}
