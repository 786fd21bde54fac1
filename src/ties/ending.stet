// How a member ends a tie that's still going.
part of ties

// The server's today, since a device's own clock and zone may give another.
export query suggested_last_day(_: User, now: Now) -> Date { time.date(now) }

// Gives a last day to a tie that's still going. Nobody can tell whether that's true, so the record
// says when it was given.
export mutation end(user: User, edit db: State, edit tx: Tx, id: Text, last_day: Date) {
  spec ending_day = time.date((old tx).now)

  // Today is always accepted, and so is any earlier day of the tie that clears no mark.
  claim if old db.ties.row(id) is some(tie)
      and tie.member_id == user.id
      and tie.period.last is none
      and tie.period.first <= last_day <= ending_day
      and is_all_written_by(old db, ending_day)
      and (last_day == ending_day or all_stay_marked(old db, id, last_day)) {
    succeeds
  }

  claim if succeeds {
    db.ties.differs_only_at(old db.ties, id)
      and old db.ties.row(id) is some(tie)
      and tie.member_id == user.id
      and tie.period.last is none
      and tie.period.first <= last_day <= ending_day
      and db.ties.row(id) == Tie { ..ended_on(last_day, tie), last_day_given_on: ending_day }
  }

  // Whatever the day, and even for a moderator, no review gains or loses a mark.
  claim if succeeds {
    every (_, review) in db.reviews.entries() { is_tied(db, review) == is_tied(old db, review) }
  }

  tie = access.own_tie(db, user, id)
  if tie.period.last is not none { fail calls.invalid("That tie already has a last day.") }

  // These only happen if the server's clock has been set back.
  (first, today) = (tie.period.first, time.date(tx.now))
  written = written_by(db, user.id)
  if today < first or is_any_after(db, written, tie, year_after(today)) {
    fail calls.invalid("The server's date is behind, so that tie can't be ended yet.")
  }

  if last_day > today {
    fail calls.invalid("A tie can't end after today, in UTC.", field: "last_day")
  }

  if last_day < first {
    fail calls.invalid("A tie can't end before it begins.", field: "last_day")
  }

  // Whether a mark has gone is asked of the ties as they'd be, so this comes before the last
  // refusal. That's safe, since a mutation that fails saves nothing, and nobody sees its edits.
  db.ties.put(id, Tie { ..tie, period: Period { first, last: last_day }, last_day_given_on: today })

  // The only marks that can have gone are this tie's.
  prove every review: Review {
    is_tied(old db, review) == (is_tied(db, review) or would_mark(db, tie, review))
  }

  prove every review: Review {
    if would_mark(db, tie, review) and stays_marked(old db, id, last_day, review) {
      is_tied(db, review)
    }
  }

  // What's true of the member's reviews is true of their writings.
  prove if all_stay_marked(old db, id, last_day) {
    every it in written { stays_marked(old db, id, last_day, it.by(user.id)) }
  }

  if has_lost_a_mark(db, written, tie) { fail calls.invalid(clears_a_mark, field: "last_day") }
}

// This names no review, since it may be one that has been removed.
const clears_a_mark = "That day would clear the mark on something that you've written, which only a moderator can do. If it's the real day, declare the tie again with its dates, and ask for this one to be removed."

spec fn ended_on(last_day: Date, tie: Tie) -> Tie {
  Tie { ..tie, period: Period { first: tie.period.first, last: max(tie.period.first, last_day) } }
}

// With that last day for the tie, each marked review would still be, and so would a removed one's
// days.
spec fn all_stay_marked(db: State, id: Text, last_day: Date) -> Bool {
  (every (_, review) in db.reviews.entries() { stays_marked(db, id, last_day, review) })
    and every (key, kept) in db.kept_days.entries() {
      stays_marked(db, id, last_day, with_days(key, kept))
    }
}

spec fn stays_marked(db: State, id: Text, last_day: Date, review: Review) -> Bool {
  if is_tied(db, review) {
    any tie_id: Text {
      db.ties.row(tie_id) is some(tie)
        and would_mark(db, if tie_id == id { ended_on(last_day, tie) } else { tie }, review)
    }
  }
}

// This is only false if the server's clock has been set back.
spec fn is_all_written_by(db: State, today: Date) -> Bool {
  (every (_, it) in db.reviews.entries() { are_all_by(today, it.written_on, it.edited_on) })
    and every (_, it) in db.kept_days.entries() { are_all_by(today, it.written_on, it.edited_on) }
}

spec fn are_all_by(today: Date, written_on: Date, edited_on: [Date]) -> Bool {
  written_on <= today and every day in edited_on { day <= today }
}

// ## What the member has written

// When a member wrote about a product. That's all that a mark depends on.
pub data Writing { product_id: Text, written_on: Date, edited_on: List<Date> }

// The rule of marks is about reviews, so this is one that the member wrote on those days.
spec fn Writing.by(self, member_id: Text) -> Review {
  with_days((@product_id, member_id), KeptDays {
    review_id: "",
    written_on: @written_on,
    edited_on: @edited_on,
  })
}

fn writing_of(review: Review) -> Writing {
  Review { product_id, written_on, edited_on, .. } = review
  Writing { product_id, written_on, edited_on }
}

// One for each of the member's reviews, and for each that was removed, since writing it again would
// bring back its days.
pub fn written_by(db: State, member_id: Str) -> List<Writing> {
  claim every (_, review) in db.reviews.entries() {
    if review.author_id == member_id { result.has(writing_of(review)) }
  }

  claim every (key, kept) in db.kept_days.entries() {
    if key.1 == member_id { result.has(writing_of(with_days(key, kept))) }
  }

  claim every it in result {
    (any (_, review) in db.reviews.entries() {
      review.author_id == member_id and it == writing_of(review)
    })
      or any (key, kept) in db.kept_days.entries() {
        key.1 == member_id and it == writing_of(with_days(key, kept))
      }
  }

  removed = db.kept_days.all().to_list().filter(row => row.0.1 == member_id)
  lookups.reviews_by(db, member_id).map(row => writing_of(row.1))
    + removed.map((((product_id, _), kept)) => Writing {
      product_id,
      written_on: kept.written_on,
      edited_on: kept.edited_on,
    })
}

// Whether that tie, as it was, marked one of its member's writings that no tie marks now.
pub fn has_lost_a_mark(db: State, written: [Writing], earlier: Tie) -> Bool {
  claim result == any it in written {
    would_mark(db, earlier, it.by(earlier.member_id)) and not is_tied(db, it.by(earlier.member_id))
  }

  reaches = Reaches.of(db)
  written.any(it => {
    db.products.get(it.product_id) is some(product)
      and marks.marks_days(earlier.maker_id, earlier.period, product, it.written_on, it.edited_on)
      and not reaches.mark_days(earlier.member_id, product, it.written_on, it.edited_on)
  })
}

// Whether one of these is about a product of the tie's company, and was written after that day.
fn is_any_after(db: State, written: [Writing], tie: Tie, day: Date) -> Bool {
  written.any(it => {
    has_part_in(db, it.product_id, tie.maker_id)
      and (it.written_on > day or it.edited_on.any(edited => edited > day))
  })
}

fn has_part_in(db: State, product_id: Str, company_id: Str) -> Bool {
  db.products.get(product_id) is some(product)
    and (product.maker_id == company_id or product.partners.has(company_id))
}
