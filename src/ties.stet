// How members declare their ties to makers. They can end one that's still going, but can't
// otherwise change or remove it.
import calls
import time { Date }
import server/backend { Now, Tx, User }
import ../share/appearance
import ../share/period { Period, year_after }
import ../share/vocabulary { TieKind }
import ./access
import ./days
import ./lookups
import ./marks { is_tied, should_mark }
import ./reaches { Reaches }
import ./shown { ShownTie }
import ./state { KeptDays, Note, Review, State, Tie, with_days }

// Only a moderator can remove a tie, so this keeps one member from burying them in work.
const max_ties_a_day = 50

pub type Length = one_day | until(Date) | still_going

// `length` has no default, since a job that's taken for one day would mark too little.
pub data Declaration {
  maker_id: Text,
  kind: TieKind,
  first_day: Date,
  length: Length,
  note: Note = "",
}

export mutation declare(_: User, edit db: State, edit tx: Tx, declaration: Declaration) -> Text {
  // Its dates may be any from 1970 to today. Only a repeat or the day's limit stands in its way.
  claim if db.makers.row(declaration.maker_id) is not none
      and declaration.first_day.year >= 1970
      and declaration.first_day
        <= (declaration.last_day() else declaration.first_day)
        <= time.date(tx.now)
      and (old db).ties.entries()
          .count(row => row.1.member_id == tx.user_id and row.1.declared_on == time.date(tx.now))
        < 50
      and every (_, other) in (old db).ties.entries() {
        other.member_id != tx.user_id
          or other.maker_id != declaration.maker_id
          or other.kind != declaration.kind
          or other.period.first != declaration.first_day
          or other.period.last != declaration.last_day()
          or not appearance.is_same(other.note, declaration.note)
      } {
    succeeds
  }

  claim if succeeds {
    db.ties.row(result) is some(tie)
      and tie.member_id == tx.user_id
      and tie.maker_id == declaration.maker_id
      and tie.kind == declaration.kind
      and tie.period.first == declaration.first_day
      and tie.period.last == declaration.last_day()
  }

  // It marks the reviews that it reaches, however old they are, and changes no other mark.
  claim if succeeds and db.ties.row(result) is some(tie) {
    every review: Review {
      is_tied(db, review) == (is_tied(old db, review) or would_mark(old db, tie, review))
    }
  }

  Declaration { maker_id, kind, first_day, length, note } = declaration
  _ = access.maker(db, maker_id)
  today = time.date(tx.now)
  period = checked_period(first_day, length, today)
  tie = Tie { member_id: tx.user_id, maker_id, kind, period, note, declared_on: today }

  earlier = lookups.ties_of(db, tx.user_id).map(row => row.1)
  if earlier.any(other => other.is_same_as(tie)) {
    fail calls.invalid("You've already declared that tie.")
  }

  // No other member's tie can be the same, so there's none in the whole table.
  prove every (_, other) in db.ties.entries() { not other.is_same_as(tie) }

  if earlier.count(other => other.declared_on == today) >= max_ties_a_day {
    fail calls.invalid("You've declared {max_ties_a_day} ties today. Add the rest tomorrow.")
  }

  id = tx.new_id()
  db.ties.insert(id, tie)
  id
}

fn checked_period(first: Date, length: Length, today: Date) -> Period {
  days.check(first, today, "first_day")
  match length {
    :one_day => Period { first, last: first }
    :until(last) => {
      if last < first {
        fail calls.invalid("A tie can't end before it begins.", field: "length.until")
      }

      days.check(last, today, "length.until")
      Period { first, last }
    }
    :still_going => {
      if first > today {
        fail calls.invalid("A tie that's still going has to have begun.", field: "first_day")
      }

      Period { first, last: none }
    }
  }
}

// The server's today, since a device's own clock and zone may give another.
export query suggested_last_day(_: User, now: Now) -> Date { time.date(now) }

// Gives a last day to a tie that's still going. Nobody can tell whether that's true, so the record
// says when it was given.
export mutation end(user: User, edit db: State, edit tx: Tx, id: Text, last_day: Date) {
  spec ending_day = time.date((old tx).now)

  // Today is always accepted, and so is any earlier day of the tie that clears no mark.
  claim if old db.ties.row(id) is some(tie)
      and tie.member_id == user.id
      and tie.period.last is none
      and tie.period.first <= last_day <= ending_day
      and is_all_written_by(old db, ending_day)
      and (last_day == ending_day or all_stay_marked(old db, id, last_day)) {
    succeeds
  }

  claim if succeeds {
    db.ties.differs_only_at(old db.ties, id)
      and old db.ties.row(id) is some(tie)
      and tie.member_id == user.id
      and tie.period.last is none
      and tie.period.first <= last_day <= ending_day
      and db.ties.row(id) == Tie { ..ended_on(last_day, tie), last_day_given_on: ending_day }
  }

  // Whatever the day, and even for a moderator, no review gains or loses a mark.
  claim if succeeds {
    every (_, review) in db.reviews.entries() { is_tied(db, review) == is_tied(old db, review) }
  }

  tie = access.own_tie(db, user, id)
  if tie.period.last is not none { fail calls.invalid("That tie already has a last day.") }

  // These only happen if the server's clock has been set back.
  (first, today) = (tie.period.first, time.date(tx.now))
  written = written_by(db, user.id)
  if today < first or is_any_after(db, written, tie, year_after(today)) {
    fail calls.invalid("The server's date is behind, so that tie can't be ended yet.")
  }

  if last_day > today {
    fail calls.invalid("A tie can't end after today, in UTC.", field: "last_day")
  }

  if last_day < first {
    fail calls.invalid("A tie can't end before it begins.", field: "last_day")
  }

  db.ties.put(id, Tie { ..tie, period: Period { first, last: last_day }, last_day_given_on: today })

  // The only marks that can have gone are this tie's.
  prove every review: Review {
    is_tied(old db, review) == (is_tied(db, review) or would_mark(db, tie, review))
  }

  prove every review: Review {
    if would_mark(db, tie, review) and stays_marked(old db, id, last_day, review) {
      is_tied(db, review)
    }
  }

  if has_lost_a_mark(db, written, tie) { fail calls.invalid(clears_a_mark, field: "last_day") }
}

// This names no review, since it may be one that has been removed.
const clears_a_mark = "That day would clear the mark on something that you've written, which only a moderator can do. If it's the real day, declare the tie again with its dates, and ask for this one to be removed."

// When a member wrote about a product. That's all that a mark depends on.
pub data Writing { product_id: Text, written_on: Date, edited_on: List<Date> }

// One for each of the member's reviews, and for each that was removed, since writing it again would
// bring back its days.
pub fn written_by(db: State, member_id: Str) -> List<Writing> {
  claim every (_, review) in db.reviews.entries() {
    if review.author_id == member_id { result.has(writing_of(review)) }
  }

  claim every (key, kept) in db.kept_days.entries() {
    if key.1 == member_id { result.has(writing_of(with_days(key, kept))) }
  }

  claim every it in result {
    (any (_, review) in db.reviews.entries() {
      review.author_id == member_id and it == writing_of(review)
    })
      or any (key, kept) in db.kept_days.entries() {
        key.1 == member_id and it == writing_of(with_days(key, kept))
      }
  }

  removed = db.kept_days.all().to_list().filter(row => row.0.1 == member_id)
  lookups.reviews_by(db, member_id).map(row => writing_of(row.1))
    + removed.map((((product_id, _), kept)) => Writing {
      product_id,
      written_on: kept.written_on,
      edited_on: kept.edited_on,
    })
}

fn writing_of(review: Review) -> Writing {
  Review { product_id, written_on, edited_on, .. } = review
  Writing { product_id, written_on, edited_on }
}

// Whether that tie, as it was, marked one of its member's writings that no tie marks now.
pub fn has_lost_a_mark(db: State, written: [Writing], earlier: Tie) -> Bool {
  claim result == any it in written {
    would_mark(db, earlier, it.by(earlier.member_id)) and not is_tied(db, it.by(earlier.member_id))
  }

  reaches = Reaches.of(db)
  written.any(it => {
    db.products.get(it.product_id) is some(product)
      and marks.marks_days(earlier.maker_id, earlier.period, product, it.written_on, it.edited_on)
      and not reaches.mark_days(earlier.member_id, product, it.written_on, it.edited_on)
  })
}

// Whether one of these is about a product of the tie's company, and was written after that day.
fn is_any_after(db: State, written: [Writing], tie: Tie, day: Date) -> Bool {
  written.any(it => {
    has_part_in(db, it.product_id, tie.maker_id)
      and (it.written_on > day or it.edited_on.any(edited => edited > day))
  })
}

fn has_part_in(db: State, product_id: Str, company_id: Str) -> Bool {
  db.products.get(product_id) is some(product)
    and (product.maker_id == company_id or product.partners.has(company_id))
}

// The names of the products whose reviews such a tie would mark. Nothing is saved.
export query preview(user: User, db: State, maker_id: Text, period: Period) -> List<Text> {
  claim succeeds and every declared: Tie {
    if declared.member_id == user.id
        and declared.maker_id == maker_id
        and declared.period == period {
      result == db.reviews.entries()
        .filter(row => would_mark(db, declared, row.1))
        .map(row => db.products.row(row.1.product_id)?.name else "")
    }
  }

  marked = lookups.reviews_by(db, user.id).filter(row => would_reach(db, maker_id, period, row.1))
  proof lookups.have_the_same_rows(
    marked,
    db.reviews.entries(),
    row => row.1.author_id == user.id and would_reach(db, maker_id, period, row.1),
  )
  marked.map(row => Text(access.product(db, row.1.product_id).name))
}

fn would_reach(db: State, company_id: Str, period: Period, review: Review) -> Bool {
  db.products.get(review.product_id) is some(product)
    and marks.marks_days(company_id, period, product, review.written_on, review.edited_on)
}

spec fn ended_on(last_day: Date, tie: Tie) -> Tie {
  Tie { ..tie, period: Period { first: tie.period.first, last: max(tie.period.first, last_day) } }
}

// The rule of marks is about reviews, so this is one that the member wrote on those days.
spec fn Writing.by(self, member_id: Text) -> Review {
  with_days((@product_id, member_id), KeptDays {
    review_id: "",
    written_on: @written_on,
    edited_on: @edited_on,
  })
}

// With that last day for the tie, each marked review would still be, and so would a removed one's
// days.
spec fn all_stay_marked(db: State, id: Text, last_day: Date) -> Bool {
  (every (_, review) in db.reviews.entries() { stays_marked(db, id, last_day, review) })
    and every (key, kept) in db.kept_days.entries() {
      stays_marked(db, id, last_day, with_days(key, kept))
    }
}

spec fn stays_marked(db: State, id: Text, last_day: Date, review: Review) -> Bool {
  if is_tied(db, review) {
    any tie_id: Text {
      db.ties.row(tie_id) is some(tie)
        and would_mark(db, if tie_id == id { ended_on(last_day, tie) } else { tie }, review)
    }
  }
}

// This is only false if the server's clock has been set back.
spec fn is_all_written_by(db: State, today: Date) -> Bool {
  (every (_, it) in db.reviews.entries() { are_all_by(today, it.written_on, it.edited_on) })
    and every (_, it) in db.kept_days.entries() { are_all_by(today, it.written_on, it.edited_on) }
}

spec fn are_all_by(today: Date, written_on: Date, edited_on: [Date]) -> Bool {
  written_on <= today and every day in edited_on { day <= today }
}

spec fn Declaration.last_day(self) -> Date? {
  match @length {
    :one_day => some(@first_day)
    :until(day) => some(day)
    :still_going => none
  }
}

spec fn would_mark(db: State, tie: Tie, review: Review) -> Bool {
  db.products.row(review.product_id) is some(product) and should_mark(tie, review, product)
}

export query register(db: State) -> List<ShownTie> by anyone {
  shown.tie_list(db, db.ties.all().to_list())
}
