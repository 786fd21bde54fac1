// How members declare their ties to makers. They can't change or remove one.
import calls
import time { Date }
import server/backend { Now, Tx, User }
import ../share/period { Period }
import ../share/vocabulary { TieKind }
import ./access
import ./marks
import ./shown { ShownTie }
import ./state { Note, State, Tie }

// Only a moderator can remove a tie, so this keeps one member from burying them in work.
const max_ties_a_day = 50

// `last_day` is for a tie that lasts, such as a job.
pub data Declaration {
  maker_id: Text,
  kind: TieKind,
  first_day: Date,
  last_day: Date? = none,
  note: Note = "",
}

export mutation declare(user: User, edit db: State, edit tx: Tx, declaration: Declaration) -> Text {
  Declaration { maker_id, kind, first_day, last_day, note } = declaration
  _ = access.maker(db, maker_id)
  today = time.date(tx.now)
  period = checked_period(first_day, last_day else first_day, today)
  tie = Tie { member_id: tx.user_id, maker_id, kind, period, note, declared_on: today }

  earlier = db.ties.all_with_key(it => it.member, user.id).values()
  if earlier.any(other => tie == Tie { ..other, declared_on: today }) {
    fail calls.invalid("You've already declared that tie.")
  }

  if earlier.count(other => other.declared_on == today) >= max_ties_a_day {
    fail calls.invalid("You've declared {max_ties_a_day} ties today. Add the rest tomorrow.")
  }

  id = tx.new_id()
  db.ties.insert(id, tie)
  id
}

// The limits catch a mistyped year, which the member couldn't take back.
fn checked_period(first: Date, last: Date, today: Date) -> Period {
  latest = Period { first: today, last: today }.reach().last
  if first.year < 1970 { fail calls.invalid("Check the year.", field: "first_day") }
  if first > latest {
    fail calls.invalid("That's over a year from now.", field: "first_day")
  }

  if last > latest {
    fail calls.invalid("That's over a year from now.", field: "last_day")
  }

  if last < first {
    fail calls.invalid("A tie can't end before it begins.", field: "last_day")
  }

  Period { first, last }
}

// Whether one of the member's ties would mark a review of this maker that they wrote today.
export query reaches_today(user: User, db: State, now: Now, maker_id: Text) -> Bool {
  own_ties = db.ties.all_with_key(it => it.member, user.id).values()
  own_ties.any(tie => tie.maker_id == maker_id and tie.period.reach().has(time.date(now)))
}

// The names of the products whose reviews such a tie would mark. Nothing is saved.
export query preview(user: User, db: State, maker_id: Text, period: Period) -> List<Text> {
  tie = Tie {
    member_id: user.id,
    maker_id,
    kind: :other,
    period,
    note: "",
    declared_on: period.first,
  }

  db.reviews.all_with_key(it => it.author, user.id).values().filter_map(review => {
    product = access.product(db, review.product_id)
    if marks.marks(tie, review, product.maker_id) { some(Text(product.name)) } else { none }
  })
}

export query register(db: State) -> List<ShownTie> by anyone {
  shown.tie_list(db, db.ties.all().to_list())
}
