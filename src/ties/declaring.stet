// How a member declares a tie.
part of ties

// Only a moderator can remove a tie, so this keeps one member from burying them in work.
const max_ties_a_day = 50

pub type Length = one_day | until(Date) | still_going

// `length` has no default, since a job that's taken for one day would mark too little.
pub data Declaration {
  maker_id: Text,
  kind: TieKind,
  first_day: Date,
  length: Length,
  note: Note = "",
}

spec fn Declaration.last_day(self) -> Date? {
  match @length {
    :one_day => some(@first_day)
    :until(day) => some(day)
    :still_going => none
  }
}

export mutation declare(_: User, edit db: State, edit tx: Tx, declaration: Declaration) -> Text {
  // Its dates may be any from 1970 to today. Only a repeat or the day's limit stands in its way.
  claim if db.makers.row(declaration.maker_id) is not none
      and declaration.first_day.year >= 1970
      and declaration.first_day
        <= (declaration.last_day() else declaration.first_day)
        <= time.date(tx.now)
      and (old db).ties.entries()
          .count(row => row.1.member_id == tx.user_id and row.1.declared_on == time.date(tx.now))
        < 50
      and every (_, other) in (old db).ties.entries() {
        other.member_id != tx.user_id
          or other.maker_id != declaration.maker_id
          or other.kind != declaration.kind
          or other.period.first != declaration.first_day
          or other.period.last != declaration.last_day()
          or not appearance.is_same(other.note, declaration.note)
      } {
    succeeds
  }

  claim if succeeds {
    db.ties.row(result) is some(tie)
      and tie.member_id == tx.user_id
      and tie.maker_id == declaration.maker_id
      and tie.kind == declaration.kind
      and tie.period.first == declaration.first_day
      and tie.period.last == declaration.last_day()
  }

  // It marks the reviews that it reaches, however old they are, and changes no other mark.
  claim if succeeds and db.ties.row(result) is some(tie) {
    every review: Review {
      is_tied(db, review) == (is_tied(old db, review) or would_mark(old db, tie, review))
    }
  }

  Declaration { maker_id, kind, first_day, length, note } = declaration
  _ = access.maker(db, maker_id)
  today = time.date(tx.now)
  period = checked_period(first_day, length, today)
  tie = Tie { member_id: tx.user_id, maker_id, kind, period, note, declared_on: today }

  earlier = lookups.ties_of(db, tx.user_id).map(row => row.1)
  if earlier.any(other => other.is_same_as(tie)) {
    fail calls.invalid("You've already declared that tie.")
  }

  // No other member's tie can be the same, so there's none in the whole table.
  prove every (_, other) in db.ties.entries() { not other.is_same_as(tie) }

  if earlier.count(other => other.declared_on == today) >= max_ties_a_day {
    fail calls.invalid("You've declared {max_ties_a_day} ties today. Add the rest tomorrow.")
  }

  id = tx.new_id()
  db.ties.insert(id, tie)
  id
}

fn checked_period(first: Date, length: Length, today: Date) -> Period {
  days.check(first, today, "first_day")
  match length {
    :one_day => Period { first, last: first }
    :until(last) => {
      if last < first {
        fail calls.invalid("A tie can't end before it begins.", field: "length.until")
      }

      days.check(last, today, "length.until")
      Period { first, last }
    }
    :still_going => {
      if first > today {
        fail calls.invalid("A tie that's still going has to have begun.", field: "first_day")
      }

      Period { first, last: none }
    }
  }
}
