// What a tie would mark, for its member to see before they declare it.
part of ties

// The names of the products whose reviews such a tie would mark. Nothing is saved.
export query preview(user: User, db: State, maker_id: Text, period: Period) -> List<Text> {
  claim succeeds and every declared: Tie {
    if declared.member_id == user.id
        and declared.maker_id == maker_id
        and declared.period == period {
      result == db.reviews.entries()
        .filter(row => would_mark(db, declared, row.1))
        .map(row => db.products.row(row.1.product_id)?.name else "")
    }
  }

  marked = lookups.reviews_by(db, user.id).filter(row => would_reach(db, maker_id, period, row.1))
  prove every tie: Tie {
    if tie.member_id == user.id and tie.maker_id == maker_id and tie.period == period {
      identical(marked, db.reviews.entries().filter(row => would_mark(db, tie, row.1)))
    }
  } by {
    if tie.member_id == user.id and tie.maker_id == maker_id and tie.period == period {
      lookups.have_the_same_rows(marked, db.reviews.entries(), row => would_mark(db, tie, row.1))
    }
  }

  marked.map(row => Text(access.product(db, row.1.product_id).name))
}

fn would_reach(db: State, company_id: Str, period: Period, review: Review) -> Bool {
  db.products.get(review.product_id) is some(product)
    and marks.marks_days(company_id, period, product, review.written_on, review.edited_on)
}
