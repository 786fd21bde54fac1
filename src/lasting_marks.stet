// What it means that an ordinary member has no way to clear a mark. rules.stet has it proved of
// every change.
part of state

// What holds before one change holds after it, and so after any number of them.
spec fn marks_last(before: State, after: State) -> Bool {
  every key: (Text, Text) {
    if has_lasting_mark(before, key) { has_lasting_mark(after, key) }
  }
}

// The key is a product's id and an author's. They've reviewed it, and that review is marked, or its
// days would be if it has been removed.
spec fn has_lasting_mark(db: State, key: (Text, Text)) -> Bool {
  (db.kept_days.row(key) is not none or any id: Text { is_review_of(db, id, key) })
    and (every id: Text {
      if db.reviews.row(id) is some(review) and (review.product_id, review.author_id) == key {
        is_tied(db, review)
      }
    })
    and if db.kept_days.row(key) is some(kept) { is_tied(db, with_days(key, kept)) }
}

pub spec fn with_days(key: (Text, Text), kept: KeptDays) -> Review {
  Review {
    product_id: key.0,
    author_id: key.1,
    stars: 5,
    text: "Gone.",
    written_on: kept.written_on,
    edited_on: kept.edited_on,
  }
}
