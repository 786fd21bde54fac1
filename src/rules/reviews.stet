// What holds of reviews, and of the days that are kept when one is removed.
part of state

fn review_rules(before: State, after: State, actor: Actor, edit tx: saved_state.Tx) {
  are_own = tx.keeps_rule(
    "a review is its author's, unless a moderator takes it down and logs that",
    reviews_are_own(before, after, actor),
  )
  proved require are_own

  are_dated = tx.keeps_rule(
    "a review keeps every day on which it was written or edited",
    reviews_are_dated(before, after, actor),
  )
  proved require are_dated

  leave_their_days = tx.keeps_rule(
    "a removed review's days are kept, until its author writes again or its product goes",
    removed_reviews_leave_days(before, after),
  )
  proved require leave_their_days
}

fn review_invariants(before: State, after: State, edit checks: saved_state.Checks) {
  have_products =
    checks.keeps_rule("every review has a product", reviews_have_products(before, after))
  proved require have_products

  are_single = checks.keeps_rule(
    "a member has at most one review of a product",
    reviews_are_single(before, after),
  )
  proved require are_single

  days_are_waiting = checks.keeps_rule(
    "days are only kept for a listed product that their author has no review of",
    kept_days_are_waiting(before, after),
  )
  proved require days_are_waiting
}

fn reviews_are_own(before: State, after: State, actor: Actor) -> Bool {
  after.reviews.all_changes(before.reviews, (id, old_review, new_review) => {
    if new_review is none
        and actor.is_moderator
        and is_logged(before, after, id, action => action is :removed_review(_)) {
      return true
    }

    (old_review is none or old_review?.author_id == actor.id)
      and (new_review is none or new_review?.author_id == actor.id)
  })
}

fn reviews_are_dated(before: State, after: State, actor: Actor) -> Bool {
  after.reviews.all_changes(before.reviews, (_, old_review, new_review) => {
    review = new_review else return true
    if old_review is some(previous) {
      return review.product_id == previous.product_id
        and is_edit_on(actor.today, previous.written_on, previous.edited_on, review)
    }

    kept = before.kept_days.get((review.product_id, review.author_id))
      else return review.written_on == actor.today and review.edited_on.is_empty()
    is_edit_on(actor.today, kept.written_on, kept.edited_on, review)
  })
}

// An edit adds today to the days that the review had, unless that's one of them.
fn is_edit_on(today: Date, written_on: Date, edited_on: [Date], edited: Review) -> Bool {
  edited.written_on == written_on
    and (edited.written_on == today or edited.edited_on.has(today))
    and edited_on.all(day => edited.edited_on.has(day))
    and edited.edited_on.all(day => day == today or edited_on.has(day))
}

// Each review that goes leaves its days, and nothing else adds any. `reviews_are_dated` sees that
// the next review takes them.
fn removed_reviews_leave_days(before: State, after: State) -> Bool {
  after.reviews.all_changes(before.reviews, (id, old_review, new_review) => {
    (some(review), none) = (old_review, new_review) else return true
    after.kept_days.get((review.product_id, review.author_id))
      == KeptDays { review_id: id, written_on: review.written_on, edited_on: review.edited_on }
  })
    and after.kept_days.all_changes(before.kept_days, (key, old_kept, new_kept) => {
      match (old_kept, new_kept) {
        (none, some(kept)) =>
          is_review_of(before, kept.review_id, key) and not after.reviews.has(kept.review_id)
        (some(kept), none) => not after.products.has(key.0)
          or (is_review_of(after, kept.review_id, key) and not before.reviews.has(kept.review_id))
        else => false
      }
    })
}

fn is_review_of(db: State, id: Str, product_and_author: (Text, Text)) -> Bool {
  db.reviews.get(id) is some(review) and (review.product_id, review.author_id) == product_and_author
}

fn reviews_have_products(before: State, after: State) -> Bool {
  State { products, reviews, .. } = after
  reviews.all_new_values(before.reviews, review => review.product_id, id => products.has(id))
    and products.all_changes(before.products, (id, _, _) => {
      products.has(id) or reviews.count_by(it => it.product, id) == 0
    })
}

fn reviews_are_single(before: State, after: State) -> Bool {
  after.reviews.all_new_values(
    before.reviews,
    review => (review.product_id, review.author_id),
    key => after.reviews.count_by(it => it.product_and_author, key) <= 1,
  )
}

// A review beside its author's kept days would be one that had escaped them.
fn kept_days_are_waiting(before: State, after: State) -> Bool {
  State { products, reviews, kept_days, .. } = after
  kept_days.all_changes(before.kept_days, (key, _, kept) => kept is none or products.has(key.0))
    and products.all_changes(
      before.products,
      (id, _, _) => products.has(id) or kept_days.count_under(id) == 0,
    )
    and reviews.all_new_values(
      before.reviews,
      review => (review.product_id, review.author_id),
      key => not kept_days.has(key),
    )
}
