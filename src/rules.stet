// The rules that every change has to follow, whichever mutation, job or sign-up made it. If one is
// broken, nothing is saved.
part of state

pub State is saved_state.Stored {
  keeps_members = true
  keeps_jobs = true
  staff_role = Role.moderator.rank()  // The lowest rank for an export that takes `Staff`.

  fn rules(before: State, after: State, edit tx: saved_state.Tx) {
    State { names, makers, products, reviews, ties, requests, log } = after
    today = time.date(tx.now)
    is_moderator = tx.role >= Role.moderator.rank()

    only_own_name = names.all_changes(before.names, (member_id, _, _) => member_id == tx.user_id)
    tx.guard_rule("only a moderator can set someone else's name", only_own_name or is_moderator)

    same_catalog = makers.all_changes(before.makers, (_, _, _) => false)
      and products.all_changes(before.products, (_, _, _) => false)
    tx.guard_rule("only a moderator can change the catalog", same_catalog or is_moderator)

    only_own_reviews = reviews.all_changes(before.reviews, (id, old_review, new_review) => {
      if new_review is none and is_moderator and is_logged(before, after, id) { return true }
      (old_review is none or old_review?.author_id == tx.user_id)
        and (new_review is none or new_review?.author_id == tx.user_id)
    })

    tx.guard_rule(
      "a review is its author's, unless a moderator takes it down and logs that",
      only_own_reviews,
    )

    reviews_are_dated = reviews.all_changes(before.reviews, (_, old_review, new_review) => {
      review = new_review else return true
      previous = old_review else return review.written_on == today and review.edited_on.is_empty()
      is_edit_on(today, previous, review)
    })

    tx.guard_rule("a review keeps every day on which it was written or edited", reviews_are_dated)

    only_own_ties = ties.all_new_values(
      before.ties,
      tie => (tie.member_id, tie.declared_on),
      declared => declared == (tx.user_id, today),
    )
    tx.guard_rule("a tie is declared by its own member, and dated that day", only_own_ties)

    ties_stay = ties.all_changes(before.ties, (_, old_tie, new_tie) => {
      old_tie is none or (new_tie is none and is_moderator)
    })

    tx.guard_rule("nobody can change a tie, and only a moderator can remove one", ties_stay)

    only_own_requests = requests.all_changes(before.requests, (tie_id, _, new_request) => {
      member_id = before.ties.get(tie_id)?.member_id
      (is_moderator or member_id == tx.user_id)
        and (new_request is none or new_request?.owner == member_id)
    })

    tx.guard_rule("a request is between the tie's member and the moderators", only_own_requests)

    changes_are_logged = ties.all_changes(
      before.ties,
      (id, _, tie) => tie is not none or is_logged(before, after, id),
    )
      and products.all_changes(before.products, (id, old_product, new_product) => {
        (some(previous), some(product)) = (old_product, new_product) else return true
        previous.maker_id == product.maker_id or is_logged(before, after, id)
      })

    tx.guard_rule("removing a tie or changing a product's maker is logged", changes_are_logged)

    log_only_grows = log.all_changes(before.log, (_, old_entry, new_entry) => {
      old_entry is none
        and is_moderator
        and new_entry?.moderator_id == tx.user_id
        and new_entry?.on == today
    })

    tx.guard_rule("the log is only added to, by a moderator in their own name", log_only_grows)
  }

  // Nothing refers to a row that isn't there.
  fn invariants(before: State, after: State, edit checks: saved_state.Checks) {
    State { makers, products, reviews, ties, requests, .. } = after

    makers_exist = products.all_new_values(
      before.products,
      product => product.maker_id,
      id => makers.has(id),
    )
      and ties.all_new_values(before.ties, tie => tie.maker_id, id => makers.has(id))
      and makers.all_changes(before.makers, (id, _, _) => {
        makers.has(id)
          or (products.count_by(it => it.maker, id) == 0 and ties.count_by(it => it.maker, id) == 0)
      })

    checks.guard_rule("every product and tie has a maker", makers_exist)

    products_exist = reviews.all_new_values(
      before.reviews,
      review => review.product_id,
      id => products.has(id),
    )
      and products.all_changes(before.products, (id, _, _) => {
        products.has(id) or reviews.count_by(it => it.product, id) == 0
      })

    checks.guard_rule("every review has a product", products_exist)

    ties_exist = requests.all_changes(
      before.requests,
      (id, _, request) => request is none or ties.has(id),
    ) and ties.all_changes(before.ties, (id, _, _) => ties.has(id) or not requests.has(id))
    checks.guard_rule("every request has a tie", ties_exist)
  }
}

fn is_logged(before: State, after: State, subject_id: Str) -> Bool {
  after.log.count_under(subject_id) > before.log.count_under(subject_id)
}

// An edit stays with its product, and adds today to the review's days unless that's one of them.
fn is_edit_on(today: Date, previous: Review, edited: Review) -> Bool {
  edited.product_id == previous.product_id
    and edited.written_on == previous.written_on
    and edited.has_day(today)
    and previous.edited_on.all(day => edited.edited_on.has(day))
    and edited.edited_on.all(day => day == today or previous.edited_on.has(day))
}
