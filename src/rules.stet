// The rules that every change has to follow, whichever mutation, job or sign-up made it. If one is
// broken, nothing is saved. Each `proved require` also has `stet prove` show that none ever is.
part of state

pub State is saved_state.Stored {
  keeps_members = true
  keeps_jobs = true
  staff_role = Role.moderator.rank()  // The lowest rank for an export that takes `Staff`.

  fn rules(before: State, after: State, edit tx: saved_state.Tx) {
    // A new table won't compile until it's listed here, which is a reminder to give it a rule.
    State {
      names: _,
      makers: _,
      products: _,
      reviews: _,
      kept_days: _,
      ties: _,
      requests: _,
      log: _,
    } = after

    actor = Actor {
      id: tx.user_id,
      is_moderator: tx.role >= Role.moderator.rank(),
      is_admin: tx.role >= Role.admin.rank(),
      today: time.date(tx.now),
    }

    // A visitor's id is "", which the rules below would take for a member's. This is only checked,
    // since a proof doesn't know that a member has any other id.
    tx.guard_rule("a visitor can change nothing", actor.id != "" or is_unchanged(before, after))

    kept_names = tx.keeps_rule(
      "a name is its member's, though a moderator can set an invitee's",
      names_are_own(before, after, actor, id => tx.members.get(id)),
    )
    proved require kept_names

    kept_apart =
      tx.keeps_rule("nobody takes another account's name", new_names_are_free(before, after, actor))
    proved require kept_apart

    kept_listings_apart = tx.keeps_rule(
      "no maker takes another's name, and no product that of another by its maker",
      listed_names_are_free(before, after),
    )
    proved require kept_listings_apart

    kept_named = tx.keeps_rule("a new name can be seen", new_names_are_visible(before, after))
    proved require kept_named

    kept_catalog = tx.keeps_rule(
      "only a moderator can change the catalog",
      catalog_is_moderated(before, after, actor),
    )
    proved require kept_catalog

    kept_authors = tx.keeps_rule(
      "a review is its author's, unless a moderator takes it down and logs that",
      reviews_are_own(before, after, actor),
    )
    proved require kept_authors

    kept_days = tx.keeps_rule(
      "a review keeps every day on which it was written or edited",
      reviews_are_dated(before, after, actor),
    )
    proved require kept_days

    kept_earlier_days = tx.keeps_rule(
      "a removed review's days are kept, until its author writes again or its product goes",
      days_are_kept(before, after),
    )
    proved require kept_earlier_days

    kept_declarers = tx.keeps_rule(
      "a tie is declared by its own member, dated that day, and only still going if it has begun",
      ties_are_own(before, after, actor),
    )
    proved require kept_declarers

    kept_single =
      tx.keeps_rule("the same tie isn't declared twice", new_ties_are_new(before, after))
    proved require kept_single

    kept_ties = tx.keeps_rule(
      "a tie stays as it is, unless its member ends it, or a moderator removes it and logs that",
      ties_stay(before, after, actor),
    )
    proved require kept_ties

    kept_requests = tx.keeps_rule(
      "a request is between the tie's member and the moderators",
      requests_are_own(before, after, actor),
    )
    proved require kept_requests

    // This is opened here and not in a helper, which a query could then use (see main.stet).
    kept_writers = tx.keeps_rule(
      "only its member writes a request's reason, and only a moderator its answer",
      after.requests.all_changes(before.requests, (_, old_row, new_row) => {
        row = new_row else return true
        request = row.read(private_rows.read_as(row.owner)) else never
        if request.answer is none { return row.owner == actor.id }

        // An answer goes with the reason that it answers, so a new reason clears it.
        actor.is_moderator
          and old_row is some(asked)
          and asked.read(private_rows.read_as(asked.owner))?.reason == request.reason
      }),
    )
    proved require kept_writers

    kept_reasons = tx.keeps_rule(
      "a new reason can be seen, in the log or in a request",
      logged_reasons_are_visible(before, after)
        and after.requests.all_changes(before.requests, (_, _, new_row) => {
          row = new_row else return true
          request = row.read(private_rows.read_as(row.owner)) else never

          // By the rule above, a change that saves an answer leaves the reason as it was.
          not appearance.is_empty(request.answer else request.reason)
        }),
    )
    proved require kept_reasons

    kept_makers =
      tx.keeps_rule("changing a product's maker is logged", new_makers_are_logged(before, after))
    proved require kept_makers

    kept_partners = tx.keeps_rule(
      "adding a partner is logged, and so is changing or removing one, with a reason",
      partners_are_logged(before, after),
    )
    proved require kept_partners

    kept_renames =
      tx.keeps_rule("renaming a maker or a product is logged", renames_are_logged(before, after))
    proved require kept_renames

    kept_log = tx.keeps_rule(
      "the log is only added to, by a moderator in their own name",
      log_only_grows(before, after, actor),
    )
    proved require kept_log

    kept_truth =
      tx.keeps_rule("a log entry says just what its change did", log_is_true(before, after))
    proved require kept_truth

    // The harm that those are there to stop. It's proved by itself, and isn't checked as it runs.
    if not tx.skips_proof {
      proved require if not actor.is_moderator { marks_last(before, after) }
    }
  }

  // These are true of all the rows, so a new release also tests the ones that it starts with.
  fn invariants(before: State, after: State, edit checks: saved_state.Checks) {
    (has_makers, has_products) = (makers_exist(before, after), products_exist(before, after))
    kept_makers = checks.keeps_rule("every product and tie has a maker", has_makers)
    proved require kept_makers

    has_partners = partners_exist(before, after)
    kept_partners = checks.keeps_rule("every partner is a listed maker", has_partners)
    proved require kept_partners

    kept_products = checks.keeps_rule("every review has a product", has_products)
    proved require kept_products

    kept_ties = checks.keeps_rule("every request has a tie", ties_exist(before, after))
    proved require kept_ties

    kept_votes = checks.keeps_rule(
      "a member has at most one review of a product",
      reviews_are_single(before, after),
    )
    proved require kept_votes

    kept_waiting = checks.keeps_rule(
      "days are only kept for a listed product that their author has no review of",
      kept_days_are_waiting(before, after),
    )
    proved require kept_waiting

    proved require if before.is_whole()
        and checks.have_passed()
        and has_makers
        and has_partners
        and has_products {
      after.is_whole()
    }
  }
}

// Who is making the change, and when.
data Actor { id: Text, is_moderator: Bool, is_admin: Bool, today: Date }

// ## Who may change what

fn is_unchanged(before: State, after: State) -> Bool {
  State { names, makers, products, reviews, kept_days, ties, requests, log } = after
  names.all_changes(before.names, (_, _, _) => false)
    and makers.all_changes(before.makers, (_, _, _) => false)
    and products.all_changes(before.products, (_, _, _) => false)
    and reviews.all_changes(before.reviews, (_, _, _) => false)
    and kept_days.all_changes(before.kept_days, (_, _, _) => false)
    and ties.all_changes(before.ties, (_, _, _) => false)
    and requests.all_changes(before.requests, (_, _, _) => false)
    and log.all_changes(before.log, (_, _, _) => false)
}

// `account_of` gives an account as this change leaves it. A withdrawn invitee's has gone.
fn names_are_own(
  before: State,
  after: State,
  actor: Actor,
  account_of: fn(Str) -> members.Member?,
) -> Bool {
  after.names.all_changes(before.names, (id, _, new_name) => {
    if id == actor.id { return true }
    account = account_of(id)
    actor.is_moderator and if new_name is none { account is none } else { account?.invited == true }
  })
}

// Only an admin who is added by the settings gives themselves their first name as an admin.
fn new_names_are_free(before: State, after: State, actor: Actor) -> Bool {
  after.names.all_changes(before.names, (id, old_name, new_name) => {
    name = new_name else return true
    old_name == name
      or (old_name is none and id == actor.id and actor.is_admin)
      or other_member_named(after, id, name) is none
  })
}

// Namesakes that an earlier release saved may stay as they are, and so may its invisible names.
fn listed_names_are_free(before: State, after: State) -> Bool {
  after.makers.all_changes(before.makers, (id, old_maker, new_maker) => {
    maker = new_maker else return true
    old_maker?.name == maker.name or other_maker_named(after, id, maker.name) is none
  })
    and after.products.all_changes(before.products, (id, old_product, new_product) => {
      product = new_product else return true
      (old_product?.name == product.name and old_product?.maker_id == product.maker_id)
        or other_product_named(after, id, product.maker_id, product.name) is none
    })
}

fn new_names_are_visible(before: State, after: State) -> Bool {
  after.names.all_new_values(before.names, it => it, name => not appearance.is_empty(name))
    and after.makers.all_new_values(
      before.makers,
      it => it.name,
      name => not appearance.is_empty(name),
    )
    and after.products.all_new_values(
      before.products,
      it => it.name,
      name => not appearance.is_empty(name),
    )
}

fn catalog_is_moderated(before: State, after: State, actor: Actor) -> Bool {
  after.makers.all_changes(before.makers, (_, _, _) => actor.is_moderator)
    and after.products.all_changes(before.products, (_, _, _) => actor.is_moderator)
}

fn reviews_are_own(before: State, after: State, actor: Actor) -> Bool {
  after.reviews.all_changes(before.reviews, (id, old_review, new_review) => {
    if new_review is none
        and actor.is_moderator
        and is_logged(before, after, id, action => action is :removed_review(_)) {
      return true
    }

    (old_review is none or old_review?.author_id == actor.id)
      and (new_review is none or new_review?.author_id == actor.id)
  })
}

fn reviews_are_dated(before: State, after: State, actor: Actor) -> Bool {
  after.reviews.all_changes(before.reviews, (_, old_review, new_review) => {
    review = new_review else return true
    if old_review is some(previous) {
      return review.product_id == previous.product_id
        and is_edit_on(actor.today, previous.written_on, previous.edited_on, review)
    }

    kept = before.kept_days.get((review.product_id, review.author_id))
      else return review.written_on == actor.today and review.edited_on.is_empty()
    is_edit_on(actor.today, kept.written_on, kept.edited_on, review)
  })
}

// An edit adds today to the days that the review had, unless that's one of them.
fn is_edit_on(today: Date, written_on: Date, edited_on: [Date], edited: Review) -> Bool {
  edited.written_on == written_on
    and (edited.written_on == today or edited.edited_on.has(today))
    and edited_on.all(day => edited.edited_on.has(day))
    and edited.edited_on.all(day => day == today or edited_on.has(day))
}

// Each review that goes leaves its days, and nothing else adds any. `reviews_are_dated` sees that
// the next review takes them.
fn days_are_kept(before: State, after: State) -> Bool {
  after.reviews.all_changes(before.reviews, (id, old_review, new_review) => {
    (some(review), none) = (old_review, new_review) else return true
    after.kept_days.get((review.product_id, review.author_id))
      == KeptDays { review_id: id, written_on: review.written_on, edited_on: review.edited_on }
  })
    and after.kept_days.all_changes(before.kept_days, (key, old_kept, new_kept) => {
      match (old_kept, new_kept) {
        (none, some(kept)) =>
          is_review_of(before, kept.review_id, key) and not after.reviews.has(kept.review_id)
        (some(kept), none) => not after.products.has(key.0)
          or (is_review_of(after, kept.review_id, key) and not before.reviews.has(kept.review_id))
        else => false
      }
    })
}

fn is_review_of(db: State, id: Str, product_and_author: (Text, Text)) -> Bool {
  db.reviews.get(id) is some(review) and (review.product_id, review.author_id) == product_and_author
}

fn reviews_are_single(before: State, after: State) -> Bool {
  after.reviews.all_new_values(
    before.reviews,
    review => (review.product_id, review.author_id),
    key => after.reviews.count_by(it => it.product_and_author, key) <= 1,
  )
}

fn ties_are_own(before: State, after: State, actor: Actor) -> Bool {
  after.ties.all_changes(before.ties, (_, old_tie, new_tie) => {
    (none, some(tie)) = (old_tie, new_tie) else return true
    tie.member_id == actor.id
      and tie.declared_on == actor.today
      and tie.last_day_given_on is none
      and (tie.period.last is not none or tie.period.first <= actor.today)
  })
}

// Ending a tie may leave two alike, and an earlier release may have saved some.
fn new_ties_are_new(before: State, after: State) -> Bool {
  after.ties.all_changes(before.ties, (id, old_tie, new_tie) => {
    (none, some(tie)) = (old_tie, new_tie) else return true
    not has_twin(after, id, tie)
  })
}

fn ties_stay(before: State, after: State, actor: Actor) -> Bool {
  after.ties.all_changes(before.ties, (id, old_tie, new_tie) => {
    previous = old_tie else return true
    if new_tie is some(tie) {
      return previous.member_id == actor.id and is_ended_by(actor.today, previous, tie)
    }

    actor.is_moderator and is_logged(before, after, id, action => action is :removed_tie(_))
  })
}

// A tie that was still going gets a last day, today or earlier, and says that it was given today.
// Nothing else about it changes.
fn is_ended_by(today: Date, previous: Tie, ended: Tie) -> Bool {
  previous.period.last is none
    and ended.period.last is some(last)
    and last <= today
    and ended.period.first == previous.period.first
    and ended == Tie { ..previous, period: ended.period, last_day_given_on: today }
}

fn requests_are_own(before: State, after: State, actor: Actor) -> Bool {
  after.requests.all_changes(before.requests, (tie_id, _, new_request) => {
    member_id = before.ties.get(tie_id)?.member_id
    (actor.is_moderator or member_id == actor.id)
      and (new_request is none or new_request?.owner == member_id)
  })
}

// ## The log

fn new_makers_are_logged(before: State, after: State) -> Bool {
  after.products.all_changes(before.products, (id, old_product, new_product) => {
    (some(previous), some(product)) = (old_product, new_product) else return true
    previous.maker_id == product.maker_id
      or is_logged(before, after, id, action => action is :changed_maker(_))
  })
}

// A product that's removed takes its partners with it.
fn partners_are_logged(before: State, after: State) -> Bool {
  after.products.all_changes(before.products, (id, old_product, new_product) => {
    product = new_product else return true
    earlier = old_product?.partners else Map()
    earlier.all((partner_id, terms) => {
      product.partners.get(partner_id) == terms or is_logged(before, after, id, action => {
        action is :changed_partner(it) and it.partner_id == partner_id and it.reason is not none
      })
    })
      and product.partners.all((partner_id, _) => {
        earlier.has(partner_id) or is_logged(before, after, id, action => {
          action is :changed_partner(it) and it.partner_id == partner_id
        })
      })
  })
}

fn renames_are_logged(before: State, after: State) -> Bool {
  after.makers.all_changes(before.makers, (id, old_maker, new_maker) => {
    (some(previous), some(maker)) = (old_maker, new_maker) else return true
    previous.name == maker.name
      or is_logged(before, after, id, action => action is :renamed_maker(_))
  })
    and after.products.all_changes(before.products, (id, old_product, new_product) => {
      (some(previous), some(product)) = (old_product, new_product) else return true
      previous.name == product.name
        or is_logged(before, after, id, action => action is :renamed_product(_))
    })
}

fn log_only_grows(before: State, after: State, actor: Actor) -> Bool {
  after.log.all_changes(before.log, (_, old_entry, new_entry) => {
    (none, some(entry)) = (old_entry, new_entry) else return false
    actor.is_moderator and entry.moderator_id == actor.id and entry.on == actor.today
  })
}

fn logged_reasons_are_visible(before: State, after: State) -> Bool {
  after.log.all_changes(before.log, (_, _, new_entry) => {
    entry = new_entry else return true
    match entry.action {
      :removed_tie(it) => not appearance.is_empty(it.reason)
      :removed_review(it) => not appearance.is_empty(it.reason)
      :changed_partner(it) => it.reason is not some(reason) or not appearance.is_empty(reason)
      :changed_maker(_) | :renamed_maker(_) | :renamed_product(_) => true
    }
  })
}

// Whether this change adds an entry of that kind. `log_is_true` sees to what the entry says.
fn is_logged(before: State, after: State, subject_id: Str, is_kind: fn(Action) -> Bool) -> Bool {
  not after.log.all_changes(before.log, (key, old_entry, new_entry) => {
    (none, some(entry)) = (old_entry, new_entry) else return true
    key.0 != subject_id or not is_kind(entry.action)
  })
}

fn log_is_true(before: State, after: State) -> Bool {
  after.log.all_changes(before.log, (key, _, new_entry) => {
    entry = new_entry else return true
    has_happened(before, after, key.0, entry.action)
  })
}

// Whether this change did to that tie, review, product or maker just what the action says.
fn has_happened(before: State, after: State, id: Str, action: Action) -> Bool {
  match action {
    :removed_tie(logged) => before.ties.get(id) is some(tie)
      and not after.ties.has(id)
      and logged.member_id == tie.member_id
      and logged.kind == tie.kind
      and logged.period == tie.period
      and before.makers.get(tie.maker_id)?.name == logged.maker
    :removed_review(logged) => before.reviews.get(id) is some(review)
      and not after.reviews.has(id)
      and logged.member_id == review.author_id
      and logged.stars == review.stars
      and before.products.get(review.product_id)?.name == logged.product
    :changed_maker(logged) => before.products.get(id) is some(previous)
      and after.products.get(id) is some(product)
      and product.maker_id != previous.maker_id
      and logged.product == product.name
      and before.makers.get(previous.maker_id)?.name == logged.from
      and after.makers.get(product.maker_id)?.name == logged.to
    :renamed_maker(logged) => logged.from != logged.to
      and before.makers.get(id)?.name == logged.from
      and after.makers.get(id)?.name == logged.to
    :renamed_product(logged) => before.products.get(id) is some(previous)
      and logged.from != logged.to
      and logged.from == previous.name
      and after.products.get(id)?.name == logged.to
      and before.makers.get(previous.maker_id)?.name == logged.maker
    :changed_partner(logged) => after.products.get(id) is some(product)
      and logged.product == product.name
      and after.makers.get(product.maker_id)?.name == logged.maker
      and after.makers.get(logged.partner_id)?.name == logged.partner
      and logged.from != logged.to
      and logged.from == before.products.get(id)?.partners.get(logged.partner_id)
      and logged.to == product.partners.get(logged.partner_id)
  }
}

// ## References
// One can be broken from either end, by saving a row or by removing what it refers to.

// Nothing refers to a row that isn't there. The screens rely on this to find a name for each id.
pub spec fn State.is_whole(self) -> Bool {
  (every id: Text {
    if @products.row(id) is some(product) { @makers.row(product.maker_id) is not none }
  })
    and (every id: Text, partner_id: Text {
      if @products.row(id) is some(product) and product.partners.has(partner_id) {
        @makers.row(partner_id) is not none
      }
    })
    and (every id: Text {
      if @ties.row(id) is some(tie) { @makers.row(tie.maker_id) is not none }
    })
    and every id: Text {
      if @reviews.row(id) is some(review) { @products.row(review.product_id) is not none }
    }
}

pub proof fn new_state_is_whole() { claim State {}.is_whole() }

fn makers_exist(before: State, after: State) -> Bool {
  State { makers, products, ties, .. } = after
  products.all_new_values(before.products, product => product.maker_id, id => makers.has(id))
    and ties.all_new_values(before.ties, tie => tie.maker_id, id => makers.has(id))
    and makers.all_changes(before.makers, (id, _, _) => {
      makers.has(id)
        or (products.count_by(it => it.maker, id) == 0 and ties.count_by(it => it.maker, id) == 0)
    })
}

fn partners_exist(before: State, after: State) -> Bool {
  State { makers, products, .. } = after
  products.all_changes(before.products, (_, old_product, new_product) => {
    product = new_product else return true
    product.partners.all((id, _) => makers.has(id) or old_product?.partners.has(id) == true)
  })
    and makers.all_changes(
      before.makers,
      (id, _, _) => makers.has(id) or products.count_by(it => it.partner, id) == 0,
    )
}

fn products_exist(before: State, after: State) -> Bool {
  State { products, reviews, .. } = after
  reviews.all_new_values(before.reviews, review => review.product_id, id => products.has(id))
    and products.all_changes(before.products, (id, _, _) => {
      products.has(id) or reviews.count_by(it => it.product, id) == 0
    })
}

// A review beside its author's kept days would be one that had escaped them.
fn kept_days_are_waiting(before: State, after: State) -> Bool {
  State { products, reviews, kept_days, .. } = after
  kept_days.all_changes(before.kept_days, (key, _, kept) => kept is none or products.has(key.0))
    and products.all_changes(
      before.products,
      (id, _, _) => products.has(id) or kept_days.count_under(id) == 0,
    )
    and reviews.all_new_values(
      before.reviews,
      review => (review.product_id, review.author_id),
      key => not kept_days.has(key),
    )
}

fn ties_exist(before: State, after: State) -> Bool {
  State { ties, requests, .. } = after
  requests.all_changes(before.requests, (id, _, request) => request is none or ties.has(id))
    and ties.all_changes(before.ties, (id, _, _) => ties.has(id) or not requests.has(id))
}
