// The rules that every change has to follow, whichever mutation, job or sign-up made it. If one is
// broken, nothing is saved. Each `proved require` also has `stet prove` show that none ever is.
//
// The folder rules/ has a file for each subject, with its rules and then its invariants.
part of state

pub State is saved_state.Stored {
  keeps_members = true
  keeps_jobs = true
  staff_role = Role.moderator.rank()  // The lowest rank for an export that takes `Staff`.

  fn rules(before: State, after: State, edit tx: saved_state.Tx) {
    // A new table won't compile until it's listed here, which is a reminder to give it a rule.
    State {
      names: _,
      makers: _,
      products: _,
      reviews: _,
      kept_days: _,
      ties: _,
      requests: _,
      log: _,
    } = after

    actor = Actor {
      id: tx.user_id,
      is_moderator: tx.role >= Role.moderator.rank(),
      is_admin: tx.role >= Role.admin.rank(),
      today: time.date(tx.now),
    }

    // A visitor's id is "", which the rules below would take for a member's. This is only checked,
    // since a proof doesn't know that a member has any other id.
    tx.guard_rule("a visitor can change nothing", actor.id != "" or is_unchanged(before, after))

    name_rules(before, after, actor, edit tx)
    catalog_rules(before, after, actor, edit tx)
    review_rules(before, after, actor, edit tx)
    tie_rules(before, after, actor, edit tx)
    request_rules(before, after, actor, edit tx)
    log_rules(before, after, actor, edit tx)

    // The harm that those are there to stop, which lasting_marks.stet spells out. It's proved by
    // itself, and isn't checked as it runs.
    if not tx.skips_proof {
      proved require if not actor.is_moderator { marks_last(before, after) }
    }
  }

  // These are true of all the rows, so a new release also tests the ones that it starts with.
  fn invariants(before: State, after: State, edit checks: saved_state.Checks) {
    catalog_invariants(before, after, edit checks)
    review_invariants(before, after, edit checks)
    tie_invariants(before, after, edit checks)
    request_invariants(before, after, edit checks)

    proved require if before.is_whole()
        and checks.have_passed()
        and references_hold(before, after) {
      after.is_whole()
    }
  }
}

// Who is making the change, and when.
data Actor { id: Text, is_moderator: Bool, is_admin: Bool, today: Date }

fn is_unchanged(before: State, after: State) -> Bool {
  State { names, makers, products, reviews, kept_days, ties, requests, log } = after
  names.all_changes(before.names, (_, _, _) => false)
    and makers.all_changes(before.makers, (_, _, _) => false)
    and products.all_changes(before.products, (_, _, _) => false)
    and reviews.all_changes(before.reviews, (_, _, _) => false)
    and kept_days.all_changes(before.kept_days, (_, _, _) => false)
    and ties.all_changes(before.ties, (_, _, _) => false)
    and requests.all_changes(before.requests, (_, _, _) => false)
    and log.all_changes(before.log, (_, _, _) => false)
}

// ## References
// One can be broken from either end, by saving a row or by removing what it refers to.

// Nothing refers to a row that isn't there. The screens rely on this to find a name for each id.
pub spec fn State.is_whole(self) -> Bool {
  (every id: Text {
    if @products.row(id) is some(product) { @makers.row(product.maker_id) is not none }
  })
    and (every id: Text, partner_id: Text {
      if @products.row(id) is some(product) and product.partners.has(partner_id) {
        @makers.row(partner_id) is not none
      }
    })
    and (every id: Text {
      if @ties.row(id) is some(tie) { @makers.row(tie.maker_id) is not none }
    })
    and every id: Text {
      if @reviews.row(id) is some(review) { @products.row(review.product_id) is not none }
    }
}

pub proof fn new_state_is_whole() { claim State {}.is_whole() }

spec fn references_hold(before: State, after: State) -> Bool {
  products_have_makers(before, after)
    and partners_are_listed(before, after)
    and ties_have_makers(before, after)
    and reviews_have_products(before, after)
}
