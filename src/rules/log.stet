// What holds of the moderators' log. The rules about names, the catalog, reviews and ties each say
// which of their changes need an entry, by `is_logged`.
part of state

fn log_rules(before: State, after: State, actor: Actor, edit tx: saved_state.Tx) {
  only_grows = tx.keeps_rule(
    "the log is only added to, by a moderator in their own name",
    log_only_grows(before, after, actor),
  )
  proved require only_grows

  shows_reasons =
    tx.keeps_rule("a new entry's reason can be seen", logged_reasons_are_visible(before, after))
  proved require shows_reasons

  is_true = tx.keeps_rule("a log entry says just what its change did", log_is_true(before, after))
  proved require is_true
}

// Whether this change adds an entry of that kind. `log_is_true` sees to what the entry says.
fn is_logged(before: State, after: State, subject_id: Str, is_kind: fn(Action) -> Bool) -> Bool {
  not after.log.all_changes(before.log, (key, old_entry, new_entry) => {
    (none, some(entry)) = (old_entry, new_entry) else return true
    key.0 != subject_id or not is_kind(entry.action)
  })
}

fn log_only_grows(before: State, after: State, actor: Actor) -> Bool {
  after.log.all_changes(before.log, (_, old_entry, new_entry) => {
    (none, some(entry)) = (old_entry, new_entry) else return false
    actor.is_moderator and entry.moderator_id == actor.id and entry.on == actor.today
  })
}

fn logged_reasons_are_visible(before: State, after: State) -> Bool {
  after.log.all_changes(before.log, (_, _, new_entry) => {
    entry = new_entry else return true
    match entry.action {
      :removed_tie(it) => not appearance.is_empty(it.reason)
      :removed_review(it) => not appearance.is_empty(it.reason)
      :changed_partner(it) => it.reason is not some(reason) or not appearance.is_empty(reason)
      :changed_maker(_) | :renamed_maker(_) | :renamed_product(_) => true
    }
  })
}

fn log_is_true(before: State, after: State) -> Bool {
  after.log.all_changes(before.log, (key, _, new_entry) => {
    entry = new_entry else return true
    has_happened(before, after, key.0, entry.action)
  })
}

// Whether this change did to that tie, review, product or maker just what the action says.
fn has_happened(before: State, after: State, id: Str, action: Action) -> Bool {
  match action {
    :removed_tie(logged) => before.ties.get(id) is some(tie)
      and not after.ties.has(id)
      and logged.member_id == tie.member_id
      and logged.kind == tie.kind
      and logged.period == tie.period
      and before.makers.get(tie.maker_id)?.name == logged.maker
    :removed_review(logged) => before.reviews.get(id) is some(review)
      and not after.reviews.has(id)
      and logged.member_id == review.author_id
      and logged.stars == review.stars
      and before.products.get(review.product_id)?.name == logged.product
    :changed_maker(logged) => before.products.get(id) is some(previous)
      and after.products.get(id) is some(product)
      and product.maker_id != previous.maker_id
      and logged.product == product.name
      and before.makers.get(previous.maker_id)?.name == logged.from
      and after.makers.get(product.maker_id)?.name == logged.to
    :renamed_maker(logged) => logged.from != logged.to
      and before.makers.get(id)?.name == logged.from
      and after.makers.get(id)?.name == logged.to
    :renamed_product(logged) => before.products.get(id) is some(previous)
      and logged.from != logged.to
      and logged.from == previous.name
      and after.products.get(id)?.name == logged.to
      and before.makers.get(previous.maker_id)?.name == logged.maker
    :changed_partner(logged) => after.products.get(id) is some(product)
      and logged.product == product.name
      and after.makers.get(product.maker_id)?.name == logged.maker
      and after.makers.get(logged.partner_id)?.name == logged.partner
      and logged.from != logged.to
      and logged.from == before.products.get(id)?.partners.get(logged.partner_id)
      and logged.to == product.partners.get(logged.partner_id)
  }
}
