// What holds of the names of members, makers and products.
part of state

fn name_rules(before: State, after: State, actor: Actor, edit tx: saved_state.Tx) {
  are_own = tx.keeps_rule(
    "a name is its member's, though a moderator can set an invitee's",
    names_are_own(before, after, actor, id => tx.members.get(id)),
  )
  proved require are_own

  members_differ = tx.keeps_rule(
    "nobody takes another account's name",
    member_names_are_free(before, after, actor),
  )
  proved require members_differ

  listings_differ = tx.keeps_rule(
    "no maker takes another's name, and no product that of another by its maker",
    listed_names_are_free(before, after),
  )
  proved require listings_differ

  are_visible = tx.keeps_rule("a new name can be seen", new_names_are_visible(before, after))
  proved require are_visible

  are_logged =
    tx.keeps_rule("renaming a maker or a product is logged", renames_are_logged(before, after))
  proved require are_logged
}

// `account_of` gives an account as this change leaves it. A withdrawn invitee's has gone.
fn names_are_own(
  before: State,
  after: State,
  actor: Actor,
  account_of: fn(Str) -> members.Member?,
) -> Bool {
  after.names.all_changes(before.names, (id, _, new_name) => {
    if id == actor.id { return true }
    account = account_of(id)
    actor.is_moderator and if new_name is none { account is none } else { account?.invited == true }
  })
}

// Only an admin who is added by the settings gives themselves their first name as an admin.
fn member_names_are_free(before: State, after: State, actor: Actor) -> Bool {
  after.names.all_changes(before.names, (id, old_name, new_name) => {
    name = new_name else return true
    old_name == name
      or (old_name is none and id == actor.id and actor.is_admin)
      or other_member_named(after, id, name) is none
  })
}

// Namesakes that an earlier release saved may stay as they are, and so may its invisible names.
fn listed_names_are_free(before: State, after: State) -> Bool {
  after.makers.all_changes(before.makers, (id, old_maker, new_maker) => {
    maker = new_maker else return true
    old_maker?.name == maker.name or other_maker_named(after, id, maker.name) is none
  })
    and after.products.all_changes(before.products, (id, old_product, new_product) => {
      product = new_product else return true
      (old_product?.name == product.name and old_product?.maker_id == product.maker_id)
        or other_product_named(after, id, product.maker_id, product.name) is none
    })
}

fn new_names_are_visible(before: State, after: State) -> Bool {
  after.names.all_new_values(before.names, it => it, name => not appearance.is_empty(name))
    and after.makers.all_new_values(
      before.makers,
      it => it.name,
      name => not appearance.is_empty(name),
    )
    and after.products.all_new_values(
      before.products,
      it => it.name,
      name => not appearance.is_empty(name),
    )
}

fn renames_are_logged(before: State, after: State) -> Bool {
  after.makers.all_changes(before.makers, (id, old_maker, new_maker) => {
    (some(previous), some(maker)) = (old_maker, new_maker) else return true
    previous.name == maker.name
      or is_logged(before, after, id, action => action is :renamed_maker(_))
  })
    and after.products.all_changes(before.products, (id, old_product, new_product) => {
      (some(previous), some(product)) = (old_product, new_product) else return true
      previous.name == product.name
        or is_logged(before, after, id, action => action is :renamed_product(_))
    })
}
