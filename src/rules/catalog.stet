// What holds of makers, products and partners, apart from their names.
part of state

fn catalog_rules(before: State, after: State, actor: Actor, edit tx: saved_state.Tx) {
  is_moderated = tx.keeps_rule(
    "only a moderator can change the catalog",
    catalog_is_moderated(before, after, actor),
  )
  proved require is_moderated

  logs_makers =
    tx.keeps_rule("changing a product's maker is logged", new_makers_are_logged(before, after))
  proved require logs_makers

  logs_partners = tx.keeps_rule(
    "adding a partner is logged, and so is changing or removing one, with a reason",
    partners_are_logged(before, after),
  )
  proved require logs_partners
}

fn catalog_invariants(before: State, after: State, edit checks: saved_state.Checks) {
  have_makers = checks.keeps_rule("every product has a maker", products_have_makers(before, after))
  proved require have_makers

  are_listed =
    checks.keeps_rule("every partner is a listed maker", partners_are_listed(before, after))
  proved require are_listed
}

fn catalog_is_moderated(before: State, after: State, actor: Actor) -> Bool {
  after.makers.all_changes(before.makers, (_, _, _) => actor.is_moderator)
    and after.products.all_changes(before.products, (_, _, _) => actor.is_moderator)
}

fn new_makers_are_logged(before: State, after: State) -> Bool {
  after.products.all_changes(before.products, (id, old_product, new_product) => {
    (some(previous), some(product)) = (old_product, new_product) else return true
    previous.maker_id == product.maker_id
      or is_logged(before, after, id, action => action is :changed_maker(_))
  })
}

// A product that's removed takes its partners with it.
fn partners_are_logged(before: State, after: State) -> Bool {
  after.products.all_changes(before.products, (id, old_product, new_product) => {
    product = new_product else return true
    earlier = old_product?.partners else Map()
    earlier.all((partner_id, terms) => {
      product.partners.get(partner_id) == terms or is_logged(before, after, id, action => {
        action is :changed_partner(it) and it.partner_id == partner_id and it.reason is not none
      })
    })
      and product.partners.all((partner_id, _) => {
        earlier.has(partner_id) or is_logged(before, after, id, action => {
          action is :changed_partner(it) and it.partner_id == partner_id
        })
      })
  })
}

fn products_have_makers(before: State, after: State) -> Bool {
  State { makers, products, .. } = after
  products.all_new_values(before.products, product => product.maker_id, id => makers.has(id))
    and makers.all_changes(before.makers, (id, _, _) => {
      makers.has(id) or products.count_by(it => it.maker, id) == 0
    })
}

fn partners_are_listed(before: State, after: State) -> Bool {
  State { makers, products, .. } = after
  products.all_changes(before.products, (_, old_product, new_product) => {
    product = new_product else return true
    product.partners.all((id, _) => makers.has(id) or old_product?.partners.has(id) == true)
  })
    and makers.all_changes(
      before.makers,
      (id, _, _) => makers.has(id) or products.count_by(it => it.partner, id) == 0,
    )
}
