// The rules that every change has to follow, whichever mutation, job or sign-up made it. If one is
// broken, nothing is saved.
part of state

pub State is saved_state.Stored {
  keeps_members = true
  keeps_jobs = true
  staff_role = Role.moderator.rank()  // The lowest rank for an export that takes `Staff`.

  fn rules(before: State, after: State, edit tx: saved_state.Tx) {
    State { names, makers, products } = after
    is_moderator = tx.role >= Role.moderator.rank()

    only_own_name = names.all_changes(before.names, (member_id, _, _) => member_id == tx.user_id)
    tx.guard_rule("only a moderator can set someone else's name", only_own_name or is_moderator)

    same_catalog = makers.all_changes(before.makers, (_, _, _) => false)
      and products.all_changes(before.products, (_, _, _) => false)
    tx.guard_rule("only a moderator can change the catalog", same_catalog or is_moderator)
  }

  // Nothing refers to a row that isn't there.
  fn invariants(before: State, after: State, edit checks: saved_state.Checks) {
    State { makers, products, .. } = after

    makers_exist = products.all_new_values(
      before.products,
      product => product.maker_id,
      id => makers.has(id),
    )
      and makers.all_changes(before.makers, (id, _, _) => {
        makers.has(id) or products.count_by(it => it.maker, id) == 0
      })

    checks.guard_rule("every product has a maker", makers_exist)
  }
}
