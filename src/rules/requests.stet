// What holds of requests to remove a tie. These rules look inside them, and main.stet has it
// checked that nothing but `State.rules` gets here.
part of state

fn request_rules(before: State, after: State, actor: Actor, edit tx: saved_state.Tx) {
  are_own = tx.keeps_rule(
    "a request is between the tie's member and the moderators",
    requests_are_own(before, after, actor),
  )
  proved require are_own

  have_right_writers = tx.keeps_rule(
    "only its member writes a request's reason, and only a moderator its answer",
    requests_have_right_writers(before, after, actor),
  )
  proved require have_right_writers

  are_visible = tx.keeps_rule(
    "a request's new reason or answer can be seen",
    requests_are_visible(before, after),
  )
  proved require are_visible
}

fn request_invariants(before: State, after: State, edit checks: saved_state.Checks) {
  have_ties = checks.keeps_rule("every request has a tie", requests_have_ties(before, after))
  proved require have_ties
}

fn requests_are_own(before: State, after: State, actor: Actor) -> Bool {
  after.requests.all_changes(before.requests, (tie_id, _, new_request) => {
    member_id = before.ties.get(tie_id)?.member_id
    (actor.is_moderator or member_id == actor.id)
      and (new_request is none or new_request?.owner == member_id)
  })
}

fn requests_have_right_writers(before: State, after: State, actor: Actor) -> Bool {
  after.requests.all_changes(before.requests, (_, old_row, new_row) => {
    row = new_row else return true
    request = row.read(private_rows.read_as(row.owner)) else never
    if request.answer is none { return row.owner == actor.id }

    // An answer goes with the reason that it answers, so a new reason clears it.
    actor.is_moderator
      and old_row is some(asked)
      and asked.read(private_rows.read_as(asked.owner))?.reason == request.reason
  })
}

fn requests_are_visible(before: State, after: State) -> Bool {
  after.requests.all_changes(before.requests, (_, _, new_row) => {
    row = new_row else return true
    request = row.read(private_rows.read_as(row.owner)) else never

    // By the rule above, a change that saves an answer leaves the reason as it was.
    not appearance.is_empty(request.answer else request.reason)
  })
}

fn requests_have_ties(before: State, after: State) -> Bool {
  State { ties, requests, .. } = after
  requests.all_changes(before.requests, (id, _, request) => request is none or ties.has(id))
    and ties.all_changes(before.ties, (id, _, _) => ties.has(id) or not requests.has(id))
}
