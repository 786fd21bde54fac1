// What holds of ties.
part of state

fn tie_rules(before: State, after: State, actor: Actor, edit tx: saved_state.Tx) {
  are_own = tx.keeps_rule(
    "a tie is declared by its own member",
    all_new_ties(before, after, (_, tie) => tie.member_id == actor.id),
  )
  proved require are_own

  are_dated = tx.keeps_rule(
    "a new tie is dated that day, hasn't been ended, and is only still going if it has begun",
    all_new_ties(before, after, (_, tie) => is_declared_on(actor.today, tie)),
  )
  proved require are_dated

  // Ending a tie may leave two alike, and an earlier release may have saved some.
  are_distinct = tx.keeps_rule(
    "the same tie isn't declared twice",
    all_new_ties(before, after, (id, tie) => not has_twin(after, id, tie)),
  )
  proved require are_distinct

  stay = tx.keeps_rule(
    "a tie stays as it is, unless its member ends it, or a moderator removes it and logs that",
    ties_stay(before, after, actor),
  )
  proved require stay
}

fn tie_invariants(before: State, after: State, edit checks: saved_state.Checks) {
  have_makers = checks.keeps_rule("every tie has a maker", ties_have_makers(before, after))
  proved require have_makers
}

fn all_new_ties(before: State, after: State, is_allowed: fn(Text, Tie) -> Bool) -> Bool {
  after.ties.all_changes(before.ties, (id, old_tie, new_tie) => {
    (none, some(tie)) = (old_tie, new_tie) else return true
    is_allowed(id, tie)
  })
}

fn is_declared_on(today: Date, tie: Tie) -> Bool {
  tie.declared_on == today
    and tie.last_day_given_on is none
    and (tie.period.last is not none or tie.period.first <= today)
}

fn ties_stay(before: State, after: State, actor: Actor) -> Bool {
  after.ties.all_changes(before.ties, (id, old_tie, new_tie) => {
    previous = old_tie else return true
    if new_tie is some(tie) {
      return previous.member_id == actor.id and is_ended_by(actor.today, previous, tie)
    }

    actor.is_moderator and is_logged(before, after, id, action => action is :removed_tie(_))
  })
}

// A tie that was still going gets a last day, today or earlier, and says that it was given today.
// Nothing else about it changes.
fn is_ended_by(today: Date, previous: Tie, ended: Tie) -> Bool {
  previous.period.last is none
    and ended.period.last is some(last)
    and last <= today
    and ended.period.first == previous.period.first
    and ended == Tie { ..previous, period: ended.period, last_day_given_on: today }
}

fn ties_have_makers(before: State, after: State) -> Bool {
  State { makers, ties, .. } = after
  ties.all_new_values(before.ties, tie => tie.maker_id, id => makers.has(id))
    and makers.all_changes(before.makers, (id, _, _) => {
      makers.has(id) or ties.count_by(it => it.maker, id) == 0
    })
}
