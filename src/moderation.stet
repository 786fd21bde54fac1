// What moderators do that can move a rating, and the public log of it.
import calls { Seen }
import time { Date }
import server/backend { Staff, Tx }
import ./access
import ./reviews { ReviewContent }
import ./shown { Named }
import ./state { Action, LogEntry, Reason, RemovedReview, RemovedTie, State }

// A tie can only be ended, which is no reason to keep it. So its id is all that the moderator has
// to have seen.
export mutation remove_tie(_: Staff, edit db: State, edit tx: Tx, id: Text, reason: Reason) {
  claim if (old db).is_whole() { succeeds == (old db.ties.row(id) is not none) }
  claim if succeeds {
    db.ties.row(id) is none and db.ties.differs_only_at(old db.ties, id)
  }

  claim if succeeds {
    any entry_id: Text {
      old db.log.row((id, entry_id)) is none
        and db.log.row((id, entry_id))?.action is some(:removed_tie(logged))
        and logged.reason == reason
    }
  }

  tie = access.tie(db, id)
  db.ties.remove(id)
  db.requests.remove(id)
  action = Action.removed_tie(RemovedTie {
    member_id: tie.member_id,
    maker: access.maker(db, tie.maker_id).name,
    kind: tie.kind,
    period: tie.period,
    reason,
  })

  record(edit db, edit tx, id, action)
}

export mutation take_down_review(
  _: Staff,
  edit db: State,
  edit tx: Tx,
  seen: Seen<ReviewContent>,
  reason: Reason,
) {
  id = seen.value.id
  review = access.review(db, id)
  seen.check_unchanged(reviews.content_of(id, review))
  reviews.remove(edit db, id, review)
  action = Action.removed_review(RemovedReview {
    member_id: review.author_id,
    product: access.product(db, review.product_id).name,
    stars: review.stars,
    reason,
  })

  record(edit db, edit tx, id, action)
}

// `subject_id` is that of the tie, the review, the product or the maker.
pub fn record(edit db: State, edit tx: Tx, subject_id: Str, action: Action) {
  db.log.insert((subject_id, tx.new_id()), LogEntry {
    moderator_id: tx.user_id,
    on: time.date(tx.now),
    action,
  })
}

// `member` is whose tie or review it was.
pub data ShownEntry { key id: Text, on: Date, moderator: Named, member: Named?, action: Action }

// The newest entry comes first.
export query log(db: State) -> List<ShownEntry> by anyone {
  entries = db.log.all().to_list().map(((key, entry)) => ShownEntry {
    id: key.1,
    on: entry.on,
    moderator: shown.member(db, entry.moderator_id),
    member: match entry.action {
      :removed_tie(removed) => shown.member(db, removed.member_id)
      :removed_review(removed) => shown.member(db, removed.member_id)
      :changed_maker(_) | :renamed_maker(_) | :renamed_product(_) | :changed_partner(_) => none
    },
    action: entry.action,
  })

  entries.sorted_by(entry => entry.id[..]).reversed()
}
