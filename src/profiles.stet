// A member's ties and reviews, as anyone may see them.
import calls
import time { Date }
import server/backend { Now }
import ./access
import ./lookups
import ./shown { are_shown, ShownReview, ShownTie }
import ./state { State }

pub data Profile { name: Text, ties: List<ShownTie>, reviews: List<ShownReview>, today: Date }

export query page(db: State, now: Now, id: Text) -> Profile by anyone {
  claim if db.is_whole() { succeeds == (db.names.row(id) is not none) }
  claim if succeeds {
    are_shown(result.reviews, db, db.reviews.entries().filter(row => row.1.author_id == id))
  }

  if not db.names.has(id) { fail calls.not_found("There's no such member.") }
  Profile {
    name: access.name_of(db, id),
    ties: shown.tie_list(db, lookups.ties_of(db, id)),
    reviews: shown.reviews_by(db, id),
    today: time.date(now),
  }
}
