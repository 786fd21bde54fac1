// A member's ties and reviews, as anyone may see them.
import calls
import time { Date }
import server/backend { Now }
import ./shown { ShownReview, ShownTie }
import ./state { State }

pub data Profile { name: Text, ties: List<ShownTie>, reviews: List<ShownReview>, today: Date }

export query page(db: State, now: Now, id: Text) -> Profile by anyone {
  Profile {
    name: db.names.get(id) else fail calls.not_found("There's no such member."),
    ties: shown.tie_list(db, db.ties.all_with_key(it => it.member, id).to_list()),
    reviews: shown.review_list(db, db.reviews.all_with_key(it => it.author, id).to_list()),
    today: time.date(now),
  }
}
