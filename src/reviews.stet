// How members write, edit and delete their reviews.
import calls { Edit, Seen }
import time { Date }
import server/backend { Now, Tx, User }
import ../share/vocabulary { PartnerRole }
import ./access
import ./marks { is_tied }
import ./state { KeptDays, Review, ReviewText, Stars, State }

pub data Opinion { stars: Stars, text: ReviewText }

// What someone has to have seen to edit or remove a review.
pub data ReviewContent { key id: Text, opinion: Opinion }

pub fn content_of(id: Str, review: Review) -> ReviewContent {
  ReviewContent { id, opinion: Opinion { stars: review.stars, text: review.text } }
}

export mutation write(
  _: User,
  edit db: State,
  edit tx: Tx,
  product_id: Text,
  opinion: Opinion,
) -> Text {
  spec is_first = every (_, other) in (old db).reviews.entries() {
    other.product_id != product_id or other.author_id != (old tx).user_id
  }

  claim succeeds == (db.products.row(product_id) is not none and is_first)
  claim if succeeds {
    db.reviews.differs_only_at(old db.reviews, result)
      and db.reviews.row(result) is some(review)
      and review.product_id == product_id
      and review.stars == opinion.stars
      and review.text == opinion.text
      and has_every_day(old db, review, time.date(tx.now))
  }

  product = access.product(db, product_id)
  if db.reviews.find(it => it.product_and_author, (product_id, tx.user_id)) is not none {
    fail calls.invalid("You've already reviewed {product.name}. You can edit that review.")
  }

  key = (product_id, tx.user_id)
  id = db.kept_days.get(key)?.review_id else tx.new_id()
  db.reviews.insert(id, new_review(db, product_id, tx.user_id, opinion, time.date(tx.now)))
  db.kept_days.remove(key)
  id
}

fn new_review(
  db: State,
  product_id: Text,
  author_id: Text,
  opinion: Opinion,
  today: Date,
) -> Review {
  Opinion { stars, text } = opinion
  var review = Review { product_id, author_id, stars, text, written_on: today }
  if db.kept_days.get((product_id, author_id)) is some(kept) {
    review.written_on = kept.written_on
    review.edited_on = kept.edited_on
    add_day(edit review, today)
  }

  review
}

fn add_day(edit review: Review, day: Date) {
  if review.written_on != day and not review.edited_on.has(day) { review.edited_on.push(day) }
}

pub type Cause = tie_near_today | tie_near_earlier_review

// `role` is none if the company is the product's maker.
pub data Warning { cause: Cause, company: Text, role: PartnerRole? }

// Why a review of this product that the member wrote today would be marked, if it would.
export query warning(user: User, db: State, now: Now, product_id: Text) -> Warning? {
  claim if db.is_whole() { succeeds == (db.products.row(product_id) is not none) }
  claim every review: Review {
    if succeeds
        and review.product_id == product_id
        and review.author_id == user.id
        and has_every_day(db, review, time.date(now)) {
      (result is not none) == is_tied(db, review)
    }
  }

  // The form gives the same warning before an edit.
  claim every review: Review {
    if succeeds
        and result?.cause == some(:tie_near_today)
        and review.product_id == product_id
        and review.author_id == user.id
        and review.edited_on.has(time.date(now)) {
      is_tied(db, review)
    }
  }

  product = access.product(db, product_id)
  near_today = marks.first_tie(db, user.id, product, time.date(now))
  tie = near_today else {
    kept = try db.kept_days.get((product_id, user.id))
    try marks.first_tie(db, user.id, product, kept.written_on, kept.edited_on)
  }

  Warning {
    cause: if near_today is none { :tie_near_earlier_review } else { :tie_near_today },
    company: access.maker(db, tie.maker_id).name,
    role: product.partners.get(tie.maker_id)?.role,
  }
}

export mutation change(
  user: User,
  edit db: State,
  edit tx: Tx,
  id: Text,
  change: Edit<Opinion>,
) -> Opinion {
  claim if succeeds {
    db.reviews.differs_only_at(old db.reviews, id)
      and db.reviews.row(id) is some(review)
      and review.stars == result.stars
      and review.text == result.text
  }

  // Nobody can edit their way out of a mark.
  claim if old db.reviews.row(id) is some(before) and is_tied(old db, before) {
    db.reviews.row(id) is some(after) and is_tied(db, after)
  }

  var review = access.own_review(db, user, id)
  opinion = change.over(content_of(id, review).opinion)

  // A new day can get a review marked, so saving the form as it was mustn't add one.
  if opinion.stars == review.stars and opinion.text == review.text { return opinion }

  add_day(edit review, time.date(tx.now))
  review.stars = opinion.stars
  review.text = opinion.text
  db.reviews.put(id, review)
  opinion
}

export mutation delete(user: User, edit db: State, seen: Seen<ReviewContent>) {
  id = seen.value.id
  review = access.own_review(db, user, id)
  seen.check_unchanged(content_of(id, review))
  remove(edit db, id, review)
}

// Its stars and words go, and its days are kept.
pub fn remove(edit db: State, id: Text, review: Review) {
  Review { product_id, author_id, written_on, edited_on, .. } = review
  _ = access.product(db, product_id)  // so that a proof knows that the days have a product
  db.reviews.remove(id)
  db.kept_days.insert((product_id, author_id), KeptDays { review_id: id, written_on, edited_on })
}

// ## How a new review should be dated

// It has today and each day of its author's earlier reviews of the product, and no other.
spec fn has_every_day(db: State, review: Review, today: Date) -> Bool {
  kept = db.kept_days.row((review.product_id, review.author_id))
    else return review.written_on == today and review.edited_on.is_empty()
  review.written_on == kept.written_on and every day: Date {
    (day == review.written_on or review.edited_on.has(day))
      == (day == today or day == kept.written_on or kept.edited_on.has(day))
  }
}
