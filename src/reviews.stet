// How members write, edit and delete their reviews.
import calls { Edit, Seen }
import time
import server/backend { Tx, User }
import ./access
import ./marks { is_tied }
import ./state { Review, ReviewText, Stars, State }

pub data Opinion { stars: Stars, text: ReviewText }

// What someone has to have seen to edit or remove a review.
pub data ReviewContent { key id: Text, opinion: Opinion }

pub fn content_of(id: Str, review: Review) -> ReviewContent {
  ReviewContent { id, opinion: Opinion { stars: review.stars, text: review.text } }
}

export mutation write(
  _: User,
  edit db: State,
  edit tx: Tx,
  product_id: Text,
  opinion: Opinion,
) -> Text {
  spec is_first = every (_, other) in (old db).reviews.entries() {
    other.product_id != product_id or other.author_id != (old tx).user_id
  }

  claim succeeds == (db.products.row(product_id) is not none and is_first)
  claim if succeeds {
    db.reviews.differs_only_at(old db.reviews, result)
      and db.reviews.row(result) is some(review)
      and review.product_id == product_id
      and review.stars == opinion.stars
      and review.text == opinion.text
  }

  product = access.product(db, product_id)
  if db.reviews.find(it => it.product_and_author, (product_id, tx.user_id)) is not none {
    fail calls.invalid("You've already reviewed {product.name}. You can edit that review.")
  }

  id = tx.new_id()
  Opinion { stars, text } = opinion
  db.reviews.insert(id, Review {
    product_id,
    author_id: tx.user_id,
    stars,
    text,
    written_on: time.date(tx.now),
  })

  id
}

export mutation change(
  user: User,
  edit db: State,
  edit tx: Tx,
  id: Text,
  change: Edit<Opinion>,
) -> Opinion {
  claim if succeeds {
    db.reviews.differs_only_at(old db.reviews, id)
      and db.reviews.row(id) is some(review)
      and review.stars == result.stars
      and review.text == result.text
  }

  // Nobody can edit their way out of a mark.
  claim if old db.reviews.row(id) is some(before) and is_tied(old db, before) {
    db.reviews.row(id) is some(after) and is_tied(db, after)
  }

  var review = access.own_review(db, user, id)
  opinion = change.over(content_of(id, review).opinion)

  // A new day can get a review marked, so saving the form as it was mustn't add one.
  if opinion.stars == review.stars and opinion.text == review.text { return opinion }

  today = time.date(tx.now)
  if review.written_on != today and not review.edited_on.has(today) { review.edited_on.push(today) }
  review.stars = opinion.stars
  review.text = opinion.text
  db.reviews.put(id, review)
  opinion
}

export mutation delete(user: User, edit db: State, seen: Seen<ReviewContent>) {
  id = seen.value.id
  seen.check_unchanged(content_of(id, access.own_review(db, user, id)))
  db.reviews.remove(id)
}
