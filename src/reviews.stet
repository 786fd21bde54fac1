// How members write, edit and delete their reviews.
import calls { Edit, Seen }
import time
import server/backend { Tx, User }
import ./access
import ./state { Review, ReviewText, Stars, State }

pub data Opinion { stars: Stars, text: ReviewText }

// What someone has to have seen to edit or remove a review.
pub data ReviewContent { key id: Text, opinion: Opinion }

pub fn content_of(id: Str, review: Review) -> ReviewContent {
  ReviewContent { id, opinion: Opinion { stars: review.stars, text: review.text } }
}

export mutation write(
  _: User,
  edit db: State,
  edit tx: Tx,
  product_id: Text,
  opinion: Opinion,
) -> Text {
  product = access.product(db, product_id)
  if db.reviews.find(it => it.product_and_author, (product_id, tx.user_id)) is not none {
    fail calls.invalid("You've already reviewed {product.name}. You can edit that review.")
  }

  id = tx.new_id()
  Opinion { stars, text } = opinion
  db.reviews.insert(id, Review {
    product_id,
    author_id: tx.user_id,
    stars,
    text,
    written_on: time.date(tx.now),
  })

  id
}

export mutation change(
  user: User,
  edit db: State,
  edit tx: Tx,
  id: Text,
  change: Edit<Opinion>,
) -> Opinion {
  var review = access.own_review(db, user, id)
  opinion = change.over(content_of(id, review).opinion)

  // A new day can get a review marked, so saving the form as it was mustn't add one.
  if opinion.stars == review.stars and opinion.text == review.text { return opinion }

  today = time.date(tx.now)
  if review.written_on != today and not review.edited_on.has(today) { review.edited_on.push(today) }
  review.stars = opinion.stars
  review.text = opinion.text
  db.reviews.put(id, review)
  opinion
}

export mutation delete(user: User, edit db: State, seen: Seen<ReviewContent>) {
  id = seen.value.id
  seen.check_unchanged(content_of(id, access.own_review(db, user, id)))
  db.reviews.remove(id)
}
