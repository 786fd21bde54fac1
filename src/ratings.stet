// A product's rating, with and without its marked reviews.
import ./marks { is_marked, should_be_marked }
import ./state { Review, State }

// An average number of stars.
pub type Rating = Decimal(2)

// Some reviews, and all their stars added up.
pub data Tally { count: Int = 0, stars: Int = 0 }

pub fn Tally.plus(self, other: Tally) -> Tally {
  Tally { count: @count + other.count, stars: @stars + other.stars }
}

// The average, to the nearest hundredth. A half goes up.
pub fn Tally.rating(self) -> Rating? {
  claim (result is none) == (@count <= 0)
  claim if result is some(rating) and @stars >= 0 {
    (2 * rating.units - 1) * @count <= 200 * @stars < (2 * rating.units + 1) * @count
  }

  if @count <= 0 { return none }
  Rating.units((200 * @stars + @count) / (2 * @count))
}

pub data Tallies { independent: Tally = Tally {}, tied: Tally = Tally {} }

pub fn Tallies.all(self) -> Tally { @independent.plus(@tied) }

pub fn Tallies.plus(self, other: Tallies) -> Tallies {
  Tallies { independent: @independent.plus(other.independent), tied: @tied.plus(other.tied) }
}

// Adds up the reviews of a product by that maker.
pub fn tally(db: State, reviews: [Review], maker_id: Str) -> Tallies {
  spec independent = reviews.filter(review => not should_be_marked(db, review, maker_id))
  claim result.independent.count == independent.size
  claim result.independent.stars == independent.sum(review => Int(review.stars))

  // Marking a review never takes it out of the rating that has everyone's.
  claim result.independent.count + result.tied.count == reviews.size
  claim result.independent.stars + result.tied.stars == reviews.sum(review => Int(review.stars))

  var tallies = Tallies {}
  for review in reviews {
    edit side = if is_marked(db, review, maker_id) { tallies.tied } else { tallies.independent }
    side.count += 1
    side.stars += review.stars
  }

  tallies
}

pub fn of_product(db: State, product_id: Str, maker_id: Str) -> Tallies {
  tally(db, db.reviews.all_with_key(it => it.product, product_id).values(), maker_id)
}
