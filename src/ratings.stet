// A product's rating, with and without its marked reviews.
import ./lookups
import ./marks { is_tied }
import ./reaches { Reaches }
import ./state { Product, Review, State }

// An average number of stars.
pub type Rating = Decimal(2)

// Some reviews, and all their stars added up.
pub data Tally { count: Int = 0, stars: Int = 0 }

pub fn Tally.plus(self, other: Tally) -> Tally {
  Tally { count: @count + other.count, stars: @stars + other.stars }
}

// The average, to the nearest hundredth. A half goes up.
pub fn Tally.rating(self) -> Rating? {
  claim (result is none) == (@count <= 0)
  claim result?.units == hundredths(@stars, @count)
  claim if result is some(rating) and @stars >= 0 {
    (2 * rating.units - 1) * @count <= 200 * @stars < (2 * rating.units + 1) * @count
  }

  if @count <= 0 { return none }
  Rating.units((200 * @stars + @count) / (2 * @count))
}

pub data Tallies { independent: Tally = Tally {}, tied: Tally = Tally {} }

pub fn Tallies.all(self) -> Tally {
  claim result.count == @independent.count + @tied.count
  claim result.stars == @independent.stars + @tied.stars

  @independent.plus(@tied)
}

pub fn Tallies.plus(self, other: Tallies) -> Tallies {
  Tallies { independent: @independent.plus(other.independent), tied: @tied.plus(other.tied) }
}

// Adds up the reviews of that product.
fn tally(reaches: Reaches, rows: [(Text, Review)], product: Product) -> Tallies {
  spec reviews = rows.map(row => row.1)
  spec independent = reviews.filter(review => not reaches.mark(review, product))
  claim result.independent.count == independent.size
  claim result.independent.stars == independent.sum(review => Int(review.stars))

  // Marking a review never takes it out of the rating that has everyone's.
  claim result.independent.count + result.tied.count == reviews.size
  claim result.independent.stars + result.tied.stars == reviews.sum(review => Int(review.stars))

  var tallies = Tallies {}
  for (_, review) in rows {
    edit side = if reaches.mark(review, product) { tallies.tied } else { tallies.independent }
    side.count += 1
    side.stars += review.stars
  }

  tallies
}

// Adds up every saved review of the product.
pub fn of_product(db: State, reaches: Reaches, product_id: Str, product: Product) -> Tallies {
  proved require reaches.are_of(db)
  proved require db.products.row(product_id) is some(saved) and identical(saved, product)
  claim result.independent.is_of(counted(db, product_id, :independent))
  claim result.tied.is_of(counted(db, product_id, :marked))
  claim result.add_up_to(counted(db, product_id, :all))

  rows = lookups.reviews_of(db, product_id)
  spec reviews = rows.map(row => row.1)
  proof filter_same(
    reviews,
    review => not reaches.mark(review, product),
    review => not is_tied(db, review),
  )
  proof filter_sum(reviews, review => is_tied(db, review), review => Int(review.stars))
  tally(reaches, rows, product)
}

// ## What the figures should be, from the saved rows alone

pub type Counting = all | independent | marked

// The reviews that go into one of a product's ratings.
pub spec fn counted(db: State, product_id: Str, counting: Counting) -> [Review] {
  reviews = db.reviews.entries().filter(row => row.1.product_id == product_id).map(row => row.1)
  match counting {
    :all => reviews
    :independent => reviews.filter(review => not is_tied(db, review))
    :marked => reviews.filter(review => is_tied(db, review))
  }
}

pub spec fn Tally.is_of(self, reviews: [Review]) -> Bool {
  @count == reviews.size and @stars == stars_of(reviews)
}

pub spec fn Tallies.add_up_to(self, reviews: [Review]) -> Bool {
  @independent.count + @tied.count == reviews.size
    and @independent.stars + @tied.stars == stars_of(reviews)
}

pub spec fn stars_of(reviews: [Review]) -> Int { reviews.sum(review => Int(review.stars)) }

// The plain average, in hundredths of a star.
pub spec fn average(reviews: [Review]) -> Int? { hundredths(stars_of(reviews), reviews.size) }

pub spec fn hundredths(stars: Int, count: Int) -> Int? {
  if count > 0 { some((200 * stars + count) / (2 * count)) } else { none }
}

// ## The harm

// No independent rating has a review that was written within 365 days of a favor from the maker.
pub proof fn no_favor_is_counted(db: State, product_id: Str, tie_id: Str, review: Review) {
  claim if db.ties.row(tie_id) is some(tie)
      and db.products.row(product_id)?.maker_id == tie.maker_id
      and review.author_id == tie.member_id
      and tie.period.first.day_number() - 365 <= review.written_on.day_number()
      and marks.days_after(tie, review.written_on) <= 365 {
    not counted(db, product_id, :independent).has(review)
  }

  if db.ties.row(tie_id) is some(tie) and db.products.row(product_id) is some(product) {
    marks.no_favor_is_missed(tie, review, product)
  }
}

// Nor one that was written within 365 days of a favor from a partner, and of that partner's dates.
pub proof fn no_partners_favor_is_counted(db: State, product_id: Str, tie_id: Str, review: Review) {
  claim if db.ties.row(tie_id) is some(tie)
      and db.products.row(product_id)?.partners.get(tie.maker_id) is some(terms)
      and review.author_id == tie.member_id
      and marks.days_outside(terms, review.written_on) <= 365
      and tie.period.first.day_number() - 365 <= review.written_on.day_number()
      and marks.days_after(tie, review.written_on) <= 365 {
    not counted(db, product_id, :independent).has(review)
  }

  if db.ties.row(tie_id) is some(tie)
      and db.products.row(product_id) is some(product)
      and product.partners.get(tie.maker_id) is some(terms) {
    marks.no_partners_favor_is_missed(tie, review, product, terms)
  }
}

// A member who has no tie to the maker or to a partner is never left out.
pub proof fn no_stranger_is_left_out(db: State, review_id: Str) {
  claim if db.reviews.row(review_id) is some(review) and every (_, tie) in db.ties.entries() {
    tie.member_id != review.author_id
      or (tie.maker_id != db.products.row(review.product_id)?.maker_id
        and db.products.row(review.product_id)?.partners.has(tie.maker_id) != true)
  } {
    counted(db, review.product_id, :independent).has(review)
  }

  review = db.reviews.row(review_id) else return
  prove counted(db, review.product_id, :all).has(review)
  prove if is_tied(db, review) {
    any (_, tie) in db.ties.entries() {
      db.products.row(review.product_id) is some(product)
        and marks.should_mark(tie, review, product)
    }
  }
}
