// The products' places with every review, and with only the independent ones.
import ../share/appearance
import ../share/vocabulary { Category, Color }
import ./marks { is_tied }
import ./ratings { average, counted, Counting, hundredths, Rating, Tallies, Tally }
import ./reaches { Reaches }
import ./shown { Named }
import ./state { Product, State }

// With no reviews, there's no rating and no place.
pub data Score { count: Int, rating: Rating?, place: Int? }

pub data Standing {
  key id: Text,
  name: Text,
  maker: Named,
  category: Category,
  color: Color,
  all: Score,
  independent: Score,
  places_lost: Int?,  // It's negative for a rise, and none without an independent place.
}

// `standings` has the best first, by every review, and `drops` has the longest fall first.
pub data Board { standings: List<Standing>, drops: List<Standing> }

// Ranks one category, or else everything.
export query board(db: State, category: Category?) -> Board by anyone {
  claim if db.is_whole() { succeeds }
  claim if succeeds { is_ranking(result.standings, db, category) }
  claim if succeeds { are_the_drops(result.drops, result.standings) }

  ranked = standings(db, category)
  fallen = ranked.filter(standing => (standing.places_lost else 0) > 0)
  Board { drops: fallen.sorted_by(standing => -(standing.places_lost else 0)), standings: ranked }
}

pub fn standings(db: State, category: Category?) -> List<Standing> {
  claim if db.is_whole() { succeeds }
  claim if succeeds { is_ranking(result, db, category) }

  products = db.products.all()
    .to_list()
    .filter(((_, product)) => category is none or product.category == category)
  reaches = Reaches.of(db)
  tallies = products.map(((id, product)) => ratings.of_product(db, reaches, id, product))
  all_scores = scores(tallies.map(it => it.all()))
  independent_scores = scores(tallies.map(it => it.independent))

  // The tallies give each entrant's true average, and so the scores give its true place.
  prove identical(products, entrants(db, category))
  prove identical(
    tallies.map(it => it.all()).map(it => hundredths(it.stars, it.count)),
    averages(db, category, :all),
  )
  prove identical(
    tallies.map(it => it.independent).map(it => hundredths(it.stars, it.count)),
    averages(db, category, :independent),
  )
  prove every i, score in all_scores { score.is_right(db, category, products[i].0, :all) }
  prove every i, score in independent_scores {
    score.is_right(db, category, products[i].0, :independent)
  }

  var ranked = List<Standing>()
  for i, (id, product) in products {
    invariant identical(ranked.map(it => it.id), products[..i].map(row => row.0))
    invariant every standing in ranked { standing.is_right(db, category) }

    (all, independent) = (all_scores[i], independent_scores[i])
    ranked.push(Standing {
      id,
      name: product.name,
      maker: shown.maker(db, product.maker_id),
      category: product.category,
      color: product.color,
      all,
      independent,
      places_lost: places_lost(all, independent),
    })
  }

  ranked.sorted_by(it => (it.all.place is none, it.all.place else 0, appearance.sort_key(it.name)))
}

fn scores(tallies: [Tally]) -> List<Score> {
  spec exact = tallies.map(tally => hundredths(tally.stars, tally.count))
  claim result.size == tallies.size
  claim every i, score in result {
    score.count == tallies[i].count
      and score.rating?.units == exact[i]
      and score.place == place_among(exact[i], exact)
  }

  field = tallies.map(tally => tally.rating())
  tallies.map(tally => Score {
    count: tally.count,
    rating: tally.rating(),
    place: place_of(tally.rating(), field),
  })
}

// Equal ratings share a place, as in 1, 2, 2, 4.
fn place_of(rating: Rating?, field: [Rating?]) -> Int? {
  claim result == place_among(rating?.units, field.map(other => other?.units))

  own = try rating
  1 + field.count(other => other is some(theirs) and theirs > own)
}

fn places_lost(all: Score, independent: Score) -> Int? { (try independent.place) - (try all.place) }

// ## What a ranking should be, from the saved rows alone

// It has each product of the kind once, with the right figures, and the best first.
pub spec fn is_ranking(standings: [Standing], db: State, category: Category?) -> Bool {
  is_permutation(standings.map(it => it.id), entrants(db, category).map(row => row.0))
    and (every standing in standings { standing.is_right(db, category) })
    and every j in 0..standings.size {
      every i in 0..j {
        not is_better(standings[j].all.place, standings[i].all.place)
      }
    }
}

// They're the products whose independent place is worse, with the longest fall first.
spec fn are_the_drops(drops: [Standing], standings: [Standing]) -> Bool {
  is_permutation(drops, standings.filter(it => fall(it) > 0)) and every j in 0..drops.size {
    every i in 0..j { fall(drops[i]) >= fall(drops[j]) }
  }
}

spec fn fall(standing: Standing) -> Int {
  (some(before), some(after)) = (standing.all.place, standing.independent.place) else return 0
  after - before
}

spec fn is_better(place: Int?, other: Int?) -> Bool {
  place is some(a) and (other is none or a < (other else 0))
}

pub spec fn Standing.is_right(self, db: State, category: Category?) -> Bool {
  db.products.row(@id) is some(product)
    and @name == product.name
    and @category == product.category
    and @maker.id == product.maker_id
    and @all.is_right(db, category, @id, :all)
    and @independent.is_right(db, category, @id, :independent)
    and @places_lost == if @independent.place is none { none } else { some(fall(self)) }
}

spec fn Score.is_right(self, db: State, category: Category?, id: Str, counting: Counting) -> Bool {
  reviews = counted(db, id, counting)
  @count == reviews.size
    and @rating?.units == average(reviews)
    and @place == place_among(average(reviews), averages(db, category, counting))
}

spec fn entrants(db: State, category: Category?) -> [(Text, Product)] {
  db.products.entries().filter(row => category is none or row.1.category == category)
}

spec fn averages(db: State, category: Category?, counting: Counting) -> [Int?] {
  entrants(db, category).map(row => average(counted(db, row.0, counting)))
}

// A product is one place lower for each that's rated higher.
spec fn place_among(rating: Int?, ratings: [Int?]) -> Int? {
  own = try rating
  1 + ratings.count(other => other is some(theirs) and theirs > own)
}

// ## The harm

// A product is always placed above one that's rated lower.
pub proof fn places_follow_ratings(ratings: [Int?], higher: Int, lower: Int) {
  require ratings.has(higher), higher > lower
  claim is_better(place_among(higher, ratings), place_among(lower, ratings))
}

// In a club with no marked reviews, no product is said to fall or rise.
pub proof fn only_marks_move_a_product(db: State, category: Category?, standing: Standing) {
  require standing.is_right(db, category)
  require every (_, review) in db.reviews.entries() { not is_tied(db, review) }
  claim standing.independent == standing.all and (standing.places_lost else 0) == 0

  prove every id: Text {
    identical(counted(db, id, :independent), counted(db, id, :all))
  } by {
    filter_all(counted(db, id, :all), review => not is_tied(db, review))
  }
}
