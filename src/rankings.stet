// The products' places with every review, and with only the independent ones.
import ../share/vocabulary { Category, Color }
import ./makers { Named }
import ./ratings { Rating, Tallies, Tally }
import ./state { name_key, State }

// With no reviews, there's no rating and no place.
pub data Score { count: Int, rating: Rating?, place: Int? }

pub data Standing {
  key id: Text,
  name: Text,
  maker: Named,
  category: Category,
  color: Color,
  all: Score,
  independent: Score,
  places_lost: Int?,  // It's negative for a rise, and none without an independent place.
}

// `standings` has the best first, by every review, and `drops` has the longest fall first.
pub data Board { standings: List<Standing>, drops: List<Standing> }

// Ranks one category, or else everything.
export query board(db: State, category: Category?) -> Board by anyone {
  ranked = standings(db, category)
  fallen = ranked.filter(standing => (standing.places_lost else 0) > 0)
  Board { drops: fallen.sorted_by(standing => -(standing.places_lost else 0)), standings: ranked }
}

pub fn standings(db: State, category: Category?) -> List<Standing> {
  products = db.products.all()
    .to_list()
    .filter(((_, product)) => category is none or product.category == category)
  tallies = products.map(((id, product)) => ratings.of_product(db, id, product.maker_id))
  all_scores = scores(tallies.map(it => it.all()))
  independent_scores = scores(tallies.map(it => it.independent))

  var ranked = List<Standing>()
  for i, (id, product) in products {
    (all, independent) = (all_scores[i], independent_scores[i])
    ranked.push(Standing {
      id,
      name: product.name,
      maker: makers.named(db, product.maker_id),
      category: product.category,
      color: product.color,
      all,
      independent,
      places_lost: places_lost(all, independent),
    })
  }

  ranked.sorted_by(it => (it.all.place is none, it.all.place else 0, name_key(it.name)))
}

fn scores(tallies: [Tally]) -> List<Score> {
  field = tallies.filter_map(tally => tally.rating())
  tallies.map(tally => Score {
    count: tally.count,
    rating: tally.rating(),
    place: tally.rating().map(rating => place_of(rating, field)),
  })
}

// Equal ratings share a place, as in 1, 2, 2, 4.
fn place_of(rating: Rating, field: [Rating]) -> Int { 1 + field.count(other => other > rating) }

fn places_lost(all: Score, independent: Score) -> Int? { (try independent.place) - (try all.place) }
