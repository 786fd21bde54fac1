// The makers, as anyone may see them.
import fields
import ./access
import ./rankings { Standing }
import ./ratings { Rating, Tallies }
import ./shown { ShownTie }
import ./state { name_key, State }

pub data Named { key id: Text, name: Text }

pub fn named(db: State, id: Str) -> Named { Named { id, name: access.maker(db, id).name } }

// In alphabetical order.
export query list(db: State) -> List<Named> by anyone { alphabetical(db) }

fn alphabetical(db: State) -> List<Named> {
  makers = db.makers.all().map(row => Named { id: row.key(), name: row.value().name })
  makers.sorted_by(maker => name_key(maker.name))
}

// The averages are of reviews, across all of the maker's products.
pub data Summary {
  key id: Text,
  name: Text,
  products: Int,
  tied_members: Int,
  reviews: Int,
  marked: Int,
  marked_average: Rating?,
  independent_average: Rating?,
}

pub Summary is fields.Fields

export query summaries(db: State) -> List<Summary> by anyone {
  alphabetical(db).map(maker => summary(db, maker))
}

fn summary(db: State, maker: Named) -> Summary {
  product_ids = db.products.all_with_key(it => it.maker, maker.id).keys()
  var total = Tallies {}
  for id in product_ids { total = total.plus(ratings.of_product(db, id, maker.id)) }

  Summary {
    id: maker.id,
    name: maker.name,
    products: product_ids.size,
    tied_members: Set.of(
      db.ties.all_with_key(it => it.maker, maker.id).map(row => row.value().member_id)
    ).size,
    reviews: total.all().count,
    marked: total.tied.count,
    marked_average: total.tied.rating(),
    independent_average: total.independent.rating(),
  }
}

// The places are among every maker's products.
pub data MakerPage { summary: Summary, standings: List<Standing>, ties: List<ShownTie> }

export query page(db: State, id: Text) -> MakerPage by anyone {
  MakerPage {
    summary: summary(db, named(db, id)),
    standings: rankings.standings(db, none).filter(standing => standing.maker.id == id),
    ties: shown.tie_list(db, db.ties.all_with_key(it => it.maker, id).to_list()),
  }
}
