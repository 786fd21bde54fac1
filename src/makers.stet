// The makers, as anyone may see them.
import fields
import ../share/appearance
import ../share/vocabulary { PartnerRole }
import ./access
import ./lookups
import ./marks { should_be_marked_through }
import ./rankings { Standing }
import ./ratings { average, counted, Counting, Rating, Tallies }
import ./reaches { Reaches }
import ./shown { Named, ShownTie }
import ./state { Product, Review, State }

// In the order of their names.
export query list(db: State) -> List<Named> by anyone { by_name(db) }

fn by_name(db: State) -> List<Named> {
  claim is_permutation(result.map(it => it.id), db.makers.entries().map(row => row.0))

  makers = db.makers.all().to_list().map(((id, maker)) => Named { id, name: maker.name })
  makers.sorted_by(maker => appearance.sort_key(maker.name))
}

// The averages are of reviews, across all of the products that it makes.
pub data Summary {
  key id: Text,
  name: Text,
  products: Int,
  partner_products: Int,  // Their reviews are in none of these figures.
  tied_members: Int,
  reviews: Int,
  marked: Int,
  marked_average: Rating?,
  independent_average: Rating?,
}

pub Summary is fields.Fields

export query summaries(db: State) -> List<Summary> by anyone {
  claim succeeds and is_permutation(result.map(it => it.id), db.makers.entries().map(row => row.0))
  claim succeeds and every it in result { it.is_right(db) }

  reaches = Reaches.of(db)
  by_name(db).map(maker => summary(db, reaches, maker))
}

fn summary(db: State, reaches: Reaches, maker: Named) -> Summary {
  proved require reaches.are_of(db)
  claim result.id == maker.id and result.is_right(db)

  products = lookups.products_by(db, maker.id)
  var total = Tallies {}
  for i, (id, product) in products {
    invariant total.independent.is_of(
      products[..i].flat_map(row => counted(db, row.0, :independent))
    )
    invariant total.tied.is_of(products[..i].flat_map(row => counted(db, row.0, :marked)))
    invariant total.add_up_to(products[..i].flat_map(row => counted(db, row.0, :all)))

    total = total.plus(ratings.of_product(db, reaches, id, product))
  }

  Summary {
    id: maker.id,
    name: maker.name,
    products: products.size,
    partner_products: lookups.partnered_by(db, maker.id).size,
    tied_members: Set.of(
      db.ties.all_with_key(it => it.maker, maker.id).map(row => row.value().member_id)
    ).size,
    reviews: total.all().count,
    marked: total.tied.count,
    marked_average: total.tied.rating(),
    independent_average: total.independent.rating(),
  }
}

// `marked` counts the reviews that a tie to this partner marks, even if another's does too.
pub data Partnership { standing: Standing, role: PartnerRole, marked: Int }

// The places are among every maker's products.
pub data MakerPage {
  summary: Summary,
  standings: List<Standing>,
  partnerships: List<Partnership>,
  ties: List<ShownTie>,
}

export query page(db: State, id: Text) -> MakerPage by anyone {
  claim if db.is_whole() { succeeds == (db.makers.row(id) is not none) }
  claim if succeeds { result.summary.id == id and result.summary.is_right(db) }
  claim if succeeds {
    is_permutation(result.standings.map(it => it.id), products_of(db, id).map(row => row.0))
      and every it in result.standings { it.is_right(db, none) }
  }

  claim if succeeds {
    is_permutation(
      result.partnerships.map(it => it.standing.id),
      partnered_by(db, id).map(row => row.0),
    ) and every it in result.partnerships { it.is_right(db, id) }
  }

  maker = shown.maker(db, id)
  ranked = rankings.standings(db, none)
  reaches = Reaches.of(db)
  proof own_standings(db, ranked, product => product.maker_id == id)
  proof filter_same(
    ranked,
    it => it.maker.id == id,
    it => db.products.row(it.id) is some(product) and product.maker_id == id,
  )
  MakerPage {
    summary: summary(db, reaches, maker),
    standings: ranked.filter(standing => standing.maker.id == id),
    partnerships: partnerships(db, reaches, ranked, id),
    ties: shown.tie_list(db, db.ties.all_with_key(it => it.maker, id).to_list()),
  }
}

fn partnerships(
  db: State,
  reaches: Reaches,
  ranked: [Standing],
  partner_id: Str,
) -> List<Partnership> {
  proved require reaches.are_of(db), rankings.is_ranking(ranked, db, none)
  claim succeeds and every it in result { it.is_right(db, partner_id) }
  claim succeeds
    and is_permutation(
      result.map(it => it.standing.id),
      partnered_by(db, partner_id).map(row => row.0),
    )

  own = ranked.filter(standing => db.products.get(standing.id)?.partners.has(partner_id) == true)
  proof own_standings(db, ranked, product => product.partners.has(partner_id))
  own.map(standing => partnership(db, reaches, standing, partner_id))
}

fn partnership(db: State, reaches: Reaches, standing: Standing, partner_id: Str) -> Partnership {
  proved require reaches.are_of(db), standing.is_right(db, none)
  proved require db.products.row(standing.id)?.partners.has(partner_id) == true
  claim succeeds and result.standing.id == standing.id and result.is_right(db, partner_id)

  product = access.product(db, standing.id)
  Partnership {
    standing,
    role: access.partner(db, standing.id, partner_id).role,
    marked: lookups.reviews_of(db, standing.id)
      .count(row => reaches.mark_through(row.1, product, partner_id)),
  }
}

// ## What a summary should be, from the saved rows alone

spec fn Summary.is_right(self, db: State) -> Bool {
  @products == products_of(db, @id).size
    and @partner_products == partnered_by(db, @id).size
    and @reviews == reviews_of(db, @id, :all).size
    and @marked == reviews_of(db, @id, :marked).size
    and @marked_average?.units == average(reviews_of(db, @id, :marked))
    and @independent_average?.units == average(reviews_of(db, @id, :independent))
}

spec fn products_of(db: State, maker_id: Str) -> [(Text, Product)] {
  db.products.entries().filter(row => row.1.maker_id == maker_id)
}

spec fn partnered_by(db: State, partner_id: Str) -> [(Text, Product)] {
  db.products.entries().filter(row => row.1.partners.has(partner_id))
}

spec fn Partnership.is_right(self, db: State, partner_id: Str) -> Bool {
  db.products.row(@standing.id) is some(product)
    and @standing.is_right(db, none)
    and product.partners.get(partner_id)?.role == @role
    and @marked == counted(db, @standing.id, :all)
      .count(review => should_be_marked_through(db, review, product, partner_id))
}

spec fn reviews_of(db: State, maker_id: Str, counting: Counting) -> [Review] {
  products_of(db, maker_id).flat_map(row => counted(db, row.0, counting))
}

// The ranking has each product once, so a company's part of it has each of theirs once.
proof fn own_standings(db: State, ranked: [Standing], is_own: fn(Product) -> Bool) {
  require rankings.is_ranking(ranked, db, none)

  spec shown_ids = ranked
    .filter(it => db.products.row(it.id) is some(product) and is_own(product))
    .map(it => it.id)
  spec own_ids = db.products.entries().filter(row => is_own(row.1)).map(row => row.0)
  claim is_permutation(shown_ids, own_ids)

  (ranked_ids, listed_ids) = (ranked.map(it => it.id), db.products.entries().map(row => row.0))
  filter_all(db.products.entries(), _ => true)
  permutation_filter(
    ranked_ids,
    listed_ids,
    id => db.products.row(id) is some(product) and is_own(product),
  )
  prove identical(
    shown_ids,
    ranked_ids.filter(id => db.products.row(id) is some(product) and is_own(product)),
  )
  prove identical(
    own_ids,
    listed_ids.filter(id => db.products.row(id) is some(product) and is_own(product)),
  )
}
