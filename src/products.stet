// A product and its reviews, as anyone may see them.
import ./access
import ./partners { ShownPartner }
import ./rankings { Standing }
import ./ratings { hundredths }
import ./shown { are_shown, ShownReview }
import ./state { State }

// The places are among all the products.
pub data ProductPage {
  standing: Standing,
  summary: Text,
  partners: List<ShownPartner>,
  reviews: List<ShownReview>,
}

export query page(db: State, id: Text) -> ProductPage by anyone {
  claim if db.is_whole() { succeeds == (db.products.row(id) is not none) }
  claim if succeeds {
    result.standing.id == id and result.standing.is_right(db, none)
  }

  claim if succeeds {
    are_shown(result.reviews, db, db.reviews.entries().filter(row => row.1.product_id == id))
  }

  claim if succeeds {
    db.products.row(id) is some(saved) and partners.are_shown(result.partners, saved)
  }

  // A visitor who adds up the reviews that are shown with no mark gets the independent rating.
  claim if succeeds {
    stars = shown.unmarked_stars(result.reviews)
    result.standing.independent.count == stars.size
      and result.standing.independent.rating?.units == hundredths(stars.sum(), stars.size)
  }

  product = access.product(db, id)
  standing = rankings.standings(db, none).first_where(it => it.id == id)
    else panic("every product has a standing")
  reviews = shown.reviews_of(db, id)
  spec rows = db.reviews.entries().filter(row => row.1.product_id == id)
  proof shown.unmarked_are_independent(reviews, db, rows)
  ProductPage {
    standing,
    summary: product.summary,
    partners: partners.of_product(db, id, product),
    reviews,
  }
}
