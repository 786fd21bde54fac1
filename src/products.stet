// A product and its reviews, as anyone may see them.
import ./access
import ./lookups
import ./rankings { Standing }
import ./ratings
import ./shown { are_shown, ShownReview }
import ./state { State }

// The places are among all the products.
pub data ProductPage { standing: Standing, summary: Text, reviews: List<ShownReview> }

export query page(db: State, id: Text) -> ProductPage by anyone {
  claim if db.is_whole() { succeeds == (db.products.row(id) is not none) }
  claim if succeeds {
    result.standing.id == id and result.standing.is_right(db, none)
  }

  product = access.product(db, id)
  ProductPage {
    standing: rankings.standings(db, none).first_where(it => it.id == id)
      else panic("every product has a standing"),
    summary: product.summary,
    reviews: shown.review_list(db, lookups.reviews_of(db, id)),
  }
}
