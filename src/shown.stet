// Reviews and ties, and those that they name, as anyone may see them.
import time { Date }
import ../share/appearance
import ../share/period { Period }
import ../share/vocabulary { PartnerRole, TieKind }
import ./access
import ./lookups
import ./marks { is_tied, should_mark }
import ./ratings
import ./reviews { ReviewContent }
import ./state { Product, Review, State, Tie }

// A member, a maker or a product, with what it takes to link to it.
pub data Named { key id: Text, name: Text }

pub fn member(db: State, id: Str) -> Named { Named { id, name: access.name_of(db, id) } }
pub fn maker(db: State, id: Str) -> Named { Named { id, name: access.maker(db, id).name } }

pub data ShownTie {
  key id: Text,
  member: Named,
  maker: Named,
  kind: TieKind,
  period: Period,
  note: Text,
  declared_on: Date,
  last_day_given_on: Date?,
}

// `role` is none if the tie is to the product's maker.
pub data MarkingTie { tie: ShownTie, role: PartnerRole? }

pub data ShownReview {
  content: ReviewContent,
  author: Named,
  product: Named,
  maker: Named,
  written_on: Date,
  edited_on: List<Date>,
  is_marked: Bool,
  marked_by: List<MarkingTie>,
  more_ties: Int,  // how many others mark it too
}

pub fn tie(db: State, id: Str, saved: Tie) -> ShownTie {
  ShownTie {
    id,
    member: member(db, saved.member_id),
    maker: maker(db, saved.maker_id),
    kind: saved.kind,
    period: saved.period,
    note: if appearance.is_empty(saved.note) {
      ""
    } else {
      appearance.without_direction_codes(saved.note)
    },
    declared_on: saved.declared_on,
    last_day_given_on: saved.last_day_given_on,
  }
}

// The most recent tie comes first.
pub fn tie_list(db: State, rows: [(Text, Tie)]) -> List<ShownTie> {
  claim if every (_, saved) in rows { db.makers.row(saved.maker_id) is not none } { succeeds }
  claim if succeeds {
    is_permutation(result.map(it => it.id), rows.map(row => row.0))
  }

  claim if succeeds {
    every it in result {
      any (id, saved) in rows { id == it.id and saved.maker_id == it.maker.id }
    }
  }

  rows.map(((id, saved)) => tie(db, id, saved)).sorted_by(it => it.period.first).reversed()
}

// The newest review comes first.
pub fn reviews_of(db: State, product_id: Str) -> List<ShownReview> {
  claim if db.is_whole() { succeeds }
  claim if succeeds {
    are_shown(result, db, db.reviews.entries().filter(row => row.1.product_id == product_id))
  }

  lookups.reviews_of(db, product_id)
    .map(((id, saved)) => review(db, id, saved, lookups.ties_of(db, saved.author_id)))
    .reversed()
}

// The newest review comes first.
pub fn reviews_by(db: State, member_id: Str) -> List<ShownReview> {
  claim if db.is_whole() { succeeds }
  claim if succeeds {
    are_shown(result, db, db.reviews.entries().filter(row => row.1.author_id == member_id))
  }

  ties = lookups.ties_of(db, member_id)
  lookups.reviews_by(db, member_id).map(((id, saved)) => review(db, id, saved, ties)).reversed()
}

fn review(db: State, id: Str, saved: Review, authors_ties: [(Text, Tie)]) -> ShownReview {
  proved require identical(
    authors_ties,
    db.ties.entries().filter(row => row.1.member_id == saved.author_id),
  )
  claim if db.is_whole() and db.products.row(saved.product_id) is not none { succeeds }
  claim if succeeds { result.shows(db, id, saved) }

  product = access.product(db, saved.product_id)
  proof lookups.have_the_same_rows(
    authors_ties.filter(row => should_mark(row.1, saved, product)),
    db.ties.entries(),
    row => should_mark(row.1, saved, product),
  )
  marking = marks.marking(authors_ties, saved, product)
  ShownReview {
    content: reviews.content_of(id, saved),
    author: member(db, saved.author_id),
    product: Named { id: saved.product_id, name: product.name },
    maker: maker(db, product.maker_id),
    written_on: saved.written_on,
    edited_on: saved.edited_on,
    is_marked: marking.count > 0,
    marked_by: by_company(db, product, marking.named),
    more_ties: marking.count - marking.named.size,
  }
}

// The companies come in the order of the rows, and each one's most recent tie comes first.
fn by_company(db: State, product: Product, rows: [(Text, Tie)]) -> List<MarkingTie> {
  claim if every (_, saved) in rows { db.makers.row(saved.maker_id) is not none } { succeeds }
  claim if succeeds {
    is_permutation(result.map(it => it.tie.id), rows.map(row => row.0))
  }

  claim if succeeds {
    every it in result {
      it.role == product.partners.get(it.tie.maker.id)?.role
        and any (id, saved) in rows { id == it.tie.id and saved.maker_id == it.tie.maker.id }
    }
  }

  grouped = tie_list(db, rows)
    .sorted_by(it => rows.find_where(row => row.1.maker_id == it.maker.id) else never)
  prove is_permutation(grouped.map(it => it.id), rows.map(row => row.0))
  named = grouped.map(it => MarkingTie { tie: it, role: product.partners.get(it.maker.id)?.role })
  prove identical(named.map(it => it.tie.id), grouped.map(it => it.id))
  named
}

// ## What should be shown of a review

pub spec fn are_shown(list: [ShownReview], db: State, rows: [(Text, Review)]) -> Bool {
  list.size == rows.size
    and every i, (id, saved) in rows { list[rows.size - 1 - i].shows(db, id, saved) }
}

// It's shown as marked just when the independent rating leaves it out. The first five ties that do
// that are named, each with its company's role, and the rest are counted.
spec fn ShownReview.shows(self, db: State, id: Str, saved: Review) -> Bool {
  product = db.products.row(saved.product_id) else return false
  ties = db.ties.entries().filter(row => should_mark(row.1, saved, product))
  @content.id == id
    and @content.opinion.stars == saved.stars
    and @author.id == saved.author_id
    and @product.id == saved.product_id
    and product.maker_id == @maker.id
    and @is_marked == is_tied(db, saved)
    and @is_marked == not @marked_by.is_empty()
    and is_permutation(@marked_by.map(it => it.tie.id), ties[..min(ties.size, 5)].map(row => row.0))
    and @marked_by.size + @more_ties == ties.size
    and every it in @marked_by {
      db.ties.row(it.tie.id)?.maker_id == it.tie.maker.id
        and it.role == product.partners.get(it.tie.maker.id)?.role
    }
}

pub spec fn unmarked_stars(list: [ShownReview]) -> [Int] {
  list.filter(it => not it.is_marked).map(it => Int(it.content.opinion.stars))
}

pub proof fn unmarked_are_independent(list: [ShownReview], db: State, rows: [(Text, Review)]) {
  require are_shown(list, db, rows)

  spec independent = rows.map(row => row.1).filter(saved => not is_tied(db, saved))
  claim unmarked_stars(list).size == independent.size
  claim unmarked_stars(list).sum() == ratings.stars_of(independent)

  // The first that's shown is the last row.
  if rows.size > 0 {
    (rest, earlier) = (list[1..], rows[..rows.size - 1])
    prove list[0].shows(db, rows[rows.size - 1].0, rows[rows.size - 1].1)
    prove every i, (id, saved) in earlier { rest[earlier.size - 1 - i].shows(db, id, saved) }
    unmarked_are_independent(rest, db, earlier)
  }
}
