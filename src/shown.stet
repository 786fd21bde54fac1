// Reviews and ties, as anyone may see them.
import time { Date }
import ../share/period { Period }
import ../share/vocabulary { TieKind }
import ./access
import ./direction
import ./makers { Named }
import ./marks { is_tied, should_mark }
import ./ratings
import ./reviews { ReviewContent }
import ./state { Review, State, Tie }

pub data ShownTie {
  key id: Text,
  member: Named,
  maker: Named,
  kind: TieKind,
  period: Period,
  note: Text,
  declared_on: Date,
}

pub data ShownReview {
  content: ReviewContent,
  author: Named,
  product: Named,
  maker: Named,
  written_on: Date,
  edited_on: List<Date>,
  is_marked: Bool,
  marked_by: List<ShownTie>,
}

pub fn member(db: State, id: Str) -> Named { Named { id, name: access.name_of(db, id) } }

pub fn tie(db: State, id: Str, saved: Tie) -> ShownTie {
  ShownTie {
    id,
    member: member(db, saved.member_id),
    maker: makers.named(db, saved.maker_id),
    kind: saved.kind,
    period: saved.period,
    note: direction.without_codes(saved.note),
    declared_on: saved.declared_on,
  }
}

// The most recent tie comes first.
pub fn tie_list(db: State, rows: [(Text, Tie)]) -> List<ShownTie> {
  claim if every (_, saved) in rows { db.makers.row(saved.maker_id) is not none } { succeeds }
  claim if succeeds {
    is_permutation(result.map(it => it.id), rows.map(row => row.0))
  }

  rows.map(((id, saved)) => tie(db, id, saved)).sorted_by(it => it.period.first).reversed()
}

// The newest review comes first.
pub fn review_list(db: State, rows: [(Text, Review)]) -> List<ShownReview> {
  claim if db.is_whole()
      and every (_, saved) in rows { db.products.row(saved.product_id) is not none } {
    succeeds
  }

  claim if succeeds { are_shown(result, db, rows) }

  rows.map(((id, saved)) => review(db, id, saved)).reversed()
}

fn review(db: State, id: Str, saved: Review) -> ShownReview {
  claim if db.is_whole() and db.products.row(saved.product_id) is not none { succeeds }
  claim if succeeds { result.shows(db, id, saved) }

  product = access.product(db, saved.product_id)
  ShownReview {
    content: reviews.content_of(id, saved),
    author: member(db, saved.author_id),
    product: Named { id: saved.product_id, name: product.name },
    maker: makers.named(db, product.maker_id),
    written_on: saved.written_on,
    edited_on: saved.edited_on,
    is_marked: marks.is_marked(db, saved, product.maker_id),
    marked_by: tie_list(db, marks.marking_ties(db, saved, product.maker_id)),
  }
}

// ## What should be shown of a review

pub spec fn are_shown(list: [ShownReview], db: State, rows: [(Text, Review)]) -> Bool {
  list.size == rows.size
    and every i, (id, saved) in rows { list[rows.size - 1 - i].shows(db, id, saved) }
}

// It's shown as marked just when the independent rating leaves it out, with the ties that do that.
spec fn ShownReview.shows(self, db: State, id: Str, saved: Review) -> Bool {
  @content.id == id
    and @content.opinion.stars == saved.stars
    and @author.id == saved.author_id
    and db.products.row(saved.product_id)?.maker_id == @maker.id
    and @is_marked == is_tied(db, saved)
    and @is_marked == not @marked_by.is_empty()
    and is_permutation(
      @marked_by.map(it => it.id),
      db.ties.entries().filter(row => should_mark(row.1, saved, @maker.id)).map(row => row.0),
    )
}

pub spec fn unmarked_stars(list: [ShownReview]) -> [Int] {
  list.filter(it => not it.is_marked).map(it => Int(it.content.opinion.stars))
}

pub proof fn unmarked_are_independent(list: [ShownReview], db: State, rows: [(Text, Review)]) {
  require are_shown(list, db, rows)

  spec independent = rows.map(row => row.1).filter(saved => not is_tied(db, saved))
  claim unmarked_stars(list).size == independent.size
  claim unmarked_stars(list).sum() == ratings.stars_of(independent)

  // The first that's shown is the last row.
  if rows.size > 0 {
    (rest, earlier) = (list[1..], rows[..rows.size - 1])
    prove list[0].shows(db, rows[rows.size - 1].0, rows[rows.size - 1].1)
    prove every i, (id, saved) in earlier { rest[earlier.size - 1 - i].shows(db, id, saved) }
    unmarked_are_independent(rest, db, earlier)
  }
}
