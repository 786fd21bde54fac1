// Reviews and ties, as anyone may see them.
import time { Date }
import ../share/period { Period }
import ../share/vocabulary { TieKind }
import ./access
import ./makers { Named }
import ./marks
import ./reviews { ReviewContent }
import ./state { Review, State, Tie }

pub data ShownTie {
  key id: Text,
  member: Named,
  maker: Named,
  kind: TieKind,
  period: Period,
  note: Text,
  declared_on: Date,
}

pub data ShownReview {
  content: ReviewContent,
  author: Named,
  product: Named,
  maker: Named,
  written_on: Date,
  edited_on: List<Date>,
  is_marked: Bool,
  marked_by: List<ShownTie>,
}

pub fn member(db: State, id: Str) -> Named { Named { id, name: access.name_of(db, id) } }

pub fn tie(db: State, id: Str, saved: Tie) -> ShownTie {
  ShownTie {
    id,
    member: member(db, saved.member_id),
    maker: makers.named(db, saved.maker_id),
    kind: saved.kind,
    period: saved.period,
    note: saved.note,
    declared_on: saved.declared_on,
  }
}

// The most recent tie comes first.
pub fn tie_list(db: State, rows: [(Text, Tie)]) -> List<ShownTie> {
  rows.map(((id, saved)) => tie(db, id, saved)).sorted_by(it => it.period.first).reversed()
}

// The newest review comes first.
pub fn review_list(db: State, rows: [(Text, Review)]) -> List<ShownReview> {
  rows.map(((id, saved)) => review(db, id, saved)).reversed()
}

fn review(db: State, id: Str, saved: Review) -> ShownReview {
  product = access.product(db, saved.product_id)
  authors_ties = db.ties.all_with_key(it => it.member, saved.author_id).to_list()
  ShownReview {
    content: reviews.content_of(id, saved),
    author: member(db, saved.author_id),
    product: Named { id: saved.product_id, name: product.name },
    maker: makers.named(db, product.maker_id),
    written_on: saved.written_on,
    edited_on: saved.edited_on,
    is_marked: marks.is_marked(db, saved, product.maker_id),
    marked_by: tie_list(
      db,
      authors_ties.filter(row => marks.marks(row.1, saved, product.maker_id)),
    ),
  }
}
