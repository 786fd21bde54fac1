// Finds rows by their indexes. Each lookup is proved to give just the rows that a search of the
// whole table would, in the order of their ids.
import ./state { Product, Review, State, Tie }

pub fn reviews_of(db: State, product_id: Str) -> List<(Text, Review)> {
  claim identical(result, db.reviews.entries().filter(row => row.1.product_id == product_id))

  found = db.reviews.all_with_key(it => it.product, product_id).to_list()
  proof have_the_same_rows(found, db.reviews.entries(), row => row.1.product_id == product_id)
  found
}

pub fn reviews_by(db: State, member_id: Str) -> List<(Text, Review)> {
  claim identical(result, db.reviews.entries().filter(row => row.1.author_id == member_id))

  found = db.reviews.all_with_key(it => it.author, member_id).to_list()
  proof have_the_same_rows(found, db.reviews.entries(), row => row.1.author_id == member_id)
  found
}

pub fn ties_of(db: State, member_id: Str) -> List<(Text, Tie)> {
  claim identical(result, db.ties.entries().filter(row => row.1.member_id == member_id))

  found = db.ties.all_with_key(it => it.member, member_id).to_list()
  proof have_the_same_rows(found, db.ties.entries(), row => row.1.member_id == member_id)
  found
}

pub fn products_by(db: State, maker_id: Str) -> List<(Text, Product)> {
  claim identical(result, db.products.entries().filter(row => row.1.maker_id == maker_id))

  found = db.products.all_with_key(it => it.maker, maker_id).to_list()
  proof have_the_same_rows(found, db.products.entries(), row => row.1.maker_id == maker_id)
  found
}

// The ids of the products that the company is a partner in.
pub fn partnered_by(db: State, partner_id: Str) -> List<Text> {
  spec wanted =
    db.products.entries().filter(row => row.1.partners.has(partner_id)).map(row => row.0)
  claim identical(result, wanted)

  found = db.products.all_with_key(it => it.partner, partner_id).keys()
  proof same_members_sorted(found, wanted, (a, b) => a < b)
  found
}

// Two lists in the order of their ids are the same if they have the same rows.
pub proof fn have_the_same_rows<V: Exact>(
  found: [(Text, V)],
  table: [(Text, V)],
  is_wanted: fn((Text, V)) -> Bool,
) {
  require found.strictly_sorted((a, b) => a.0 < b.0), table.strictly_sorted((a, b) => a.0 < b.0)
  require every row in found {
    is_wanted(row) and any other in table { identical(other, row) }
  }

  require every row in table {
    if is_wanted(row) {
      any other in found { identical(other, row) }
    }
  }

  claim identical(found, table.filter(is_wanted))

  same_members_sorted(found, table.filter(is_wanted), (a, b) => a.0 < b.0)
}
