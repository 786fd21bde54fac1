// Finds another row that a reader would take for this one. Each `id` is this one's, which may not
// be saved yet.
part of state

pub fn other_member_named(db: State, id: Str, name: Str) -> SavedUserName? {
  claim (result is not none) == any other_id: Text {
    other_id != id and db.names.row(other_id) is some(other) and appearance.is_same(other, name)
  }

  rows = db.names.all_with_key(it => it.name, appearance.key(name)).to_list()
  rows.first_where(row => row.0 != id and appearance.is_same(row.1, name))?.1
}

pub fn other_maker_named(db: State, id: Str, name: Str) -> Maker? {
  claim (result is not none) == any other_id: Text {
    other_id != id
      and db.makers.row(other_id) is some(other)
      and appearance.is_same(other.name, name)
  }

  rows = db.makers.all_with_key(it => it.name, appearance.key(name)).to_list()
  rows.first_where(row => row.0 != id and appearance.is_same(row.1.name, name))?.1
}

pub fn other_product_named(db: State, id: Str, maker_id: Str, name: Str) -> Product? {
  claim (result is not none) == any other_id: Text {
    other_id != id
      and db.products.row(other_id) is some(other)
      and other.maker_id == maker_id
      and appearance.is_same(other.name, name)
  }

  key = (Text(maker_id), appearance.key(name))
  rows = db.products.all_with_key(it => it.maker_and_name, key).to_list()
  prove every (other_id, _) in rows { db.products.row(other_id)?.maker_id == maker_id }
  rows.first_where(row => row.0 != id and appearance.is_same(row.1.name, name))?.1
}

pub fn has_twin(db: State, id: Str, tie: Tie) -> Bool {
  claim result == any other_id: Text {
    other_id != id and db.ties.row(other_id) is some(other) and other.is_same_as(tie)
  }

  rows = db.ties.all_with_key(it => it.member, tie.member_id).to_list()
  rows.any(row => row.0 != id and row.1.is_same_as(tie))
}
