// How moderators list the products and who makes them.
import calls { Edit, Seen }
import server/backend { Staff, Tx }
import ../share/appearance
import ../share/vocabulary { Category, Color }
import ./access
import ./moderation
import ./names
import ./shown { Named }
import ./state {
  ChangedMaker, Maker, Name, Note, Product, RenamedMaker, RenamedProduct, SavedName, State,
}

// ## Makers

export mutation add_maker(_: Staff, edit db: State, edit tx: Tx, name: Name) -> Text {
  id = tx.new_id()
  names.check_in_catalog(db, :maker, id, name)
  db.makers.insert(id, Maker { name })
  id
}

export mutation rename_maker(
  _: Staff,
  edit db: State,
  edit tx: Tx,
  id: Text,
  name: Edit<SavedName>,
) -> SavedName {
  old_name = access.maker(db, id).name
  new_name = name.over(old_name)
  names.check_in_catalog(db, :maker, id, new_name)
  db.makers.put(id, Maker { name: new_name })
  if new_name != old_name {
    moderation.record(edit db, edit tx, id, :renamed_maker(RenamedMaker {
      from: old_name,
      to: new_name,
    }))
  }

  new_name
}

export mutation remove_maker(_: Staff, edit db: State, seen: Seen<Named>) {
  id = seen.value.id
  maker = access.maker(db, id)
  seen.check_unchanged(Named { id, name: maker.name })
  if db.products.count_by(it => it.maker, id) > 0 {
    fail calls.invalid("{maker.name} has products, so it can't be removed.")
  }

  if db.products.count_by(it => it.partner, id) > 0 {
    fail calls.invalid("{maker.name} is a partner in a product, so it can't be removed.")
  }

  if db.ties.count_by(it => it.maker, id) > 0 {
    fail calls.invalid("Members have ties to {maker.name}, so it can't be removed.")
  }

  db.makers.remove(id)
}

// ## Products

pub data Details {
  name: SavedName,
  maker_id: Text,
  category: Category = :switch,
  color: Color = :red,
  summary: Note = "",
}

pub data Listing { key id: Text, details: Details }

fn details_of(product: Product) -> Details {
  Product { name, maker_id, category, color, summary, partners: _ } = product
  Details { name, maker_id, category, color, summary }
}

// In the order of their names.
export query products(_: Staff, db: State) -> List<Listing> {
  listings =
    db.products.all().map(row => Listing { id: row.key(), details: details_of(row.value()) })
  listings.sorted_by(listing => appearance.sort_key(listing.details.name))
}

export mutation add_product(_: Staff, edit db: State, edit tx: Tx, details: Details) -> Text {
  id = tx.new_id()
  db.products.insert(id, checked_product(db, id, details))
  id
}

export mutation edit_product(
  _: Staff,
  edit db: State,
  edit tx: Tx,
  id: Text,
  change: Edit<Details>,
) -> Details {
  previous = access.product(db, id)
  details = change.over(details_of(previous))
  db.products.put(id, checked_product(db, id, details))

  if details.name != previous.name {
    moderation.record(edit db, edit tx, id, :renamed_product(RenamedProduct {
      maker: access.maker(db, previous.maker_id).name,
      from: previous.name,
      to: details.name,
    }))
  }

  // Its reviews are now marked by the ties to another maker.
  if details.maker_id != previous.maker_id {
    (from, to) = (access.maker(db, previous.maker_id).name, access.maker(db, details.maker_id).name)
    moderation.record(edit db, edit tx, id, :changed_maker(ChangedMaker {
      product: details.name,
      from,
      to,
    }))
  }

  details
}

fn checked_product(db: State, id: Str, details: Details) -> Product {
  Details { name, maker_id, category, color, summary } = details
  names.check_in_catalog(db, :product(maker_id), id, name)
  maker = access.maker(db, maker_id)
  partners = db.products.get(id)?.partners else Map()
  if partners.has(maker_id) {
    fail calls.invalid("{maker.name} is a partner in this product, so it can't be its maker too.")
  }

  Product { name, maker_id, category, color, summary, partners }
}

export mutation remove_product(_: Staff, edit db: State, seen: Seen<Listing>) {
  id = seen.value.id
  product = access.product(db, id)
  seen.check_unchanged(Listing { id, details: details_of(product) })
  if db.reviews.count_by(it => it.product, id) > 0 {
    fail calls.invalid("{product.name} has reviews, so it can't be removed.")
  }

  db.products.remove(id)
  _ = db.kept_days.remove_range(:under(id))
}
