// The makers, as anyone may see them.
import ./access
import ./state { name_key, State }

pub data Named { key id: Text, name: Text }

pub fn named(db: State, id: Str) -> Named { Named { id, name: access.maker(db, id).name } }

// In alphabetical order.
export query list(db: State) -> List<Named> by anyone {
  makers = db.makers.all().map(row => Named { id: row.key(), name: row.value().name })
  makers.sorted_by(maker => name_key(maker.name))
}
