// The makers, as anyone may see them.
import unicode
import ./state { State }

pub data Named { key id: Text, name: Text }

// In alphabetical order.
export query list(db: State) -> List<Named> by anyone {
  makers = db.makers.all().map(row => Named { id: row.key(), name: row.value().name })
  makers.sorted_by(maker => unicode.name_key(maker.name))
}
