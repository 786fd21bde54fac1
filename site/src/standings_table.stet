// Products with both of their ratings, to sort and search.
import fields
import extra/data_table
import ../../src/rankings { Standing }
import ../../src/ratings { Rating }
import ./figures { marked_count, rating_change }
import ./standing_cell { StandingCell }
import ./wording { change_text }

// A column sorts by the field that has its name.
data Row {
  name: Text,
  maker: Text,
  rating: Rating?,
  independent: Rating?,
  change: Rating?,
  places_lost: Int?,
  marked: Int,
  standing: Standing,
}

Row is fields.Fields

fn row_of(standing: Standing) -> Row {
  Row {
    name: standing.name,
    maker: standing.maker.name,
    rating: standing.all.rating,
    independent: standing.independent.rating,
    change: rating_change(standing),
    places_lost: standing.places_lost,
    marked: marked_count(standing),
    standing,
  }
}

pub view StandingsTable(standings: List<Standing>, of_one_maker: Bool = false) {
  live columns = [
    data_table.column("name", "Product"),
    data_table.column("maker", "Maker"),
    data_table.column("marked", "Marked reviews", searchable: false),
    data_table.column("rating", "Everyone", searchable: false),
    data_table.column("independent", "Independent", searchable: false),
    data_table.column("change", "Change", searchable: false),
    data_table.column("places_lost", "Places", searchable: false),
  ].filter(column => not (of_one_maker and column.field == "maker"))
  live table = data_table.table(
    standings.map(row_of),
    row => row.standing.id,
    @columns,
    default_sort: "-rating",
  )

  if not of_one_maker {
    <data_table.Search table={@table} label="Search products or makers"/>
  }
  <data_table.Table table={@table} label="Products" empty="No products have been listed yet.">
    view cell(row, field) {
      match field {
        "change" => if row.change is some(change) { {change_text(change)} } else { "–" }
        "places_lost" => <Movement standing={row.standing}/>
        else => <StandingCell standing={row.standing} marked={row.marked} field={field}/>
      }
    }
  </data_table.Table>
  if @table.page_count > 1 { <data_table.Footer table={@table}/> }
}

view Movement(standing: Standing) {
  match standing.places_lost {
    some(lost) if lost > 0 => <span class="badge down">"↓ {lost}"</span>
    some(lost) if lost < 0 => <span class="badge up">"↑ {-lost}"</span>
    some(_) => <span class="muted">"Same"</span>
    none if standing.all.count > 0 => <span class="badge down">"Drops out"</span>
    none => "–"
  }
}
