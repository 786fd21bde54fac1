// Products with both of their ratings, to sort and search.
import fields
import extra/data_table
import ../../src/rankings { Score, Standing }
import ../../src/ratings { Rating }
import ./part_picture { PartPicture }
import ./wording { change_text, rating_text }

// A column sorts by the field that has its name.
data Row {
  name: Text,
  maker: Text,
  rating: Rating?,
  independent: Rating?,
  change: Rating?,
  places_lost: Int?,
  marked: Int,
  standing: Standing,
}

Row is fields.Fields

fn row_of(standing: Standing) -> Row {
  Row {
    name: standing.name,
    maker: standing.maker.name,
    rating: standing.all.rating,
    independent: standing.independent.rating,
    change: rating_change(standing),
    places_lost: standing.places_lost,
    marked: standing.all.count - standing.independent.count,
    standing,
  }
}

fn rating_change(standing: Standing) -> Rating? {
  (try standing.independent.rating) - (try standing.all.rating)
}

pub view StandingsTable(standings: List<Standing>, of_one_maker: Bool = false) {
  live columns = [
    data_table.column("name", "Product"),
    data_table.column("maker", "Maker"),
    data_table.column("marked", "Marked reviews", searchable: false),
    data_table.column("rating", "Everyone", searchable: false),
    data_table.column("independent", "Independent", searchable: false),
    data_table.column("change", "Change", searchable: false),
    data_table.column("places_lost", "Places", searchable: false),
  ].filter(column => not (of_one_maker and column.field == "maker"))
  live table = data_table.table(
    standings.map(row_of),
    row => row.standing.id,
    @columns,
    default_sort: "-rating",
  )

  if not of_one_maker {
    <data_table.Search table={@table} label="Search products or makers"/>
  }
  <data_table.Table table={@table} label="Products" empty="No products have been listed yet.">
    view cell(row, field) {
      match field {
        "name" => <a class="row-link pictured" href="/products/{row.standing.id}">
          <PartPicture category={row.standing.category} color={row.standing.color} size={26}/>
          <span class="name">{row.name}</span>
        </a>
        "maker" => <span class="name">{row.maker}</span>
        "marked" => if row.rating is none {
          <span class="muted">"No reviews"</span>
        } else {
          "{row.marked} of {row.standing.all.count}"
        }
        "rating" => <ScoreCell score={row.standing.all}/>
        "independent" => <span class="independent">
          <ScoreCell score={row.standing.independent}/>
        </span>
        "change" => if row.change is some(change) { {change_text(change)} } else { "–" }
        "places_lost" => <Movement standing={row.standing}/>
        else => "{@table.cell_text(row, field)}"
      }
    }
  </data_table.Table>
  if @table.page_count > 1 { <data_table.Footer table={@table}/> }
}

pub view ScoreCell(score: Score) {
  <strong>{rating_text(score.rating)}</strong>
  " "
  <small class="place">
    if score.place is some(place) { "#{place}" }
  </small>
}

view Movement(standing: Standing) {
  match standing.places_lost {
    some(lost) if lost > 0 => <span class="badge down">"↓ {lost}"</span>
    some(lost) if lost < 0 => <span class="badge up">"↑ {-lost}"</span>
    some(_) => <span class="muted">"Same"</span>
    none if standing.all.count > 0 => <span class="badge down">"Drops out"</span>
    none => "–"
  }
}
