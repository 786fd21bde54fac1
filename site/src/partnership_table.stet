// The products that a company is a partner in, with both of their ratings.
import fields
import extra/data_table
import ../../src/makers { Partnership }
import ../../src/rankings { Standing }
import ../../src/ratings { Rating }
import ./standing_cell { StandingCell }

data Row {
  name: Text,
  maker: Text,
  role: Text,
  marked: Int,
  rating: Rating?,
  independent: Rating?,
  standing: Standing,
}

Row is fields.Fields

fn row_of(partnership: Partnership) -> Row {
  Partnership { standing, role, marked } = partnership
  Row {
    name: standing.name,
    maker: standing.maker.name,
    role: role.label,
    marked,
    rating: standing.all.rating,
    independent: standing.independent.rating,
    standing,
  }
}

pub view PartnershipTable(partnerships: List<Partnership>) {
  live columns = [
    data_table.column("name", "Product"),
    data_table.column("maker", "Maker"),
    data_table.column("role", "Role"),
    data_table.column("marked", "Marked by its ties"),
    data_table.column("rating", "Everyone"),
    data_table.column("independent", "Independent"),
  ]
  live table = data_table.table(
    partnerships.map(row_of),
    row => row.standing.id,
    @columns,
    default_sort: "-rating",
  )

  <data_table.Table table={@table} label="Partner in">
    view cell(row, field) {
      match field {
        "role" => "{row.role}"
        else => <StandingCell standing={row.standing} marked={row.marked} field={field}/>
      }
    }
  </data_table.Table>
  if @table.page_count > 1 { <data_table.Footer table={@table}/> }
}
