// Ties, to sort and search.
import fields
import locale
import time { Date }
import extra/data_table
import ../../src/account
import ../../src/shown { ShownTie }
import ./end_form { EndButton }
import ./moderator_buttons { RemoveTieButton }
import ./request_list { AskButton }
import ./wording { period_text, reach_text }

data Row {
  member: Text,
  maker: Text,
  kind: Text,
  note: Text,
  began: Date,
  dates: Text,
  ending: Text?,
  declared: Date,
  tie: ShownTie,
}

Row is fields.Fields

fn row_of(tie: ShownTie) -> Row {
  Row {
    member: tie.member.name,
    maker: tie.maker.name,
    kind: tie.kind.label,
    note: tie.note,
    began: tie.period.first,
    dates: period_text(tie.period),
    ending: tie.last_day_given_on.map(day => "Last day given on {locale.date(day)}"),
    declared: tie.declared_on,
    tie,
  }
}

// Whose ties a table has. It leaves out a column that would be the same in every row.
pub table Scope | has_member: Bool | has_maker: Bool | has_search: Bool {
  whole_club    | true             | true            | true
  one_member    | false            | true            | false
  one_maker     | true             | false           | false
}

pub view TieTable(ties: List<ShownTie>, scope: Scope) {
  live me = Server.account.me()
  live is_moderator = (@me else none)?.is_moderator == true
  live my_id = (@me else none)?.id
  live has_buttons = @is_moderator or ties.any(tie => tie.member.id == @my_id)
  live columns = [
    data_table.column("member", "Member"),
    data_table.column("maker", "Maker"),
    data_table.column("kind", "Tie", cell_class: "wrap", also_shows: ["note"]),
    data_table.column("began", "When", also_shows: ["dates", "ending"]),
    data_table.column("reach", "Marks reviews from", has_data: false),
    data_table.column("declared", "Declared"),
    data_table.actions_column("Actions", width: 100),
  ].filter(column => match column.field {
    "member" => scope.has_member
    "maker" => scope.has_maker
    else => @has_buttons or not column.is_actions
  })

  live table =
    data_table.table(ties.map(row_of), row => row.tie.id, @columns, default_sort: "-began")

  if scope.has_search { <data_table.Search table={@table} label="Search ties"/> }
  <data_table.Table table={@table} label="Ties" empty="There are no ties on record.">
    view cell(row, field) {
      match field {
        "member" => <a class="name" href="/members/{row.tie.member.id}">{row.member}</a>
        "maker" => <a class="name" href="/makers/{row.tie.maker.id}">{row.maker}</a>
        "kind" => <div>
          {row.kind}
          if not row.note.is_blank() { <small>"“{row.note}”"</small> }
        </div>
        "began" => <div>
          {row.dates}
          if row.ending is some(ending) { <small>{ending}</small> }
        </div>
        "reach" => <span class="muted">{reach_text(row.tie.period)}</span>
        "actions" => <div class="buttons">
          is_mine = row.tie.member.id == @my_id
          if is_mine { <EndButton tie={row.tie}/> }
          if @is_moderator {
            <RemoveTieButton tie={row.tie}/>
          } else if is_mine {
            <AskButton tie={row.tie}/>
          }
        </div>
        else => <span class="muted">{locale.date(row.declared)}</span>
      }
    }
  </data_table.Table>
  if @table.page_count > 1 { <data_table.Footer table={@table}/> }
}
