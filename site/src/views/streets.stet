// The directory's streets. The map follows the search.
import fields
import extra/data_table { Query, column }
import ./directory_book { Book }
import ./route_badge { RouteBadge }
import ../drawing/pins { Highlights }
import ../rules/addresses { Door, Stretch }
import ../rules/lookups { look_up }
import ../town/town
import ../words/phrases { number_list }

// The route is here as its title, so that it sorts by name and not in the order of the trays.
data Row { stretch: Stretch, numbers: Text, route: Text }
Row is fields.Fields

fn Row.id(self) -> Text { "{@stretch.first} {@stretch.street}" }

const all_rows = town.directory.stretches.map(stretch => Row {
  stretch,
  numbers: number_list(stretch.doors().map(door => Int(door.number))),
  route: stretch.route.title,
})

fn rows_with(doors: [Door]) -> List<Row> {
  all_rows.filter(row => doors.any(door => row.stretch.has(door)))
}

const columns = [
  column("stretch.street", "Street"),
  column("numbers", "Numbers", sortable: false),
  column("stretch.zone", "Zone"),
  column("route", "Route"),
]

// The rows that a query finds, in its order, and the doors to light. An address or a street is
// looked up. Any other search is left to data_table, which goes by the rows' words.
helper street_search(query: Query) {
  live looked_up = look_up(town.directory, query.search)

  live matches = data_table.table(
    if @looked_up is some(doors) { rows_with(doors) } else { all_rows },
    row => row.id(),
    columns,
    if @looked_up is none { query } else { query.with_search("") },
    is_paged: false,
  )

  pub live rows = @matches.matching_rows()
  pub live doors = @looked_up else @rows.flat_map(row => row.stretch.doors())
}

pub view Streets() {
  var query = Query {}
  live found = street_search(@query)

  // There's no server, but given a server's total, the table draws these rows as they are. If it
  // searched them again, "7 Mill Ln" would find nothing, since no row shows those words.
  live table = data_table.table(
    @found.rows,
    row => row.id(),
    columns,
    @query,
    is_paged: false,
    server_total: @found.rows.size,
    server_sorts: columns.size,
    on.query: @query = value,
  )

  <Book title="Streets" highlights={Highlights { doors: @found.doors, orders: [] }}>
    view search() {
      <data_table.Search table={@table} label="Search the streets"/>
    }
    <data_table.Table
      table={@table}
      label="Streets"
      class="street-table"
      cards={false}
      style.max-height="32rem"
    >
      view cell(row, field) {
        match field {
          "route" => <RouteBadge route={row.stretch.route}/>
          else => "{@table.cell_text(row, field)}"
        }
      }
    </data_table.Table>
  </Book>
}
