// The directory's forwarding orders. The map follows the search.
import fields
import extra/data_table { Column, column }
import ./directory_book { Book }
import ./stayers { Stayers }
import ../drawing/pins { Highlights }
import ../rules/addresses { Order }
import ../town/town
import ../words/phrases { day_and_month }

// An order, and the words that each of its cells shows.
data Row { order: Order, person: Text, from: Text, to: Text, first_day: Text, last_day: Text }
Row is fields.Fields

const all_rows = town.directory.orders.map(order => Row {
  order,
  person: order.person.name(),
  from: order.from.address(),
  to: order.to.address(),
  first_day: day_and_month(order.first_day),
  last_day: day_and_month(order.last_day),
})

// It sorts by the order's own date, but shows and is searched by the row's words for that date.
fn date_column(field: Str, label: Str) -> Column {
  column("order.{field}", label, cell_class: "date", searchable: false, also_shows: [field])
}

const columns = [
  column("person", "Only for"),
  column("from", "Old address"),
  column("to", "New address"),
  date_column("first_day", "From"),
  date_column("last_day", "Until"),
]

pub view Orders() {
  live table = data_table.table(all_rows, row => "{row.person} {row.order.first_day}", columns)
  live orders = @table.matching_rows().map(row => row.order)
  live highlights = Highlights { doors: @orders.map(order => order.to), orders: @orders }

  <Book title="Forwarding orders" highlights={@highlights} class="orders">
    view search() {
      <data_table.Search table={@table} label="Search the orders"/>
    }
    <p class="muted">
      "An order is for one person, and for letters postmarked on or between its two dates."
    </p>
    <data_table.Table table={@table} label="Forwarding orders" class="order-table">
      view cell(row, field) {
        match field {
          "order.first_day" => "{row.first_day}"
          "order.last_day" => "{row.last_day}"
          else => "{@table.cell_text(row, field)}"
        }
      }
    </data_table.Table>
    <Stayers/>
  </Book>
}
