// The directory's two books. The map follows whatever each is searched for.
import fields
import time { Date }
import extra/data_table { Query, column }
import ./route_badge { RouteBadge }
import ./town_map { TownMap }
import ../drawing/pins { Highlights }
import ../rules/addresses { Door }
import ../rules/lookups { look_up }
import ../town/town
import ../words/phrases { day_and_month, number_list }

// `position` is the row's place in the directory. The table keeps only the rows that have a
// search's words, so one that was looked up has them in `found_by`, which isn't drawn.
data StreetRow {
  position: Size,
  street: Text,
  numbers: Text,
  zone: Int,
  route: Text,
  found_by: Text = "",
}

StreetRow is fields.Fields

const street_rows = List.filled_by(town.directory.stretches.size, position => {
  stretch = town.directory.stretches[position]
  numbers = number_list(stretch.doors().map(door => Int(door.number)))
  StreetRow {
    position,
    street: stretch.street,
    numbers,
    zone: stretch.zone,
    route: stretch.route.title,
  }
})

fn rows_with(doors: [Door], search: Str) -> List<StreetRow> {
  street_rows
    .filter(row => doors.any(door => town.directory.stretches[row.position].has(door)))
    .map(row => StreetRow { ..row, found_by: search })
}

pub view Streets() {
  var query = Query {}
  live looked_up = look_up(town.directory, @query.search)
  live rows = if @looked_up is some(doors) { rows_with(doors, @query.search) } else { street_rows }
  live columns = [
    column("street", "Street", also_shows: ["found_by"]),
    column("numbers", "Numbers", sortable: false),
    column("zone", "Zone"),
    column("route", "Route"),
  ]
  live table = data_table.table(
    @rows,
    row => "{row.position}",
    @columns,
    @query,
    is_paged: false,
    on.query: @query = value,
  )
  live doors = @looked_up
    else @table.matching_rows().flat_map(row => town.directory.stretches[row.position].doors())

  <div class="workspace">
    <section class="card stack">
      <header>
        <h2>"Streets"</h2>
        <data_table.Search table={@table} label="Search the streets"/>
      </header>
      <data_table.Table
        table={@table}
        label="Streets"
        class="street-table"
        cards={false}
        style.max-height="32rem"
      >
        view cell(row, field) {
          match field {
            "route" => <RouteBadge route={town.directory.stretches[row.position].route}/>
            else => "{@table.cell_text(row, field)}"
          }
        }
      </data_table.Table>
    </section>
    <TownMap highlights={Highlights { doors: @doors, orders: [] }}/>
  </div>
}

// The table sorts by the two days, and searches `dates`, which has them as they're drawn.
data OrderRow {
  position: Size,
  person: Text,
  from: Text,
  to: Text,
  first_day: Date,
  last_day: Date,
  dates: Text,
}

OrderRow is fields.Fields

const order_rows = List.filled_by(town.directory.orders.size, position => {
  order = town.directory.orders[position]
  OrderRow {
    position,
    person: order.person.name(),
    from: order.from.address(),
    to: order.to.address(),
    first_day: order.first_day,
    last_day: order.last_day,
    dates: "{day_and_month(order.first_day)} {day_and_month(order.last_day)}",
  }
})

pub view Orders() {
  live columns = [
    column("person", "Only for", also_shows: ["dates"]),
    column("from", "Old address"),
    column("to", "New address"),
    column("first_day", "From", cell_class: "date", searchable: false),
    column("last_day", "Until", cell_class: "date", searchable: false),
  ]
  live table = data_table.table(order_rows, row => "{row.position}", @columns)
  live orders = @table.matching_rows().map(row => town.directory.orders[row.position])

  <div class="workspace orders">
    <section class="card stack">
      <header>
        <h2>"Forwarding orders"</h2>
        <data_table.Search table={@table} label="Search the orders"/>
      </header>
      <p class="muted">
        "An order is for one person, and for letters postmarked on or between its two dates."
      </p>
      <data_table.Table table={@table} label="Forwarding orders" class="order-table">
        view cell(row, field) {
          match field {
            "first_day" => "{day_and_month(row.first_day)}"
            "last_day" => "{day_and_month(row.last_day)}"
            else => "{@table.cell_text(row, field)}"
          }
        }
      </data_table.Table>
      <Stayers/>
    </section>
    <TownMap highlights={Highlights { doors: @orders.map(order => order.to), orders: @orders }}/>
  </div>
}

data StayerRow { person: Text, address: Text }
StayerRow is fields.Fields

const stayer_rows = town.directory.stayers.map(it => StayerRow {
  person: it.person.name(),
  address: it.door.address(),
})

view Stayers() {
  live columns = [column("person", "Name"), column("address", "Still at")]
  live table = data_table.table(stayer_rows, row => row.person, @columns, is_paged: false)

  <section class="stayers stack">
    <h2>"Who stayed"</h2>
    <data_table.Table table={@table} label="Who stayed" cards={false}/>
  </section>
}
