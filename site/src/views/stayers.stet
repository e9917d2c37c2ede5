// The people who stayed at a door that someone has left.
import fields
import extra/data_table { column }
import ../town/town

data Row { person: Text, address: Text }
Row is fields.Fields

const all_rows =
  town.directory.stayers.map(it => Row { person: it.person.name(), address: it.door.address() })

pub view Stayers() {
  live columns = [column("person", "Name"), column("address", "Still at")]
  live table = data_table.table(all_rows, row => row.person, @columns, is_paged: false)

  <section class="stayers stack">
    <h2>"Who stayed"</h2>
    <data_table.Table table={@table} label="Who stayed" cards={false}/>
  </section>
}
