// A table of every street, which is also a way to choose one without the map.
import extra/data_table
import ./figures
import ./selection
import ./titled_dialog { TitledDialog }

pub view Ledger(on.close) {
  live columns = [
    data_table.column("name", "Street"),
    data_table.column("surface", "Surface"),
    data_table.column("potholes", "Potholes", numeric: true),
    data_table.column("cars", "Cars", numeric: true),
    data_table.column("trucks", "Trucks", numeric: true),
    data_table.column("jolts", "Jolts", numeric: true),
  ]
  live table = data_table.table(figures.ranking, entry => entry.name, @columns, is_paged: false)

  fn choose(street: Size) {
    selection.choose(street)
    on.close()
  }

  <TitledDialog class="ledger" heading="Street ledger" on.close={on.close()}>
    <p class="muted">"A jolt is one vehicle meeting one pothole this week."</p>
    <data_table.Table table={@table} label="Every street" style.max-height="62vh">
      view cell(entry, field) {
        if field == "name" {
          <button class="link" on.click={choose(entry.street)}>{entry.name}</button>
        } else {
          "{@table.cell_text(entry, field)}"
        }
      }
    </data_table.Table>
  </TitledDialog>
}
