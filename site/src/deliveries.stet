// The projects that have been delivered, and how each one went.
import locale
import extra/data_table { column }
import ../../src/overviews { Delivery }

pub view Deliveries(deliveries: List<Delivery>) {
  live columns = [
    column("name", "Project"),
    column("client", "Client"),
    column("promised", "Promised"),
    column("extra_days", "Extra days"),
    column("days_off", "Days off"),
    column("client_days", "Client's days"),
    column("studio_days", "Studio's days"),
    column("due", "Due"),
    column("delivered", "Delivered"),
  ]
  live table = data_table.table(deliveries, row => row.id, @columns, default_sort: "-delivered")

  <div class="stack" style.margin-top="2.5rem">
    <h2>"Delivered"</h2>
    if deliveries.size > 10 { <data_table.Search table={@table}/> }
    <data_table.Table table={@table} label="Delivered projects">
      view cell(row, field) {
        match field {
          "name" => <a class="row-link" href="/projects/{row.id}">{row.name}</a>
          "promised" => "{locale.date(row.promised)}"
          "due" => "{locale.date(row.due)}"
          "delivered" if row.delivered <= row.due => "{locale.date(row.delivered)}"
          "delivered" => <span class="danger">"{locale.date(row.delivered)} (late)"</span>
          else => "{@table.cell_text(row, field)}"
        }
      }
    </data_table.Table>
    if deliveries.size > 10 { <data_table.Footer table={@table}/> }
  </div>
}
