// Every day that was held up, and by what, and every change that was agreed. It's made to be
// printed, for someone who has no account and wants to know why the date has moved.
import fields
import icons { Icon }
import locale
import time { Date }
import extra/data_table { column }
import ../../src/agreements
import ../../src/overviews
import ../../src/timeline { DayKind, Timeline }
import ./agreed_changes { AgreedChanges }
import ./chess_clock { ChessClock }
import ./delivery { DeliveryCard }
import ./layout { Shell }
import ./strip { CountingRule, causes_text, kind_label }
import ./words { full_date }

data HeldDay { date: Date, kind: DayKind, with_client: Text, with_studio: Text, effect: Text }

HeldDay is fields.Fields

fn held_days(timeline: Timeline) -> List<HeldDay> {
  timeline.days.filter(day => day.kind is :client | :studio | :both).map(day => HeldDay {
    date: day.date,
    kind: day.kind,
    with_client: if day.kind == :studio { "" } else { causes_text(day, :client) },
    with_studio: if day.kind == :client { "" } else { causes_text(day, :studio) },
    effect: if day.kind == :studio { "Unchanged" } else { "+ 1 day" },
  })
}

view StatementScreen(id: Text) at "/projects/{id}/statement" in Shell {
  live project = await Server.overviews.one(id)
  live addresses = await Server.agreements.addresses(id)
  live columns = [
    column("date", "Day", width: 170),
    column("kind", "Held up", width: 200),
    column("with_client", "With the client", sortable: false, cell_class: "wrap"),
    column("with_studio", "With the studio", sortable: false, cell_class: "wrap"),
    column("effect", "Delivery", sortable: false, width: 120),
  ]
  live table = data_table.table(
    held_days(@project.timeline),
    day => "{day.date}",
    @columns,
    default_sort: "date",
    is_paged: false,
  )

  <title>"Statement for {@project.names.name}"</title>
  <header>
    <hgroup>
      <h1>"Statement of days"</h1>
      <p>
        <a href="/projects/{id}">{@project.names.name}</a>
        ", for {@project.names.client}, as of {locale.date(@project.timeline.today)}"
      </p>
    </hgroup>
    <button class="screen-only" on.click={Window.print()}>
      <Icon name={icons.printer}/>"Print"
    </button>
  </header>
  <div class="halves">
    <ChessClock project={@project}/>
    <DeliveryCard project={@project} has_years={true}/>
  </div>
  <data_table.Table
    table={@table}
    class="statement"
    label="Days held up"
    empty="No day has been held up."
  >
    view cell(day, field) {
      match field {
        "date" => "{full_date(day.date)}"
        "kind" => <span>
          <span class="swatch kind-{day.kind.name}"></span>" {kind_label(day.kind)}"
        </span>
        else => "{@table.cell_text(day, field)}"
      }
    }
  </data_table.Table>
  <CountingRule zone={@project.original_promise.zone}/>
  <AgreedChanges proposals={@project.proposals} addresses={@addresses}/>
}
