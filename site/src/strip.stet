// The strip of days, a week at a time. Choosing a day says who held it up, and with what.
import locale
import time { Date }
import widgets/list_keys
import ../../share/turns { Side }
import ../../src/overviews { Overview }
import ../../src/timeline { Day, DayKind }
import ./delivery { is_late }
import ./words { short_date, zone_label }

pub table kind_label(kind: DayKind) -> Str {
  :worked    => "Studio at work"
  :client    => "Waiting on the client"
  :studio    => "Answer unread"
  :both      => "Held up by both"
  :unsettled => "Not settled yet"
  :off       => "Day off"
  :ahead     => "Still to come"
}

pub view Strip(project: Overview) {
  var chosen: Size? = none
  live days = project.timeline.days
  live legend =
    DayKind.all.filter(kind => kind is :client | :studio or @days.any(day => day.kind == kind))
  live shown = @chosen else @days.find_last_where(day => day.date <= project.timeline.today) else 0

  // The strip is one stop for the Tab key, and the arrows move along it.
  fn step(move: list_keys.Move) {
    next = list_keys.item_after(move, @shown, @days.size, :stop, _ => true) else return
    @chosen = next
    Window.focus("day-{next}")
  }

  <div class="card stack strip-card">
    <div class="row">
      <h2>"Day by day"</h2>
      <ul class="legend">
        for kind in @legend key kind {
          <li><span class="swatch kind-{kind.name}"></span>{kind_label(kind)}</li>
        }
        if not project.timeline.added_by_agreement.is_empty() {
          <li><span class="swatch agreed"></span>"Added by agreement"</li>
        }
        if not project.timeline.added_for_client.is_empty() {
          <li><span class="swatch added"></span>"Added for the client's days"</li>
        }
        if is_late(project) {
          <li><span class="swatch overdue"></span>"Past due"</li>
        }
      </ul>
    </div>
    <div
      class="strip"
      role="group"
      aria-label="Working days"
      on.keydown={
        // Those are the browser's, as for Back.
        if event.alt or event.ctrl or event.meta { return }
        step(list_keys.move_for(event.key, :row) else return)
        event.prevent_default()
      }
    >
      for week in weeks(@days) key week[0] {
        <div class="week" style.--days={week.size}>
          <small>{locale.date(@days[week[0]].date, :month_and_day)}</small>
          for index in week key index {
            <DayButton
              project={project}
              day={@days[index]}
              is_shown={index == @shown}
              id="day-{index}"
              on.click={@chosen = index}
            />
          }
        </div>
      }
    </div>
    if @days.get(@shown) is some(day) { <DayDetail day={day}/> }
    <CountingRule zone={project.original_promise.zone}/>
  </div>
}

pub view CountingRule(zone: Str) {
  <small class="muted">
    "A day goes to a side that held things up for more than half of it. Days run from 9:00 to 17:00, {zone_label(zone)} time. Each of the client's days moves delivery by one working day, however many requests were open."
  </small>
}

// The days' positions, in a list for each week.
fn weeks(days: [Day]) -> List<List<Size>> {
  var by_monday = Map<Date, List<Size>>()
  for index, day in days { by_monday.get_or_insert(day.date.monday(), []).push(index) }
  by_monday.values()
}

fn milestones(project: Overview, date: Date) -> List<Text> {
  timeline = project.timeline
  var found = List<Text>()
  if date == timeline.today {
    found.push(if project.is_delivered { "Done" } else { "Today" })
  }

  if date == timeline.due {
    found.push("Due")
  } else if date == timeline.promised {
    found.push("Was due")
  }

  found
}

view DayButton(project: Overview, day: Day, is_shown: Bool, ...button) {
  live label = "{short_date(day.date)}: {kind_label(day.kind)}"

  <div class="day">
    <button
      class="plain cell kind-{day.kind.name}"
      class.agreed={project.timeline.added_by_agreement.has(day.date)}
      class.added={project.timeline.added_for_client.has(day.date)}
      class.overdue={day.date > project.timeline.due}
      aria-label={@label}
      data-tip={@label}
      aria-pressed={is_shown}
      tabindex={if is_shown { 0 } else { -1 }}
      ...
    >
      {day.date.day}
    </button>
    for milestone in milestones(project, day.date) { <span class="milestone">{milestone}</span> }
  </div>
}

view DayDetail(day: Day) {
  <div class="detail" aria-live="polite">
    <p><strong>"{short_date(day.date)}: "</strong>{consequence(day.kind)}</p>
    for side in Side.all key side {
      minutes = if side == :client { day.client_minutes } else { day.studio_minutes }
      if minutes > 0 {
        <p class="cause side-{side.name}">
          "{locale.duration(1m * minutes)} with the {side.name}: {causes_text(day, side)}"
        </p>
      }
    }
  </div>
}

pub fn causes_text(day: Day, side: Side) -> Text {
  day.causes.filter(it => it.side == side).map(it => "#{it.number} {it.title}").join(", ")
}

table consequence(kind: DayKind) -> Str {
  :worked    => "A working day, which counts against nobody."
  :client    => "Work had stopped for the client, so delivery moved by one working day."
  :studio    => "An answer sat unread. That counts against the studio, and delivery didn't move."
  :both      => "Each side owed the other. It counts on both clocks, and delivery moved by one working day."
  :unsettled => "A clock is running, but it hasn't taken more than half of the day."
  :off       => "The studio is closed, so this day isn't counted."
  :ahead     => "Still to come."
}
