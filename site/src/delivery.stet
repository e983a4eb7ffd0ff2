// The delivery date, and the sum that leads to it.
import locale
import ../../src/overviews { Overview }
import ./words { short_date, working_days }

pub view DeliveryCard(project: Overview) {
  live timeline = project.timeline
  live date = if project.is_delivered { @timeline.today } else { @timeline.due }

  <div class="card delivery">
    <div class="row">
      <h2>
        if project.is_delivered { "Delivered" } else { "Delivery" }
      </h2>
      <span class="badge end" class.danger={is_late(project)}>{progress(project)}</span>
    </div>
    <p class="date">"{locale.date(@date, :weekday)}, {locale.date(@date)}"</p>
    <dl>
      <div>
        <dt>"Promised in {working_days(project.promise.working_days)}"</dt>
        <dd>{short_date(@timeline.promised)}</dd>
      </div>
      <div class.moved={@timeline.client_days > 0}>
        <dt>"Waiting on the client"</dt>
        <dd>"+ {working_days(@timeline.client_days)}"</dd>
      </div>
      <div class="total"><dt>"Due"</dt><dd>{short_date(@timeline.due)}</dd></div>
    </dl>
  </div>
}

pub fn is_late(project: Overview) -> Bool { project.timeline.today > project.timeline.due }

pub fn progress(project: Overview) -> Text {
  Overview { promise, timeline, .. } = project
  overrun = timeline.days_used - promise.working_days
  if overrun > 0 { return "{working_days(overrun)} late" }

  // This is the weekend after it was due.
  if is_late(project) { return "Late" }
  if project.is_delivered { return "On time" }
  if timeline.today < promise.start { return "Starts {short_date(promise.start)}" }
  "Day {timeline.days_used} of {promise.working_days}"
}
