// The delivery date, and the sum that leads to it.
import locale
import time { Date }
import ../../src/overviews { Overview }
import ./words { days, full_date, short_date, working_days }

pub view DeliveryCard(project: Overview, has_years: Bool = false) {
  live timeline = project.timeline
  live date = if project.is_delivered { @timeline.today } else { @timeline.due }

  <div class="card delivery">
    <div class="row">
      <h2>
        if project.is_delivered { "Delivered" } else { "Delivery" }
      </h2>
      <span class="badge end" class.danger={is_late(project)}>
        {progress(project, has_years: has_years)}
      </span>
    </div>
    <p class="date">"{locale.date(@date, :weekday)}, {locale.date(@date)}"</p>
    <dl>
      <div>
        <dt>"Promised in {working_days(project.original_promise.working_days)}"</dt>
        <dd>{short_or_full_date(@timeline.promised, has_years)}</dd>
      </div>
      if project.agreed.more_days > 0 {
        <div><dt>"Agreed extra days"</dt><dd>"+ {working_days(project.agreed.more_days)}"</dd></div>
      }
      // One that falls after the due date moves nothing, so these have no plus sign.
      if not project.agreed.days_off.is_empty() {
        <div><dt>"Agreed days off"</dt><dd>{days(project.agreed.days_off.size)}</dd></div>
      }
      <div class.moved={@timeline.client_days > 0}>
        <dt>"Waiting on the client"</dt>
        <dd>"+ {working_days(@timeline.client_days)}"</dd>
      </div>
      <div class="total"><dt>"Due"</dt><dd>{short_or_full_date(@timeline.due, has_years)}</dd></div>
    </dl>
  </div>
}

fn short_or_full_date(date: Date, has_year: Bool) -> Text {
  if has_year { full_date(date) } else { short_date(date) }
}

pub fn is_late(project: Overview) -> Bool { project.timeline.today > project.timeline.due }

pub fn progress(project: Overview, has_years: Bool = false) -> Text {
  Overview { original_promise, agreed, timeline, .. } = project
  allowed = original_promise.working_days + agreed.more_days
  overrun = timeline.days_used - allowed
  if overrun > 0 { return "{working_days(overrun)} late" }

  // This is the weekend after it was due.
  if is_late(project) { return "Late" }
  if project.is_delivered { return "On time" }
  if timeline.today < original_promise.start {
    return "Starts {short_or_full_date(original_promise.start, has_years)}"
  }

  "Day {timeline.days_used} of {allowed}"
}
