// Tells people by email when a request makes it their turn, so that no clock runs without their
// knowing.
import server/backend { Tx }
import ../share/turns { Action }
import ./access { Viewer }
import ./account
import ./notices { Letter }
import ./promise { Promise, zone_of }
import ./request { Request }
import ./state { State }

// Call this in the change that adds a step to `request`.
pub fn queue(db: State, edit tx: Tx, project_id: Str, number: Int, request: Request) {
  recipients = match request.latest().action {
    :post | :reopen | :stop_work | :stop_by_date => db.contacts_on(project_id)
    :answer => notices.staff_on(tx.members, request)
    :accept | :withdraw | :resume_work | :miss_date => return  // These give nobody a turn.
  }

  for user_id in recipients {
    notices.add(edit tx, user_id, project_id, :turn(number, request.later.size))
  }
}

// Tells a client of the latest step in each request that's waiting for them.
pub fn catch_up(db: State, edit tx: Tx, viewer: Viewer, user_id: Str) {
  for number, request in access.requests(db, viewer) {
    if request.standing().stage == :asked {
      notices.add(edit tx, user_id, viewer.project_id(), :turn(number, request.later.size))
    }
  }
}

pub fn letter(db: State, viewer: Viewer, number: Int, step_index: Int) -> Letter {
  (project, request) = (access.project(db, viewer), access.request(db, viewer, number))
  step = request.steps()[step_index]
  who = if step.action.is_by_date() { "The studio" } else { account.author_of(db.names, step) }
  what = news(step.action, step.standing.is_blocking) else panic("only news is queued")
  warning = stop_warning(project.original_promise, request)
  Letter {
    subject: "Your turn on {notices.one_line_name(project)}",
    paragraphs: ["{who} {what}.", request.title, step.message, warning],
    anchor: "request-{number}",
  }
}

const work_goes_on = "needs something from you, and is working on meanwhile"

// What the other side is told of a step that leaves it their turn.
table news(action: Action, is_blocking: Bool) -> Str? {
  :post                      | true  => "needs something from you, and work has stopped until you answer"
  :post                      | false => work_goes_on
  :reopen                    | true  => "has reopened a request, and work has stopped until you answer"
  :reopen                    | false => "has reopened a request"
  :stop_work                 | _     => "has stopped work until you answer"
  :stop_by_date              | _     => "has stopped work until you answer, since this request's date has come"
  :answer                    | _     => "has answered, so the studio's clock is running"

  // Only `catch_up` mails these, to a client who may not have heard of the request at all.
  :resume_work or :miss_date | _     => work_goes_on
  :accept or :withdraw       | _     => none
}

// It's blank if the date is spent, as it may be by the time that a mail is sent.
fn stop_warning(promise: Promise, request: Request) -> Text {
  at = request.coming_stop() else return ""
  if at <= Clock.now() { return "" }
  day_and_time = zone_of(promise).format("%a, %b %-d, %Y at %-H:%M", at)
  "Work stops on {day_and_time}, {promise.zone.replace("_", " ")} time, unless you've answered by then."
}
