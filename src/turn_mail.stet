// Tells people by email when it becomes their turn, so that no clock runs without their knowing.
// The studio is also told when the client's clock stalls, since none of them can sign in.
import error
import json { Json }
import smtp
import server/backend { Tx }
import server/jobs
import server/mail
import server/members { Member, Members }
import ../share/turns { Action, Side }
import ./access
import ./account
import ./mail_settings
import ./promise { Change, Promise, zone_of }
import ./proposal { Proposal }
import ./request { Request }
import ./roles
import ./state { can_sign_in, database, State }
import ./words { full_date }

// This holds only ids. The words are read when it's sent, and only if they may still see them.
data Notice { user_id: Text, project_id: Text, number: Int, step: Int, topic: Topic = :request }

type Topic = request | proposal | stalled_clock

Notice is Json { is_saved = true }

data Notices {}

Notices is jobs.Queue {
  name = "turn-notices"
  Value = Notice
}

// What the other side is told of a step that leaves it their turn.
table news(action: Action, is_blocking: Bool) -> Str? {
  :post                               | true  => "needs something from you, and work has stopped until you answer"
  :post or :resume_work or :miss_date | false => "needs something from you, and is working on meanwhile"
  :reopen                             | true  => "has reopened a request, and work has stopped until you answer"
  :reopen                             | false => "has reopened a request"
  :stop_work                          | _     => "has stopped work until you answer"
  :stop_by_date                       | _     => "has stopped work until you answer, since this request's date has come"
  :answer                             | _     => "has answered, so the studio's clock is running"
  _                                   | _     => none
}

// Call this in the change that adds a step to `request`.
pub fn queue(db: State, edit tx: Tx, project_id: Str, number: Int, request: Request) {
  recipients = match request.latest().action {
    :post | :reopen | :stop_work | :stop_by_date => db.contacts_on(project_id)
    :answer => staff_on(tx.members, request)
    :accept | :withdraw | :resume_work | :miss_date => return
  }

  for user_id in Set.of(recipients) { add_notice(edit tx, user_id, project_id, number, request) }
}

// Call this in the change that resumes work, or spends a date, because no client can sign in.
pub fn queue_stalled_clock(edit tx: Tx, project_id: Str, number: Int, request: Request) {
  step = request.later.size
  for user_id in Set.of(staff_on(tx.members, request)) {
    notice = Notice { user_id, project_id, number, step, topic: :stalled_clock }
    Notices {}.add(edit tx, user_id, notice)
  }
}

// Call this in the change that makes or ends `proposal`.
pub fn queue_proposal(db: State, edit tx: Tx, project_id: Str, number: Int, proposal: Proposal) {
  recipients = match proposal.ending?.decision {
    none => db.contacts_on(project_id)
    some(:agree | :decline) => staff_to_tell(tx.members, [proposal.proposed.author_id])
    some(:withdraw) => return
  }

  for user_id in recipients {
    add_proposal_notice(edit tx, user_id, project_id, number, proposal)
  }
}

fn staff_on(accounts: Members, request: Request) -> List<Text> {
  studios = request.steps().filter(step => step.action.side() == :studio)
  staff_to_tell(accounts, studios.map(step => step.author_id))
}

// Those who have taken a step, or everyone at the studio if they've all left it.
fn staff_to_tell(accounts: Members, author_ids: [Text]) -> List<Text> {
  involved = author_ids.filter_map(id => accounts.get(id))
  candidates = if involved.any(is_staff_who_can_sign_in) { involved } else { accounts.list().items }
  candidates.filter(is_staff_who_can_sign_in).map(member => member.id)
}

fn is_staff_who_can_sign_in(member: Member) -> Bool {
  roles.is_studio(member.role) and can_sign_in(member)
}

// Tells a client what's waiting for them. Call this when they're added to a project, or enabled.
pub fn catch_up(db: State, edit tx: Tx, viewer: access.Viewer, user_id: Str) {
  for number, request in access.requests(db, viewer) {
    if request.standing().stage == :asked {
      add_notice(edit tx, user_id, viewer.project_id(), number, request)
    }
  }

  today = access.project(db, viewer).original_promise.date_at(tx.now)
  for number, proposal in access.proposals(db, viewer) {
    if proposal.is_waiting(today) {
      add_proposal_notice(edit tx, user_id, viewer.project_id(), number, proposal)
    }
  }
}

fn add_notice(edit tx: Tx, user_id: Str, project_id: Str, number: Int, request: Request) {
  Notices {}.add(edit tx, user_id, Notice { user_id, project_id, number, step: request.later.size })
}

// Step 0 makes a proposal, and step 1 ends it.
fn add_proposal_notice(
  edit tx: Tx,
  user_id: Str,
  project_id: Str,
  number: Int,
  proposal: Proposal,
) {
  step = Int(proposal.ending is not none)
  Notices {}.add(edit tx, user_id, Notice { user_id, project_id, number, step, topic: :proposal })
}

// Runs until the server stops.
pub fn send_queued() {
  Notices {}.run_calls(database, :one_peer, job => send(job.value))
}

fn send(notice: Notice) {
  member = database.members().get(notice.user_id) else return
  db = database.state()
  viewer = access.recipient(db, member, notice.project_id) else return
  card = if notice.topic == :proposal { "proposal" } else { "request" }
  link: Href = "{mail_settings.site_url()}/projects/{notice.project_id}#{card}-{notice.number}"
  (subject, text) = compose(db, viewer, notice, link) catch e {
    fail jobs.give_up(error.other("the {card} can't be read: {e}"))
  }

  mailer = mail_settings.mailer()
  address =
    smtp.Address.parse_international(member.name) else fail jobs.give_up(error.other("bad address"))
  message = smtp.Mail {
    sender: smtp.Mailbox { name: "Whose Turn Is It", address: mailer.sender },
    to: [smtp.Mailbox { name: "", address }],
    subject,
    text,
  }

  with mail.Transport = mailer.relay { jobs.require_sent(mail.try_send("", message)) }
}

// Returns the subject and the text.
fn compose(db: State, viewer: access.Viewer, notice: Notice, link: Href) -> (Text, Text) {
  project = access.project(db, viewer)
  name = project.name.lines().join(" ")
  paragraphs = match notice.topic {
    :request => about_request(
      db,
      project.original_promise,
      access.request(db, viewer, notice.number),
      notice.step,
    )
    :proposal => about_proposal(access.proposal(db, viewer, notice.number), notice.step)
    :stalled_clock =>
      about_stalled_clock(name, access.request(db, viewer, notice.number), notice.step)
  }

  heading = match notice.topic {
    :stalled_clock => "The client's clock isn't running"
    :proposal if notice.step > 0 => "A decision"
    :request | :proposal => "Your turn"
  }

  ("{heading} on {name}", (paragraphs + ["{link}"]).filter(it => not it.is_blank()).join("\n\n"))
}

fn about_request(db: State, promise: Promise, request: Request, index: Int) -> List<Text> {
  step = request.steps()[index]
  what = news(step.action, step.standing.is_blocking) else panic("only news is queued")
  who = if step.action.is_by_date() { "The studio" } else { account.author_of(db.names, step) }
  ["{who} {what}.", request.title, step.message, stop_warning(promise, request)]
}

// It's blank if the date is spent, as it may be by the time that a mail is sent.
fn stop_warning(promise: Promise, request: Request) -> Text {
  at = request.coming_stop() else return ""
  if at <= Clock.now() { return "" }
  day_and_time = zone_of(promise).format("%a, %b %-d, %Y at %-H:%M", at)
  "Work stops on {day_and_time}, {promise.zone.replace("_", " ")} time, unless you've answered by then."
}

fn about_stalled_clock(project_name: Str, request: Request, index: Int) -> List<Text> {
  why = if request.steps()[index].action == :miss_date {
    "Work didn't stop on its date, since none of their people could sign in."
  } else {
    "Work resumed when the last of their people who could sign in was disabled."
  }

  [
    "The client's clock isn't running for a request on {project_name}. {why}",
    request.title,
    "\"Stop work\" starts the clock once one of the client's people can sign in.",
  ]
}

fn about_proposal(proposal: Proposal, step: Int) -> List<Text> {
  terms = terms_text(proposal.terms)
  if step == 0 {
    name = proposal.proposed.author_name
    return [
      "{name} proposes a change to the promise, for you to agree to or decline.",
      terms,
      proposal.reason,
    ]
  }

  ending = proposal.ending else panic("a proposal stays ended")
  deed = if proposal.is_agreed() { "agreed to" } else { "declined" }
  ["{ending.stamp.author_name} has {deed} a change to the promise.", terms, ending.note]
}

fn terms_text(terms: Change) -> Text {
  var lines = List<Text>()
  if terms.more_days > 0 {
    lines.push(terms.more_days.with_noun("more working day", "more working days"))
  }

  for date in terms.days_off { lines.push("A day off on {full_date(date)}") }
  lines.join("\n")
}
