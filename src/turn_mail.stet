// Tells people by email when it becomes their turn, so that no clock runs without their knowing.
import error
import json { Json }
import smtp
import server/backend { Tx }
import server/jobs
import server/mail
import server/members { Member, Members }
import ../share/turns { Action, Side }
import ./access
import ./account
import ./mail_settings
import ./request { Request }
import ./roles
import ./state { database, State }

// This holds only ids. The words are read when it's sent, and only if they may still see them.
data Notice { user_id: Text, project_id: Text, number: Int, step: Int }

Notice is Json { is_saved = true }

data Notices {}

Notices is jobs.Queue {
  name = "turn-notices"
  Value = Notice
}

// What the other side is told of a step that leaves it their turn.
table news(action: Action, is_blocking: Bool) -> Str? {
  :post                 | true  => "needs something from you, and work has stopped until you answer"
  :post or :resume_work | false => "needs something from you, and is working on meanwhile"
  :reopen               | true  => "has reopened a request, and work has stopped until you answer"
  :reopen               | false => "has reopened a request"
  :stop_work            | _     => "has stopped work until you answer"
  :answer               | _     => "has answered, so the studio's clock is running"
  _                     | _     => none
}

// Call this in the change that adds a step to `request`.
pub fn queue(db: State, edit tx: Tx, project_id: Str, number: Int, request: Request) {
  recipients = match request.latest().action {
    :post | :reopen | :stop_work => db.contacts_on(project_id)
    :answer => staff_to_tell(tx.members, request)
    :accept | :withdraw | :resume_work => return
  }

  for user_id in Set.of(recipients) { add_notice(edit tx, user_id, project_id, number, request) }
}

// Those who have taken a step in the request, or everyone at the studio if they've all left it.
fn staff_to_tell(accounts: Members, request: Request) -> List<Text> {
  involved = request.moves()
    .filter(move => move.action.side() == :studio)
    .filter_map(move => accounts.get(move.author_id))
  candidates = if involved.any(is_at_studio) { involved } else { accounts.list().items }
  candidates.filter(is_at_studio).map(member => member.id)
}

fn is_at_studio(member: Member) -> Bool {
  roles.is_studio(member.role) and not member.disabled and not member.invited
}

// Tells a client what's waiting for them. Call this when they're added to a project, or enabled.
pub fn catch_up(db: State, edit tx: Tx, viewer: access.Viewer, user_id: Str) {
  for number, request in access.requests(db, viewer) {
    if request.standing().stage == :asked {
      add_notice(edit tx, user_id, viewer.project_id(), number, request)
    }
  }
}

fn add_notice(edit tx: Tx, user_id: Str, project_id: Str, number: Int, request: Request) {
  Notices {}.add(edit tx, user_id, Notice { user_id, project_id, number, step: request.later.size })
}

// Runs until the server stops.
pub fn send_queued() {
  Notices {}.run_calls(database, :one_peer, job => send(job.value))
}

fn send(notice: Notice) {
  member = database.members().get(notice.user_id) else return
  db = database.state()
  viewer = access.recipient(db, member, notice.project_id) else return
  link: Href = "{mail_settings.site_url()}/projects/{notice.project_id}#request-{notice.number}"
  (subject, text) = compose(db, viewer, notice, link) catch e {
    fail jobs.give_up(error.other("the request can't be read: {e}"))
  }

  mailer = mail_settings.mailer()
  address =
    smtp.Address.parse_international(member.name) else fail jobs.give_up(error.other("bad address"))
  message = smtp.Mail {
    sender: smtp.Mailbox { name: "Whose Turn Is It", address: mailer.sender },
    to: [smtp.Mailbox { name: "", address }],
    subject,
    text,
  }

  with mail.Transport = mailer.relay { jobs.require_sent(mail.try_send("", message)) }
}

// Returns the subject and the text.
fn compose(db: State, viewer: access.Viewer, notice: Notice, link: Href) -> (Text, Text) {
  (project, request) = (access.project(db, viewer), access.request(db, viewer, notice.number))
  step = request.moves()[notice.step]
  what = news(step.action, step.standing.is_blocking) else panic("only news is queued")
  paragraphs: List<Text> = [
    "{account.author_of(db.names, step)} {what}.",
    request.title,
    step.message,
    "{link}",
  ]
  (
    "Your turn on {project.name.lines().join(" ")}",
    paragraphs.filter(it => not it.is_blank()).join("\n\n"),
  )
}
