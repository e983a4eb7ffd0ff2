// The queue of mail about projects. Who gets each kind, and what it says, is in turn_mail.stet,
// stalled_clock_mail.stet and proposal_mail.stet.
import error
import json { Json }
import smtp
import server/backend { Tx }
import server/jobs
import server/mail
import server/members { Member, Members }
import ./access { Viewer }
import ./mail_settings
import ./proposal_mail
import ./request { Request }
import ./roles
import ./stalled_clock_mail
import ./state { can_sign_in, database, Project, State }
import ./turn_mail

// `number` is a request's or a proposal's, and `step` is a position in that request's history.
pub type Kind =
  | turn(number: Int, step: Int)
  | stalled_clock(number: Int, step: Int)
  | proposal(number: Int)
  | decision(number: Int)

// This holds only ids. The words are read when it's sent, and only if they may still see them.
data Notice { user_id: Text, project_id: Text, kind: Kind }

data Notices {}

Notices is jobs.Queue {
  name = "turn-notices"
  Value = Notice
}

pub fn add(edit tx: Tx, user_id: Str, project_id: Str, kind: Kind) {
  Notices {}.add(edit tx, user_id, Notice { user_id, project_id, kind })
}

// Tells a client what's waiting for them. Call this when they're added to a project, or enabled.
pub fn catch_up(db: State, edit tx: Tx, viewer: Viewer, user_id: Str) {
  turn_mail.catch_up(db, edit tx, viewer, user_id)
  proposal_mail.catch_up(db, edit tx, viewer, user_id)
}

// ## Who at the studio is told

pub fn staff_on(accounts: Members, request: Request) -> List<Text> {
  studios = request.steps().filter(step => step.action.side() == :studio)
  staff_to_tell(accounts, studios.map(step => step.author_id))
}

// Those who have taken a step, once each, or everyone at the studio if they've all left it.
pub fn staff_to_tell(accounts: Members, author_ids: [Text]) -> List<Text> {
  var involved = List<Member>()
  for id in Set.of(author_ids) { involved.push(accounts.get(id) else continue) }
  candidates = if involved.any(is_staff_who_can_sign_in) { involved } else { accounts.list().items }
  candidates.filter(is_staff_who_can_sign_in).map(member => member.id)
}

fn is_staff_who_can_sign_in(member: Member) -> Bool {
  roles.is_studio(member.role) and can_sign_in(member)
}

// ## Sending

// `anchor` is the id of the card on the project's page that it links to. A paragraph that's blank
// is left out.
pub data Letter { subject: Text, paragraphs: List<Text>, anchor: Text }

// A subject can't have a line break.
pub fn one_line_name(project: Project) -> Text { project.name.lines().join(" ") }

// Runs until the server stops.
pub fn send_queued() {
  Notices {}.run_calls(database, :one_peer, job => send(job.value))
}

fn send(notice: Notice) {
  member = database.members().get(notice.user_id) else return
  db = database.state()
  viewer = access.recipient(db, member, notice.project_id) else return
  letter = compose(db, viewer, notice.kind) catch e {
    fail jobs.give_up(error.other("what it's about can't be read: {e}"))
  }

  link: Href = "{mail_settings.site_url()}/projects/{notice.project_id}#{letter.anchor}"
  mailer = mail_settings.mailer()
  address =
    smtp.Address.parse_international(member.name) else fail jobs.give_up(error.other("bad address"))
  message = smtp.Mail {
    sender: smtp.Mailbox { name: "Whose Turn Is It", address: mailer.sender },
    to: [smtp.Mailbox { name: "", address }],
    subject: letter.subject,
    text: (letter.paragraphs + ["{link}"]).filter(it => not it.is_blank()).join("\n\n"),
  }

  with mail.Transport = mailer.relay { jobs.require_sent(mail.try_send("", message)) }
}

fn compose(db: State, viewer: Viewer, kind: Kind) -> Letter {
  match kind {
    :turn(number, step) => turn_mail.letter(db, viewer, number, step)
    :stalled_clock(number, step) => stalled_clock_mail.letter(db, viewer, number, step)
    :proposal(number) => proposal_mail.proposal_letter(db, viewer, number)
    :decision(number) => proposal_mail.decision_letter(db, viewer, number)
  }
}

// ## What's saved

Notice is Json {
  is_saved = true
  version = 2

  fn upgrade(take old: NoticeV1) -> Notice {
    kind: Kind = match old.topic {
      :request => :turn(old.number, old.step)
      :stalled_clock => :stalled_clock(old.number, old.step)
      :proposal => if old.step == 0 { :proposal(old.number) } else { :decision(old.number) }
    }

    Notice { user_id: old.user_id, project_id: old.project_id, kind }
  }
}

// A notice as older releases queued it.
data NoticeV1 { user_id: Text, project_id: Text, number: Int, step: Int, topic: Topic = :request }

type Topic = request | proposal | stalled_clock

NoticeV1 is Json
