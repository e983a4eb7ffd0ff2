// Tells the client by email of a proposal, and the studio of their decision. Withdrawing and
// lapsing mail nobody.
import server/backend { Tx }
import ./access { Viewer }
import ./notices { Letter }
import ./promise { Change }
import ./proposal { Proposal }
import ./state { State }
import ./words { full_date }

// ## A proposal

// Call this in the change that makes it.
pub fn queue_proposal(db: State, edit tx: Tx, project_id: Str, number: Int) {
  for user_id in db.contacts_on(project_id) {
    notices.add(edit tx, user_id, project_id, :proposal(number))
  }
}

// Tells a client of the one that's waiting for them, if there is one.
pub fn catch_up(db: State, edit tx: Tx, viewer: Viewer, user_id: Str) {
  today = access.project(db, viewer).original_promise.date_at(tx.now)
  for number, proposal in access.proposals(db, viewer) {
    if proposal.is_waiting(today) {
      notices.add(edit tx, user_id, viewer.project_id(), :proposal(number))
    }
  }
}

pub fn proposal_letter(db: State, viewer: Viewer, number: Int) -> Letter {
  proposal = access.proposal(db, viewer, number)
  who = proposal.proposed.author_name
  Letter {
    subject: "Your turn on {notices.one_line_name(access.project(db, viewer))}",
    paragraphs: [
      "{who} proposes a change to the promise, for you to agree to or decline.",
      terms_text(proposal.terms),
      proposal.reason,
    ],
    anchor: "proposal-{number}",
  }
}

fn terms_text(terms: Change) -> Text {
  var lines = List<Text>()
  if terms.more_days > 0 {
    lines.push(terms.more_days.with_noun("more working day", "more working days"))
  }

  for date in terms.days_off { lines.push("A day off on {full_date(date)}") }
  lines.join("\n")
}

// ## The client's decision

// Call this in the change that ends `proposal`.
pub fn queue_decision(edit tx: Tx, project_id: Str, number: Int, proposal: Proposal) {
  if proposal.ending?.decision is not some(:agree | :decline) { return }
  for user_id in notices.staff_to_tell(tx.members, [proposal.proposed.author_id]) {
    notices.add(edit tx, user_id, project_id, :decision(number))
  }
}

pub fn decision_letter(db: State, viewer: Viewer, number: Int) -> Letter {
  proposal = access.proposal(db, viewer, number)
  ending = proposal.ending else panic("a proposal stays ended")
  deed = if proposal.is_agreed() { "agreed to" } else { "declined" }
  Letter {
    subject: "A decision on {notices.one_line_name(access.project(db, viewer))}",
    paragraphs: [
      "{ending.stamp.author_name} has {deed} a change to the promise.",
      terms_text(proposal.terms),
      ending.note,
    ],
    anchor: "proposal-{number}",
  }
}
