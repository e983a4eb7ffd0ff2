// Proposing a change to a promise, and ending the proposal. Each step gets the server's time.
import calls
import time { Date }
import server/backend { Now, Staff, Tx, User }
import server/private_rows { Private }
import ./access { Viewer }
import ./backdating
import ./days_off { DayOff }
import ./projects
import ./promise { Change, DayCount, Promise }
import ./proposal { Decision, Ending, Proposal }
import ./proposal_mail
import ./request { Message }
import ./stamp { Stamp }
import ./state { State }
import ./words { full_date }

const max_days_off = 30

// `more_days` is none if its field was left blank.
pub data NewProposal { reason: Message, more_days: Int? = none, days_off: List<Date> = [] }

// Returns the proposal's number.
export mutation propose(
  staff: Staff,
  edit db: State,
  edit tx: Tx,
  project_id: Text,
  wanted: NewProposal,
) -> Int {
  viewer = access.viewer(db, User.of_staff(staff), project_id)
  (project, record) = (access.project(db, viewer), access.record(db, viewer))
  projects.check_under_way(project)
  backdating.check(record, tx.now)
  if not db.has_client_who_can_sign_in(tx.members, project_id) {
    fail calls.invalid("Nobody could agree to this, since none of the client's people can sign in.")
  }

  today = project.original_promise.date_at(tx.now)
  if record.proposals.any((_, other) => other.is_waiting(today)) {
    fail calls.invalid("Another proposal is still waiting. Withdraw it first.")
  }

  terms = checked_terms(wanted, project.current_promise(record.proposals), today)
  proposal = Proposal { terms, reason: wanted.reason, proposed: Stamp(tx, db.names) }
  number = db.proposals.count_under(project_id) + 1
  proposal_mail.queue_proposal(db, edit tx, project_id, number)
  db.proposals.insert((project_id, number), Private(project_id, proposal))
  number
}

fn checked_terms(wanted: NewProposal, current_promise: Promise, today: Date) -> Change {
  spec more = wanted.more_days else 0
  spec off = wanted.days_off
  claim succeeds
    == (not wanted.reason.is_blank()
      and 0 <= more <= 1_000 - current_promise.working_days
      and more + off.size > 0
      and off.size <= 30
      and every j in 0..off.size {
        current_promise.is_upcoming(off[j], today) and every i in 0..j { off[i] != off[j] }
      })

  claim if succeeds { is_as_sent(result, wanted) }

  if wanted.reason.is_blank() { fail calls.invalid("Tell the client why.", field: "reason") }

  (more_days, days_off) = (wanted.more_days else 0, wanted.days_off)
  if more_days < 0 {
    fail calls.invalid("A change can't take working days away.", field: "more_days")
  }

  if more_days.checked_add(current_promise.working_days) is not some(total)
      or DayCount.of(total) is none {
    fail calls.invalid(
      "A promise can total 1,000 working days at most, and this one has {current_promise.working_days.with_commas()}.",
      field: "more_days",
    )
  }

  if more_days == 0 and days_off.is_empty() {
    fail calls.invalid("Propose more working days, new days off, or both.")
  }

  if days_off.size > max_days_off {
    fail calls.invalid("Propose up to {max_days_off} days off at a time.", field: "days_off")
  }

  for index, date in days_off {
    problem = if days_off[..index].has(date) {
      some("is listed twice")
    } else {
      current_promise.why_not_upcoming(date, today)
    }

    if problem is some(why) {
      fail calls.invalid("{full_date(date)} {why}.", field: "days_off")
    }
  }

  Change { more_days, days_off: days_off.sorted() }
}

// The studio's listed days off that could be proposed for this project.
export query days_to_offer(staff: Staff, db: State, now: Now, project_id: Text) -> List<DayOff> {
  viewer = access.viewer(db, User.of_staff(staff), project_id)
  current_promise = access.project(db, viewer).current_promise(access.proposals(db, viewer))
  today = current_promise.date_at(now)
  days_off.list(staff, db).filter(day => current_promise.why_not_upcoming(day.date, today) is none)
}

// These take no `Seen`. A proposal's terms never change, so its number says what was shown.
export mutation agree(
  user: User,
  edit db: State,
  edit tx: Tx,
  project_id: Text,
  number: Int,
  note: Message,
) {
  claim if succeeds { has_only_ended(old db, db, project_id, number, :agree) }

  end(edit db, edit tx, access.client_viewer(db, user, project_id), number, :agree, note)
}

export mutation decline(
  user: User,
  edit db: State,
  edit tx: Tx,
  project_id: Text,
  number: Int,
  note: Message,
) {
  claim if succeeds { has_only_ended(old db, db, project_id, number, :decline) }

  end(edit db, edit tx, access.client_viewer(db, user, project_id), number, :decline, note)
}

export mutation withdraw(staff: Staff, edit db: State, edit tx: Tx, project_id: Text, number: Int) {
  claim if succeeds { has_only_ended(old db, db, project_id, number, :withdraw) }

  end(edit db, edit tx, access.viewer(db, User.of_staff(staff), project_id), number, :withdraw, "")
}

fn end(
  edit db: State,
  edit tx: Tx,
  viewer: Viewer,
  number: Int,
  decision: Decision,
  note: Message,
) {
  project = access.project(db, viewer)
  projects.check_under_way(project)
  backdating.check(access.record(db, viewer), tx.now)
  var proposal = access.proposal(db, viewer, number)
  if not proposal.is_waiting(project.original_promise.date_at(tx.now)) {
    fail calls.invalid(why_not(proposal.ending?.decision))
  }

  proposal.ending = Ending { decision, note, stamp: Stamp(tx, db.names) }
  proposal_mail.queue_decision(edit tx, viewer.project_id(), number, proposal)
  db.proposals.put((viewer.project_id(), number), Private(viewer.project_id(), proposal))
}

fn why_not(decided: Decision?) -> Str {
  match decided {
    some(:agree) => "The client has already agreed to that proposal."
    some(:decline) => "The client has already declined that proposal."
    some(:withdraw) => "The studio has withdrawn that proposal."
    none => "That proposal lapsed when its first day off began."
  }
}

// ## What the claims mean

spec fn is_as_sent(terms: Change, wanted: NewProposal) -> Bool {
  terms.more_days == (wanted.more_days else 0) and is_permutation(terms.days_off, wanted.days_off)
}

// The proposal that was named has ended in this way, and nothing else has changed.
spec fn has_only_ended(
  before: State,
  after: State,
  project_id: Str,
  number: Int,
  decision: Decision,
) -> Bool {
  access.saved_proposal(after, project_id, number)?.ending?.decision == decision
    and identical(after, State { ..before, proposals: after.proposals })
    and every key: (Text, Int) {
      (key.0 == project_id and key.1 == number)
        or identical(after.proposals.row(key), before.proposals.row(key))
    }
}
