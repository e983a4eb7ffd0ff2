// A project's proposals as both sides read them, with names and no ids.
import time { Date }
import ./promise { Change, Promise, zone_of }
import ./proposal { Decision, Proposal }
import ./request { Request }
import ./stamp { Stamp }

pub data Byline { author: Text, at: Moment }

// `due` is the delivery date that agreeing now would give.
pub type Outcome =
  | waiting(due: Date, lapses_at: Moment?)
  | decided(decision: Decision, note: Text, by: Byline)
  | lapsed(at: Moment)

pub data ShownProposal {
  key number: Int,
  terms: Change,
  reason: Text,
  proposed: Byline,
  outcome: Outcome,
}

// Oldest first.
pub fn shown(
  proposals: Map<Int, Proposal>,
  requests: Map<Int, Request>,
  current_promise: Promise,
  client_days: Size,
  now: Moment,
) -> List<ShownProposal> {
  if proposals.is_empty() { return [] }

  // Setting the server's clock back doesn't revive one that had lapsed by the latest step.
  steps = proposals.map((_, it) => it.latest().at) + requests.map((_, it) => it.latest().at)
  today = current_promise.date_at(max(now, steps.max() else now))
  proposals.map((number, proposal) => ShownProposal {
    number,
    terms: proposal.terms,
    reason: proposal.reason,
    proposed: byline(proposal.proposed),
    outcome: outcome(proposal, current_promise, client_days, today),
  })
}

fn outcome(
  proposal: Proposal,
  current_promise: Promise,
  client_days: Size,
  today: Date,
) -> Outcome {
  if proposal.ending is some(ending) {
    return :decided(ending.decision, ending.note, byline(ending.stamp))
  }

  lapses_at =
    proposal.terms.days_off.min().map(first => zone_of(current_promise).start_of_day(first))
  if not proposal.is_waiting(today) {
    return :lapsed(lapses_at else panic("only a day off makes it lapse"))
  }

  :waiting(current_promise.changed_by(proposal.terms).due_date(client_days), lapses_at)
}

fn byline(stamp: Stamp) -> Byline { Byline { author: stamp.author_name, at: stamp.at } }
