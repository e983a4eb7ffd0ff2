// The server's clock can be set back, so a step's stamp isn't enough to rule out backdating.
import calls
import ./access { Record }

// For the studio's steps, those in a proposal, and a delivery. An answer has to follow only its own
// request, or a step that was dated by a fast clock would keep the client from stopping theirs.
pub fn check(record: Record, now: Moment) {
  if record.requests.any((_, request) => now < request.latest().at) { fail refusal() }
  if record.proposals.any((_, proposal) => now < proposal.latest().at) { fail refusal() }
}

pub fn refusal() -> calls.CallError {
  calls.invalid(
    "The server's clock is behind this project's latest step, so this would be backdated. Try again once it has caught up."
  )
}
