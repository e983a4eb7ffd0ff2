// Making a proposal, agreeing to it, and reading how it ended.
import time { Date }
import server/scenarios { TestClient }
import ../proposals { NewProposal }
import ../request { Message }
import ./set_up { overview_of }

pub fn offer(
  studio: TestClient,
  project_id: Str,
  more_days: Int = 0,
  days_off: List<Date> = [],
  reason: Message = "Packaging added",
) {
  _ = studio.send(Server.proposals.propose(project_id, NewProposal { reason, more_days, days_off }))
}

pub fn agree_to(client: TestClient, project_id: Str, number: Int) {
  client.send(Server.proposals.agree(project_id, number, ""))
}

// How each of the project's proposals stands.
pub fn outcomes(reader: TestClient, project_id: Str) -> List<Text> {
  overview_of(reader, project_id).proposals.map(it => match it.outcome {
    :waiting(due, _) => "would give {due}"
    :decided(decision, note, by) => "{by.author} {decision.name} {note}".trim()
    :lapsed(at) => "lapsed {at}"
  })
}
