// A project's proposals: the one that's waiting, and the record of the rest.
import time { Date }
import widgets/dialog
import widgets/toasts
import ../../share/turns { Side }
import ../../src/overviews { Overview }
import ../../src/proposal { Decision }
import ../../src/proposal_record { Byline, ShownProposal }
import ../../src/proposals
import ../../src/request { Message }
import ./turn { turn_label }
import ./words { change_summary, full_date, full_moment, short_moment }

pub view WaitingProposal(project: Overview, reader: Side) {
  for proposal in project.proposals {
    if proposal.outcome is :waiting(due, lapses_at) {
      <article class="card proposal waiting side-client" id="proposal-{proposal.number}">
        <div class="row">
          <h2>"A change to the promise"</h2>
          <span class="badge side-client">{turn_label(:client, reader)}</span>
        </div>
        <Terms proposal={proposal}/>
        <p class="effect">
          <strong>{effect(project, due)}</strong>
          " This proposal runs no clock."
          if lapses_at is some(at) { " It lapses on {full_moment(at)}." }
        </p>
        match reader {
          :client => <DecisionForm project={project} proposal={proposal} due={due}/>
          :studio => <WithdrawButton project_id={project.id} proposal={proposal}/>
        }
      </article>
    }
  }
}

fn effect(project: Overview, due: Date) -> Text {
  verb = if due == project.timeline.due { "stay on" } else { "move to" }
  "If it's agreed now, delivery would {verb} {full_date(due)}."
}

view DecisionForm(project: Overview, proposal: ShownProposal, due: Date) {
  // Another proposal may take this one's place just before the press, so agreeing names its terms.
  fn decide(is_agreed: Bool, note: Message) {
    (id, number) = (copy project.id, proposal.number)
    if not is_agreed {
      await Server.proposals.decline(id, number, note)
      toasts.show("Declined. The promise stays as it was.", kind: :success)
    } else if await dialog.confirm(
      "Agree to {change_summary(proposal.terms)}?",
      detail: "{effect(project, due)} This can't be undone.",
      accept: "I agree",
    ) {
      await Server.proposals.agree(id, number, note)
      toasts.show("Agreed. It's now part of the promise.", kind: :success)
    }
  }

  <form key={proposal.number} on.submit={await decide(form)}>
    <div><label>"A note, if you like" <textarea name="note" rows="2"></textarea></label></div>
    <div class="row">
      <button class="primary" name="is_agreed" value="true">"Agree"</button>
      <button name="is_agreed" value="false">"Decline"</button>
    </div>
  </form>
}

view WithdrawButton(project_id: Text, proposal: ShownProposal) {
  fn withdraw() {
    title = "Withdraw the proposal of {change_summary(proposal.terms)}?"
    if await dialog.confirm(title, detail: "It stays on the record.", accept: "Withdraw it") {
      await Server.proposals.withdraw(project_id, proposal.number)
    }
  }

  <div class="row"><button on.click={await withdraw()}>"Withdraw proposal"</button></div>
}

table label_of(decision: Decision) -> Str {
  :agree    => "Agreed"
  :decline  => "Declined"
  :withdraw => "Withdrawn"
}

// The newest comes first. `addresses` are those of whoever agreed, by the proposal's number.
pub view PastProposals(proposals: [ShownProposal], addresses: Map<Int, Text>) {
  live past = proposals.filter(it => it.outcome is not :waiting(_, _)).reversed()

  if not @past.is_empty() {
    <div id="proposals" class="stack">
      <h2>"Past proposals"</h2>
      for proposal in @past {
        <article class="card proposal" id="proposal-{proposal.number}">
          <div class="row">
            <h3>"Proposal #{proposal.number}"</h3>
            if proposal.outcome is :decided(decision, _, _) {
              <span class="badge" class.success={decision == :agree}>{label_of(decision)}</span>
            } else {
              <span class="badge">"Lapsed"</span>
            }
          </div>
          <Terms proposal={proposal}/>
          match proposal.outcome {
            :decided(decision, note, by) => {
              side: Side = if decision == :withdraw { :studio } else { :client }
              address = addresses.get(proposal.number)
              <Step deed={label_of(decision)} side={side} by={by} address={address} words={note}/>
            }
            :lapsed(at) => <p class="step muted">
              "Lapsed on {short_moment(at)}, as its first day off began."
            </p>
            :waiting(_, _) => {}
          }
        </article>
      }
    </div>
  }
}

view Terms(proposal: ShownProposal) {
  <p class="terms">{change_summary(proposal.terms)}</p>
  if not proposal.terms.days_off.is_empty() {
    <ul class="days-off" aria-label="Days off">
      for date in proposal.terms.days_off key date { <li>{full_date(date)}</li> }
    </ul>
  }
  <Step deed="Proposed" side={:studio} by={proposal.proposed} words={proposal.reason}/>
}

view Step(deed: Str, side: Side, by: Byline, address: Text? = none, words: Str) {
  <div class="side-{side.name}">
    <p class="step muted">
      "{deed} by " <Author name={by.author} address={address}/> " on {short_moment(by.at)}"
    </p>
    if not words.is_blank() { <p class="words">{words}</p> }
  </div>
}

// Each is isolated, so that a name can't turn the address backward with a right-to-left mark.
pub view Author(name: Str, address: Text?) {
  <bdi>{name}</bdi>
  if address is some(given) { " (" <bdi>{given}</bdi> ")" }
}
