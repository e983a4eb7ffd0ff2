// The first screen: what's waiting for this person, and how each of their projects stands.
import icons { Icon }
import widgets/relative_time { RelativeTime }
import ../../share/turns { Side }
import ../../src/account
import ../../src/overviews { OpenRequest, Overview }
import ../../src/proposal_record { ShownProposal }
import ./deliveries { Deliveries }
import ./layout { Shell }
import ./new_project { NewProjectDialog }
import ./project_card { ProjectCard }
import ./turn { ComingStop }
import ./words { change_summary }

view ProjectsScreen() at "/" in Shell {
  live projects = await Server.overviews.under_way()
  live delivered = await Server.overviews.deliveries()
  live reader = await Server.account.my_side()
  var is_starting = false

  <header>
    <h1>"Projects"</h1>
    if @reader == :studio {
      <button class="primary" on.click={@is_starting = true}>
        <Icon name={icons.plus}/>"New project"
      </button>
    }
  </header>
  <YourTurn projects={@projects} reader={@reader}/>
  if @projects.is_empty() {
    <p class="empty">
      match @reader {
        :studio => "No project is under way. Start one, add your client, and you'll both see the same clock."
        :client => "No project is under way. When the studio adds you to one, it will show up here."
      }
    </p>
  } else {
    <div class="cards">
      for project in @projects { <ProjectCard project={project} reader={@reader}/> }
    </div>
  }
  if not @delivered.is_empty() { <Deliveries deliveries={@delivered}/> }
  if @is_starting { <NewProjectDialog on.close={@is_starting = false}/> }
}

data Chore { project_id: Text, project_name: Text, request: OpenRequest }

// Those that are running a clock come first, and among them the oldest.
fn chores(projects: [Overview], reader: Side) -> List<Chore> {
  var found = List<Chore>()
  for project in projects {
    for request in project.open_requests {
      if request.standing.stage.turn() != reader { continue }
      found.push(Chore { project_id: project.id, project_name: project.names.name, request })
    }
  }

  found.sorted_by(it => (it.request.standing.held_up_by() is none, it.request.since))
}

data Offer { project_id: Text, project_name: Text, proposal: ShownProposal }

// The proposals that are waiting for the reader.
fn offers(projects: [Overview], reader: Side) -> List<Offer> {
  if reader == :studio { return [] }
  projects.filter_map(project => Offer {
    project_id: project.id,
    project_name: project.names.name,
    proposal: try project.proposals.first_where(it => it.outcome is :waiting(_, _)),
  })
}

fn tally(requests: Int, proposals: Int) -> Text {
  var parts = List<Text>()
  if requests > 0 { parts.push(requests.with_noun("request", "requests")) }
  if proposals > 0 { parts.push(proposals.with_noun("proposal", "proposals")) }
  parts.join(" and ")
}

view YourTurn(projects: [Overview], reader: Side) {
  live waiting = chores(projects, reader)
  live offered = offers(projects, reader)

  if not (@waiting.is_empty() and @offered.is_empty()) {
    <div class="your-turn side-{reader.name}">
      <h2>"It's your turn on {tally(@waiting.size, @offered.size)}"</h2>
      for chore in @waiting key "{chore.project_id}/{chore.request.number}" {
        request = chore.request
        <a class="chore" href="/projects/{chore.project_id}#request-{request.number}">
          <strong>{request.title}</strong>
          <span class="muted">{chore.project_name}</span>
          if request.standing.held_up_by() == :client {
            <span class="badge danger">"Work stopped"</span>
          }
          if request.coming_stop is some(at) { <ComingStop at={at}/> }
          <small class="muted">
            if reader == :client { "Asked " } else { "Answered " }
            <RelativeTime at={request.since} is_past={true}/>
          </small>
        </a>
      }
      for offer in @offered key offer.project_id {
        <a class="chore" href="/projects/{offer.project_id}#proposal-{offer.proposal.number}">
          <strong>"Agree to {change_summary(offer.proposal.terms)}?"</strong>
          <span class="muted">{offer.project_name}</span>
          <small class="muted">
            "Proposed " <RelativeTime at={offer.proposal.proposed.at} is_past={true}/>
          </small>
        </a>
      }
    </div>
  }
}
