// One project's page, which the studio and the client both see.
import icons { Icon }
import locale
import ../../src/account
import ../../src/agreements
import ../../src/overviews
import ../../src/threads
import ./chess_clock { ChessClock }
import ./delivery { DeliveryCard }
import ./layout { Shell }
import ./proposal_list { PastProposals, WaitingProposal }
import ./request_list { RequestList }
import ./strip { Strip }
import ./studio_tools { StudioTools }
import ./turn { TurnNotices }

view ProjectScreen(id: Text) at "/projects/{id}" in Shell {
  live project = await Server.overviews.one(id)
  live reader = await Server.account.my_side()
  live requests = await Server.threads.list(id)
  live addresses = await Server.agreements.addresses(id)
  live contacts = @project.contacts.map(contact => contact.name)

  <title>{@project.names.name}</title>
  <header>
    <hgroup>
      <h1>{@project.names.name}</h1>
      <p>
        "For {@project.names.client}"
        if not @contacts.is_empty() { " · Shared with {locale.list(@contacts)}" }
      </p>
    </hgroup>
    <div class="row">
      <a class="button" aria-label="Statement" href="/projects/{id}/statement">
        <Icon name={icons.receipt_text}/>
        <span class.wide-only={@reader == :studio}>"Statement"</span>
      </a>
      if @reader == :studio { <StudioTools project={@project}/> }
    </div>
  </header>
  <div>
    if not @project.is_delivered { <TurnNotices project={@project} reader={@reader}/> }
    <WaitingProposal project={@project} reader={@reader}/>
    <div class="halves">
      <ChessClock project={@project}/>
      <DeliveryCard project={@project}/>
    </div>
  </div>
  <Strip project={@project}/>
  <RequestList threads={@requests} reader={@reader} is_delivered={@project.is_delivered}/>
  <PastProposals proposals={@project.proposals} addresses={@addresses}/>
}
