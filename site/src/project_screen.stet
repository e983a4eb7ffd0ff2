// One project's page, which the studio and the client both see.
import icons { Icon }
import ../../src/account
import ../../src/overviews
import ../../src/threads
import ./chess_clock { ChessClock }
import ./delivery { DeliveryCard }
import ./layout { Shell }
import ./request_forms { NewRequestDialog }
import ./request_list { RequestList }
import ./strip { Strip }
import ./turn { TurnNotices }

view ProjectScreen(id: Text) at "/projects/{id}" in Shell {
  live project = await Server.overviews.one(id)
  live reader = await Server.account.my_side()
  live requests = await Server.threads.list(id)
  var is_asking = false

  <title>{@project.names.name}</title>
  <header>
    <hgroup>
      <h1>{@project.names.name}</h1>
      <p>"For {@project.names.client}"</p>
    </hgroup>
    if @reader == :studio and not @project.is_delivered {
      <button class="primary" on.click={@is_asking = true}>
        <Icon name={icons.plus}/>"New request"
      </button>
    }
  </header>
  <div>
    if not @project.is_delivered { <TurnNotices project={@project} reader={@reader}/> }
    <div class="halves">
      <ChessClock project={@project}/>
      <DeliveryCard project={@project}/>
    </div>
  </div>
  <Strip project={@project}/>
  <RequestList threads={@requests} reader={@reader} is_delivered={@project.is_delivered}/>
  if @is_asking {
    <NewRequestDialog project_id={id} on.close={@is_asking = false}/>
  }
}
