// One project's page, which the studio and the client both see.
import ../../src/account
import ../../src/overviews
import ./chess_clock { ChessClock }
import ./delivery { DeliveryCard }
import ./layout { Shell }
import ./strip { Strip }
import ./turn { TurnNotices }

view ProjectScreen(id: Text) at "/projects/{id}" in Shell {
  live project = await Server.overviews.one(id)
  live reader = await Server.account.my_side()

  <title>{@project.names.name}</title>
  <header>
    <hgroup>
      <h1>{@project.names.name}</h1>
      <p>"For {@project.names.client}"</p>
    </hgroup>
  </header>
  <div>
    if not @project.is_delivered { <TurnNotices project={@project} reader={@reader}/> }
    <div class="halves">
      <ChessClock project={@project}/>
      <DeliveryCard project={@project}/>
    </div>
  </div>
  <Strip project={@project}/>
}
