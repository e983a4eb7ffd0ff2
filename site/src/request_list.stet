// A project's requests, each with its history.
import avatar { Avatar }
import icons { Icon }
import widgets/tabs
import ../../share/turns { Action, Side, Standing }
import ../../src/threads { Entry, Revision, Thread }
import ./request_forms { AnswerForm, Review, WaitingButtons }
import ./turn { ComingStop, turn_label }
import ./words { short_moment }

table Pile | label: Str | if_empty: Str {
  open     | "Open"     | "The studio has all that it needs."
  closed   | "Closed"   | "No request has been accepted or withdrawn."
}

fn pile_of(thread: Thread) -> Pile {
  if thread.standing.stage.turn() is none { :closed } else { :open }
}

pub view RequestList(threads: [Thread], reader: Side, is_delivered: Bool) {
  var pile: Pile = if is_delivered { :closed } else { :open }

  // An open request is only hidden while the other pile is shown, so that its form keeps its text.
  live drawn = threads
    .filter(thread => pile_of(thread) == @pile or pile_of(thread) == :open)
    .sorted_by(thread => thread.standing.stage.turn() != reader)

  <div id="requests" class="stack">
    <h2>"Requests"</h2>
    <tabs.Tabs
      id="piles"
      aria-label="Requests"
      items={Pile.all}
      selected={@pile}
      on.select={@pile = value}
    >
      view label(tab) {
        "{tab.label} ({threads.count(thread => pile_of(thread) == tab)})"
      }
    </tabs.Tabs>
    <tabs.Panel id="piles" class="stack">
      if @drawn.all(thread => pile_of(thread) != @pile) { <p class="empty">{@pile.if_empty}</p> }
      for thread in @drawn key thread.revision.number {
        <RequestCard thread={thread} reader={reader} is_hidden={pile_of(thread) != @pile}/>
      }
    </tabs.Panel>
  </div>
}

view RequestCard(thread: Thread, reader: Side, is_hidden: Bool) {
  live holder = thread.standing.held_up_by()

  <article
    class="card request"
    class.side-client={@holder == :client}
    class.side-studio={@holder == :studio}
    id="request-{thread.revision.number}"
    hidden={is_hidden}
  >
    <div class="about">
      <h3>{thread.title}</h3>
      <small class="muted">"Request #{thread.revision.number}"</small>
      <div class="row"><StandingBadges standing={thread.standing} reader={reader}/></div>
      if thread.coming_stop is some(at) { <ComingStop at={at}/> }
    </div>
    <div class="stack conversation">
      <ol>
        for index, entry in thread.entries key index {
          <EntryRow entry={entry} request={thread.revision} step={index}/>
        }
      </ol>
      match (reader, thread.standing.stage) {
        (:client, :asked | :answered) => <AnswerForm thread={thread}/>
        (:studio, :asked) => <WaitingButtons thread={thread}/>
        (:studio, :answered) => <Review thread={thread}/>
        else => {}
      }
    </div>
  </article>
}

view StandingBadges(standing: Standing, reader: Side) {
  match standing.stage {
    :asked => {
      <span class="badge side-client">{turn_label(:client, reader)}</span>
      <span class="badge" class.danger={standing.is_blocking}>
        if standing.is_blocking { "Work stopped" } else { "Work goes on" }
      </span>
    }
    :answered => {
      <span class="badge side-studio">{turn_label(:studio, reader)}</span>
      <span class="badge">"Answered"</span>
    }
    :accepted => <span class="badge success">"Accepted"</span>
    :withdrawn => <span class="badge">"Withdrawn"</span>
  }
}

view EntryRow(entry: Entry, request: Revision, step: Int) {
  <li class="side-{entry.action.side().name}">
    if entry.action.is_by_date() {
      <span class="by-date"><Icon name={icons.calendar_clock}/></span>
    } else {
      <Avatar name={entry.author}/>
    }
    <div>
      <p class="byline">
        <span class="deed">
          <strong>
            if entry.action.is_by_date() { "Work" } else { "{entry.author}" }
          </strong>
          " {deed(entry.action, entry.is_blocking)}"
        </span>
        <small class="muted">{short_moment(entry.at)}</small>
      </p>
      if not entry.message.is_blank() { <p class="message">{entry.message}</p> }
      for index, file in entry.files key index {
        address: Url = "/files/{request.project_id}/{request.number}/{step}/{index}"
        <a class="file" href="{address}" target="_blank" rel="external">
          if file.is_picture { <img src={address} alt="" loading="lazy"/> }
          <span><Icon name={icons.paperclip}/>{file.name}</span>
        </a>
      }
    </div>
  </li>
}

table deed(action: Action, is_blocking: Bool) -> Str {
  :post         | true  => "asked, and stopped work"
  :post         | false => "asked"
  :answer       | _     => "answered"
  :accept       | _     => "accepted the answer"
  :reopen       | _     => "reopened the request"
  :withdraw     | _     => "withdrew the request"
  :stop_work    | _     => "stopped work for this"
  :resume_work  | _     => "resumed work"
  :stop_by_date | _     => "stopped by its date"
  :miss_date    | _     => "didn't stop on its date, since none of the client's people could sign in"
}
