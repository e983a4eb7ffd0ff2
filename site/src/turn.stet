// The answer to "Whose turn is it?"
import icons { Icon }
import ../../share/turns { Side }
import ../../src/overviews { Overview }
import ./delivery { is_late }
import ./words { full_moment, short_date, short_moment }

// How many requests are running `side`'s clock.
pub fn held_by(project: Overview, side: Side) -> Int {
  project.open_requests.count(request => request.standing.held_up_by() == side)
}

pub table turn_label(turn: Side, reader: Side) -> Str {
  :client | :studio => "Client's turn"
  :studio | :client => "Studio's turn"
  _       | _       => "Your turn"
}

// It has the year, since the date may be as much as a year away.
pub view ComingStop(at: Moment) {
  <p class="coming-stop side-client">
    <Icon name={icons.calendar_clock}/>
    <span>"Work stops on " <span class="when">{full_moment(at)}</span></span>
  </p>
}

pub view TurnNotices(project: Overview, reader: Side) {
  live stopped = held_by(project, :client)
  live unread = held_by(project, :studio)

  <div class="notices">
    if project.timeline.next_slip is some(slip) {
      <p class="notice side-client">
        <Icon name={icons.circle_pause}/>
        <span>
          <strong>"{turn_label(:client, reader)}. "</strong>
          "Work has stopped for "
          <a href="#requests">{@stopped.with_noun("request", "requests")}</a>
          ". If it's still stopped after {short_moment(slip.deadline)}, delivery moves to {short_date(slip.due)}."
        </span>
      </p>
    }
    if @unread > 0 {
      <p class="notice side-studio">
        <Icon name={icons.mail}/>
        <span>
          <strong>"{turn_label(:studio, reader)}. "</strong>
          "The studio's clock is running on "
          <a href="#requests">{@unread.with_noun("unread answer", "unread answers")}</a>
          "."
        </span>
      </p>
    }
    if @stopped + @unread == 0 and is_late(project) {
      <p class="notice side-studio">
        <Icon name={icons.alarm_clock}/>
        <span>
          <strong>"{turn_label(:studio, reader)}. "</strong>
          "Delivery is overdue, and work hasn't stopped for the client."
        </span>
      </p>
    } else if @stopped + @unread == 0 {
      <p class="notice">
        <Icon name={icons.circle_check}/>
        <span>
          <strong>"Nobody is holding things up."</strong>
          if not project.open_requests.is_empty() {
            " Work goes on while the client answers "
            <a href="#requests">{project.open_requests.size.with_noun("request", "requests")}</a>
            "."
          }
        </span>
      </p>
    }
  </div>
}
