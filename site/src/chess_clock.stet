// The two-sided clock. As in chess, a side's button is up while its time is running.
import ../../share/turns { Side }
import ../../src/overviews { Overview }
import ./turn { held_by }

pub view ChessClock(project: Overview) {
  <div class="clock" role="group" aria-label="The clock">
    <Face
      side={:client}
      name={project.names.client}
      days={project.timeline.client_days}
      is_running={held_by(project, :client) > 0}
    />
    <Face
      side={:studio}
      name="The studio"
      days={project.timeline.studio_days}
      is_running={held_by(project, :studio) > 0}
    />
  </div>
}

table what_it_counts(side: Side) -> Str {
  :client => "waiting on the client"
  :studio => "with an answer unread"
}

view Face(side: Side, name: Str, days: Int, is_running: Bool) {
  <div class="face side-{side.name}" class.running={is_running}>
    <p class="name">{name}</p>
    <p class="count">{days}</p>
    <p class="unit">"{if days == 1 { "day" } else { "days" }} {what_it_counts(side)}"</p>
    <p class="state">
      if is_running { "On the clock" } else { "Paused" }
    </p>
  </div>
}
