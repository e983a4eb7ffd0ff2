// A project at a glance.
import ../../share/turns { Side }
import ../../src/overviews { Overview }
import ./delivery { is_late, progress }
import ./turn { held_by, turn_label }
import ./words { days, short_date }

pub view ProjectCard(project: Overview, reader: Side) {
  live timeline = project.timeline

  <a class="card project" href="/projects/{project.id}">
    <div class="top">
      <div>
        <h2>{project.names.name}</h2>
        <p class="muted">{project.names.client}</p>
      </div>
      <div class="due">
        <strong>"Due {short_date(@timeline.due)}"</strong>
        <p class={if is_late(project) { "danger" } else { "muted" }}>
          {progress(project)}
        </p>
      </div>
    </div>
    <div class="mini-strip" aria-hidden="true">
      for day in @timeline.days { <span class="kind-{day.kind.name}"></span> }
    </div>
    <div class="row">
      <small class="tally">
        <span class="swatch kind-client"></span>"Client {days(@timeline.client_days)}"
      </small>
      <small class="tally">
        <span class="swatch kind-studio"></span>"Studio {days(@timeline.studio_days)}"
      </small>
      <div class="row end">
        for side in Side.all if held_by(project, side) > 0 {
          <span class="badge side-{side.name}">{turn_label(side, reader)}</span>
        }
      </div>
    </div>
  </a>
}
