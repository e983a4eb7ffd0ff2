// The form on which the studio makes its promise.
import locale
import router
import time
import widgets/combobox { Option, SearchableSelect }
import widgets/dialog
import ../../src/projects
import ./layout { Field }
import ./words { zone_label }

pub view NewProjectDialog(on.close) {
  var today = locale.local_date(Clock.now()) else time.date(Clock.now())

  <dialog.Dialog aria-label="Start a project" on.close={on.close()}>
    <form
      on.submit={
        // allow(unchecked-edit): the form only suggests today's date and this device's zone.
        id = await Server.projects.create(form)
        router.push("/projects/{id}")
      }
    >
      <h2>"Start a project"</h2>
      <Field label="Project" name="name" required autofocus autocomplete="off"/>
      <Field label="Client" name="client" required autocomplete="off"/>
      <div class="columns" style.--column-width="9rem">
        <Field label="Starts on" name="start" type="date" value="{@today}" required/>
        <Field label="Working days" name="working_days" inputmode="numeric" required/>
      </div>
      <ZoneField/>
      <small class="muted">
        "The start and the time zone can't be changed later, and more days need the client's agreement. Weekends and the days off that are listed now aren't counted."
      </small>
      <footer>
        <button type="button" on.click={on.close()}>"Cancel"</button>
        <button class="primary">"Start project"</button>
      </footer>
    </form>
  </dialog.Dialog>
}

fn zone_option(zone: Str) -> Option { Option { value: zone, label: zone_label(zone) } }

view ZoneField() {
  var typed = ""
  live zones = Server.projects.zones(@typed)

  <div>
    <label>
      "The studio's time zone"
      <SearchableSelect
        name="zone"
        options={@zones.map(found => found.map(zone => zone_option(zone)))}
        initial={zone_option(locale.zone_name() else "UTC")}
        on.search={@typed = value}
        required
      />
    </label>
  </div>
}
