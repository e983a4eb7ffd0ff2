// The form on which the studio proposes a change to its promise.
import icons { Icon }
import widgets/toasts
import ../../src/days_off { DayOff }
import ../../src/proposals
import ./draft_dialog { DraftDialog }
import ./layout { Field }
import ./words { full_date }

pub view NewProposalDialog(project_id: Text, on.close) {
  <DraftDialog
    label="Propose a change"
    form_id="new-proposal"
    question="Discard this proposal?"
    on.close={on.close()}
  >
    <form
      id="new-proposal"
      on.submit={
        // allow(unchecked-edit): the form only adds, and the listed days off are just suggestions.
        _ = await Server.proposals.propose(project_id, form)
        toasts.show("The proposal is with the client.", kind: :success)
        on.close()
      }
    >
      <h2>"Propose a change"</h2>
      <div>
        <label>"Reason" <textarea name="reason" rows="2" required autofocus></textarea></label>
      </div>
      <Field label="More working days" name="more_days" inputmode="numeric" autocomplete="off"/>
      <DaysOffFields project_id={project_id}/>
      <small class="muted">
        "Nothing changes until the client agrees. They have to do so before the first day off begins."
      </small>
      <footer>
        <button type="button" on.click={on.close()}>"Cancel"</button>
        <button class="primary">"Send proposal"</button>
      </footer>
    </form>
  </DraftDialog>
}

view DaysOffFields(project_id: Text) {
  var ticked: List<DayOff> = []
  var rows: List<Int> = []  // One for each date that's typed, and not ticked.
  var rows_added = 0
  live listed = Server.proposals.days_to_offer(project_id)
  live unticked = (@listed else []).filter(day => @ticked.all(it => it.date != day.date))

  // A ticked day stays even if it's no longer offered, so that it isn't dropped without a word.
  live offered = (@ticked + @unticked).sorted_by(day => day.date)

  <fieldset name="days_off">
    <legend>"New days off"</legend>
    for day in @offered {
      <label>
        <input
          type="checkbox"
          name="days_off"
          value="{day.date}"
          on.change={
            if checked { @ticked.push(day) } else { @ticked.retain(it => it.date != day.date) }
          }
        />
        <span>"{full_date(day.date)} " <span class="muted">{day.name}</span></span>
      </label>
    }
    for index, row in @rows key row {
      <div class="row" style.flex-wrap="nowrap">
        <input type="date" name="days_off" aria-label="Day off {index + 1}" required autofocus/>
        <button
          type="button"
          class="ghost"
          aria-label="Remove day off {index + 1}"
          on.click={@rows.retain(it => it != row)}
        >
          "Remove"
        </button>
      </div>
    }
    <div>
      <button
        type="button"
        on.click={
          @rows_added += 1
          @rows.push(@rows_added)
        }
      >
        <Icon name={icons.plus}/>"Add a date"
      </button>
    </div>
  </fieldset>
}
