// The forms and buttons by which each side takes its turn.
import calls
import widgets/dialog
import widgets/toasts
import ../../src/requests
import ../../src/threads { Thread }
import ./draft_dialog { DraftDialog }
import ./file_picker { FilePicker, Picked, files_of }
import ./layout { Field }
import ./words { zone_label }

pub view NewRequestDialog(project_id: Text, zone: Str, on.close) {
  var picked: List<Picked> = []

  <DraftDialog
    label="Ask the client"
    form_id="new-request"
    question="Discard this request?"
    has_files={not @picked.is_empty()}
    on.close={on.close()}
  >
    <form
      id="new-request"
      on.submit={
        number = await Server.requests.post(project_id, files_of(@picked), form)
        toasts.show("Request #{number} is with the client.", kind: :success)
        on.close()
      }
    >
      <h2>"Ask the client"</h2>
      <Field label="What do you need?" name="title" required autofocus autocomplete="off"/>
      <FilePicker picked={edit @picked}>
        <label>"Details" <textarea name="message" rows="3"></textarea></label>
      </FilePicker>
      <label>
        <input type="checkbox" role="switch" name="is_blocking"/> "Work has stopped for this"
      </label>
      <small class="muted">
        "If it has, the client's clock starts now. A request can't be backdated or edited."
      </small>
      <Field label="Work stops on" name="stops_on" type="date" aria-describedby="stops-on-hint"/>
      <small class="muted" id="stops-on-hint">
        "Optional, if work goes on for now. Unless the client has answered, it stops at 9:00 that day, {zone_label(zone)} time."
      </small>
      <footer>
        <button type="button" on.click={on.close()}>"Cancel"</button>
        <button class="primary">"Post request"</button>
      </footer>
    </form>
  </DraftDialog>
}

pub view AnswerForm(thread: Thread) {
  live revision = thread.revision
  live is_owed = thread.standing.stage == :asked
  var picked: List<Picked> = []

  <form
    on.submit={
      sent = files_of(@picked)
      await Server.requests.answer(@revision.project_id, @revision.number, sent, form)
      form.reset()
      @picked.retain(it => not sent.has(it.file))  // More may have been attached meanwhile.
      toasts.show("Sent. It's the studio's turn.", kind: :success)
    }
  >
    <FilePicker picked={edit @picked}>
      <textarea
        name="message"
        rows="2"
        aria-label="Your answer to {thread.title}"
        placeholder={if @is_owed { "Write your answer" } else { "Anything to add?" }}
      ></textarea>
    </FilePicker>
    <footer>
      <button class.primary={@is_owed} aria-label="Send answer to {thread.title}">
        "Send answer"
      </button>
    </footer>
  </form>
}

// The studio's buttons while it's the client's turn.
pub view WaitingButtons(thread: Thread) {
  live decision = calls.deciding_on(thread.revision)

  fn withdraw() {
    detail = "It can't be opened again. The days that it has cost so far still count."
    if await dialog.confirm("Withdraw “{thread.title}”?", detail: detail, accept: "Withdraw it") {
      await Server.requests.decide(@decision.seen, :withdraw, "")
    }
  }

  <div class="row">
    if thread.standing.is_blocking {
      <button
        aria-label="Resume work without {thread.title}"
        on.click={await Server.requests.decide(@decision.seen, :resume_work, "")}
      >
        "Resume work"
      </button>
    } else {
      <button
        aria-label="Stop work for {thread.title}"
        on.click={await Server.requests.decide(@decision.seen, :stop_work, "")}
      >
        "Stop work"
      </button>
    }
    <button class="ghost" aria-label="Withdraw {thread.title}" on.click={await withdraw()}>
      "Withdraw"
    </button>
  </div>
}

// This view appears with the answer, so only what the client adds afterward counts as a change that
// the studio may have missed.
pub view Review(thread: Thread) {
  live decision = calls.deciding_on(thread.revision)
  var is_reopening = false

  if @is_reopening {
    <form
      on.submit={
        await Server.requests.decide(@decision.seen, :reopen, form)
        @is_reopening = false
      }
    >
      <div>
        <label>
          "What's still missing?" <textarea name="message" rows="2" required autofocus></textarea>
        </label>
      </div>
      <footer>
        <button type="button" on.click={@is_reopening = false}>"Cancel"</button>
        <button class="primary">"Reopen request"</button>
      </footer>
    </form>
  } else {
    <div class="row">
      <button
        class="primary"
        aria-label="Accept answer to {thread.title}"
        on.click={
          await Server.requests.decide(@decision.seen, :accept, "")
          toasts.show("Accepted. The request is closed.", kind: :success)
        }
      >
        "Accept answer"
      </button>
      <button aria-label="Reopen {thread.title}" on.click={@is_reopening = true}>"Reopen…"</button>
    </div>
  }
}
