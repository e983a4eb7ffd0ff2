// The studio's list of the weekdays on which it's closed.
import locale
import ../../src/days_off
import ./layout { Field, Shell }

view DaysOffScreen() at "/days-off" in Shell {
  live days = await Server.days_off.list()

  <title>"Days off"</title>
  <header>
    <hgroup>
      <h1>"Days off"</h1>
      <p>
        "A new project leaves these out of its working days. One that has started keeps the calendar that it was promised on, unless its client agrees to a change."
      </p>
    </hgroup>
  </header>
  <div class="columns">
    <div class="wide">
      if @days.is_empty() {
        <p class="empty">"None yet. Add this year's public holidays before you start a project."</p>
      }
      <ul class="list">
        for day in @days {
          <li>
            <div>{day.name} <small>{locale.date(day.date, :full)}</small></div>
            <button
              class="ghost"
              aria-label="Remove {day.name}"
              on.click={await Server.days_off.remove(day.date)}
            >
              "Remove"
            </button>
          </li>
        }
      </ul>
    </div>
    <form
      class="card"
      on.submit={
        await Server.days_off.add(form)
        form.reset()
      }
    >
      <Field label="Date" name="date" type="date" required/>
      <Field label="Occasion" name="name" required autocomplete="off"/>
      <button class="primary">"Add day off"</button>
    </form>
  </div>
}
