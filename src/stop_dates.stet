// Stops work for a request when its date comes, though nobody has the page open.
import error
import server/backend { Tx }
import server/jobs
import ../share/turns { Action, Standing }
import ./access
import ./backdating
import ./requests
import ./stalled_clock_mail
import ./state { database, State }

// Runs until the server stops.
pub fn keep_dates() {
  jobs.when_due(
    database,
    db => db.requests.times(it => it.stops),
    (db, tx, key) => {
      keep_date(edit db, edit tx, key.0, key.1) catch e {
        fail error.other("work can't stop yet: {e}")
      }
    },
  )
}

// This is a step like any other, so one that runs late isn't backdated, and one that's refused
// because the server's clock is behind is tried again.
pub fn keep_date(edit db: State, edit tx: Tx, project_id: Str, number: Int) {
  spec is_due =
    (old tx).user_id == "" and access.date_has_come(old db, project_id, number, (old tx).now)

  // A date that has come is acted on, unless that step would be backdated.
  claim if is_due
      and access.may_take_step(old db, project_id, (old tx).now)
      and access.saved_request(old db, project_id, number)?.standing()
        == Standing { stage: :asked, is_blocking: false } {
    succeeds
      and access.saved_request(db, project_id, number) is some(request)
      and request.coming_stop() is none
      and request.standing().is_blocking
        == (old db).has_client_who_can_sign_in((old tx).members, project_id)
  }

  viewer = access.timekeeper(db, tx, project_id, number) else return
  backdating.check(access.record(db, viewer), tx.now)

  // It wouldn't be fair to start a clock that nobody can stop.
  action: Action = if db.has_client_who_can_sign_in(tx.members, project_id) {
    :stop_by_date
  } else {
    :miss_date
  }

  requests.add_step(edit db, edit tx, viewer, number, action, "", [])
  if action == :miss_date {
    stalled_clock_mail.queue(edit tx, project_id, number, access.request(db, viewer, number))
  }
}
