// Tells the studio by email that the client's clock isn't running, since none of them can sign in.
import server/backend { Tx }
import ./access { Viewer }
import ./notices { Letter }
import ./request { Request }
import ./state { State }

// Call this in the change that resumes work, or spends a date, for that reason. `requests.add_step`
// doesn't, since disabling adds its steps elsewhere. And with this on the path of every step, the
// prover couldn't show that a date's step keeps the rules.
pub fn queue(edit tx: Tx, project_id: Str, number: Int, request: Request) {
  for user_id in notices.staff_on(tx.members, request) {
    notices.add(edit tx, user_id, project_id, :stalled_clock(number, request.later.size))
  }
}

pub fn letter(db: State, viewer: Viewer, number: Int, step_index: Int) -> Letter {
  name = notices.one_line_name(access.project(db, viewer))
  request = access.request(db, viewer, number)
  why = if request.steps()[step_index].action == :miss_date {
    "Work didn't stop on its date, since none of their people could sign in."
  } else {
    "Work resumed when the last of their people who could sign in was disabled."
  }

  Letter {
    subject: "The client's clock isn't running on {name}",
    paragraphs: [
      "The client's clock isn't running for a request on {name}. {why}",
      request.title,
      "\"Stop work\" starts the clock once one of the client's people can sign in.",
    ],
    anchor: "request-{number}",
  }
}
