// Projects that are some way along.
import server/scenarios { TestClient, day, move_clock }
import ../projects
import ../request { Title }
import ./asking { act, ask, reply }
import ./calendar { at, pass_to }
import ./set_up { sam_and_cleo }

// Plays the two-week project up to 9:00 on Tuesday, March 9. The studio worked on the 1st, and
// waited on the 2nd and 3rd. It has left an answer unread since the 4th, and has been waiting again
// since the 8th.
pub fn eventful_week() -> (TestClient, TestClient, Text) {
  (sam, cleo, id) = sam_and_cleo()
  move_clock(day)
  ask(sam, id, "Logo files")
  ask(sam, id, "Photos")
  move_clock(day * 2)
  reply(cleo, id, 1)
  act(sam, id, 2, :withdraw)
  move_clock(day * 4)
  ask(sam, id, "Menu copy")
  ask(sam, id, "Opening hours", is_blocking: false)
  move_clock(day)
  (sam, cleo, id)
}

// The first request stops work from 9:00 to 17:00, and is then accepted.
pub fn hold_up_a_day(
  sam: TestClient,
  cleo: TestClient,
  project_id: Str,
  title: Title = "Logo files",
) {
  ask(sam, project_id, title)
  move_clock(8h)
  reply(cleo, project_id, 1)
  act(sam, project_id, 1, :accept)
}

// The studio delivers on Tuesday, March 16 at 10:00, having posted no request. It's now the 19th.
pub fn delivered_late() -> (TestClient, TestClient, Text) {
  (sam, cleo, id) = sam_and_cleo()
  pass_to(at(16, 10))
  sam.send(Server.projects.deliver(id))
  pass_to(at(19, 10))
  (sam, cleo, id)
}
