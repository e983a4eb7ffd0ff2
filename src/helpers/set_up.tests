// Setting up a project, and reading how it stands.
import time { Date }
import server/scenarios { TestClient, checkpoint }
import ../contacts
import ../overviews { Overview }
import ../projects { NewProject }
import ../state { Name }
import ./accounts { accept, invited, signed_in }
import ./calendar { march }
import ./mailbox { mailed_code }

// Ten working days, which end on Friday, March 12.
pub fn two_weeks(name: Name = "Brand refresh") -> NewProject {
  NewProject { name, client: "Fern Coffee", start: march(1), working_days: 10, zone: "UTC" }
}

// Adds a newcomer to a project, and returns the code in their invitation.
pub fn invite(studio: TestClient, project_id: Str, name: Name) -> Text {
  since = checkpoint()
  studio.send(Server.contacts.add(project_id, name, "{name}@example.com"))
  mailed_code(name, since)
}

// Returns a newcomer who has been added to a project, and has accepted.
pub fn added(studio: TestClient, project_id: Str, name: Name) -> TestClient {
  accept(invite(studio, project_id, name))
  signed_in(name)
}

// Returns Sam from the studio, Cleo from the client, and the id of their two-week project.
pub fn sam_and_cleo() -> (TestClient, TestClient, Text) {
  sam = invited("sam", :staff)
  id = sam.send(Server.projects.create(two_weeks()))
  cleo = added(sam, id, "cleo")
  (sam, cleo, id)
}

pub fn overview_of(reader: TestClient, project_id: Str) -> Overview {
  reader.send(Server.overviews.one(project_id))
}

// The client's days, and the delivery date.
pub fn figures(reader: TestClient, project_id: Str) -> (Int, Date) {
  timeline = overview_of(reader, project_id).timeline
  (timeline.client_days, timeline.due)
}

// Part of the reason for refusing to delete a project.
pub const shared_too_long = "24 hours"
