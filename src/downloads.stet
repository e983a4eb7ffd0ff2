// Sends an attached file to someone who may see its project.
import calls
import server/backend { Request, User }
import server/backend_uploads { SavedFile }
import server/http
import ./access
import ./state { database, State }

// `step` is a position in the request's history, and `index` is one among that step's files.
pub fn send(
  caller: http.SignedIn<Text>,
  edit out: http.Stream,
  request: Request,
  project_id: Str,
  number: Int,
  step: Int,
  index: Int,
) {
  folder = database.upload_folder()
  backend_uploads.send(request, caller, database.state(), folder, edit out, (db, user) => {
    find(db, user, project_id, number, step, index)
  })
}

pub fn find(
  db: State,
  user: User,
  project_id: Str,
  number: Int,
  step: Int,
  index: Int,
) -> SavedFile {
  steps = access.request(db, access.viewer(db, user, project_id), number).steps()
  steps.get(step)?.files.get(index) else fail calls.not_found("There's no such file.")
}
