// A project's requests as both sides read them, with names in place of ids.
import server/backend { User }
import ../share/turns { Action, Standing }
import ./access { Viewer }
import ./account
import ./request { Request }
import ./state { NameTable, State }

// A request as someone saw it. Its history only grows, so the length tells whether it has changed.
pub data Revision { project_id: Text, number: Int, length: Int }

pub data Attachment { name: Text, is_picture: Bool }

pub data Entry {
  action: Action,
  is_blocking: Bool,
  author: Text,
  at: Moment,
  message: Text,
  files: List<Attachment>,
}

pub data Thread {
  revision: Revision,
  title: Text,
  standing: Standing,
  coming_stop: Moment?,
  entries: List<Entry>,
}

pub fn revision(viewer: Viewer, number: Int, request: Request) -> Revision {
  Revision { project_id: viewer.project_id(), number, length: request.later.size + 1 }
}

export query list(user: User, db: State, project_id: Text) -> List<Thread> {
  claim if succeeds {
    every thread in result {
      access.saved_request(db, project_id, thread.revision.number) is some(request)
        and has_saved_names(thread, request)
    }
  }

  viewer = access.viewer(db, user, project_id)
  threads_of(viewer, access.requests(db, viewer), db.names)
}

fn threads_of(viewer: Viewer, requests: Map<Int, Request>, names: NameTable) -> List<Thread> {
  requests.map((number, request) => Thread {
    revision: revision(viewer, number, request),
    title: request.title,
    standing: request.standing(),
    coming_stop: request.coming_stop(),
    entries: request.steps().map(step => Entry {
      action: step.action,
      is_blocking: step.standing.is_blocking,
      author: account.author_of(names, step),
      at: step.at,
      message: step.message,
      files: step.files.map(file => Attachment { name: file.name, is_picture: file.is_picture() }),
    }),
  })
}

// Each step that was saved with a name shows that name, whatever anyone is called now.
spec fn has_saved_names(thread: Thread, request: Request) -> Bool {
  thread.entries.size == request.later.size + 1 and every index in 0..thread.entries.size {
    if request.step(index).author_name is some(name) { thread.entries[index].author == name }
  }
}
