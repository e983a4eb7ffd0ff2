// Taking the steps of a request, and reading its history.
import calls { Seen }
import time { Date }
import server/scenarios { TestClient }
import ../../share/turns { Action }
import ../request { Message, Title }
import ../requests { Files, NewRequest }
import ../threads { Thread }

pub fn no_files() -> Files { Files { files: [] } }

pub fn ask(studio: TestClient, project_id: Str, title: Title, is_blocking: Bool = true) {
  _ = studio.send(Server.requests.post(project_id, no_files(), NewRequest {
    title,
    message: "",
    is_blocking,
  }))
}

// Posts a request with work going on, and to stop on `date`.
pub fn ask_by(studio: TestClient, project_id: Str, date: Date, title: Title = "Menu copy") {
  wanted = NewRequest { title, message: "", is_blocking: false, stops_on: date }
  _ = studio.send(Server.requests.post(project_id, no_files(), wanted))
}

pub fn reply(client: TestClient, project_id: Str, number: Int, message: Message = "Here you are.") {
  client.send(Server.requests.answer(project_id, number, no_files(), message))
}

pub fn act(
  studio: TestClient,
  project_id: Str,
  number: Int,
  action: Action,
  message: Message = "",
) {
  seen = Seen.of(thread(studio, project_id, number).revision)
  studio.send(Server.requests.decide(seen, action, message))
}

pub fn thread(person: TestClient, project_id: Str, number: Int) -> Thread {
  copy person.send(Server.threads.list(project_id))[number - 1]
}

pub fn authors(reader: TestClient, project_id: Str) -> List<Text> {
  thread(reader, project_id, 1).entries.map(it => it.author)
}
