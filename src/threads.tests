// A step keeps the name that its author had on taking it.
import calls { Edit }
import server/scenarios { TestClient, kill, set_peer, start, wait }
import ./account
import ./contacts { sam_and_cleo }
import ./main { play }
import ./overviews
import ./requests { ask, reply, thread }
import ./state { Name }
import ./turn_mail { mail_to }

with scenarios

pub fn rename(person: TestClient, name: Name) {
  _ = person.send(Server.account.rename(Edit.of(person.send(Server.account.my_name()), name)))
}

pub fn authors(reader: TestClient, project_id: Str) -> List<Text> {
  thread(reader, project_id, 1).entries.map(it => it.author)
}

test "a history keeps the names that people had, and a list of people has their new ones" {
  play(() => {
    (sam, cleo, id) = sam_and_cleo()
    rename(sam, "Sam")
    rename(cleo, "Cleo")
    ask(sam, id, "Logo")
    reply(cleo, id, 1)
    rename(cleo, "Cleo Marsh")
    reply(cleo, id, 1)
    rename(cleo, "Sam")
    if each(false, true) {
      kill()
      start([])
    }

    for reader in [copy sam, copy cleo] {
      expect authors(reader, id) == ["Sam", "Cleo", "Cleo Marsh"]
      expect reader.send(Server.overviews.one(id)).contacts.map(it => it.name) == ["Sam"]
    }
  })
}

test "mail that goes out late has the name that the step's author had" {
  play(() => {
    (sam, cleo, id) = sam_and_cleo()
    ask(sam, id, "Logo")
    mails = mail_to("sam", () => {
      set_peer("smtp", :down)
      reply(cleo, id, 1)
      rename(cleo, "Sam")
      set_peer("smtp", :ok)
      wait(5m)
    })

    expect mails.size == 1 and mails[0].starts_with("cleo has answered")
  })
}
