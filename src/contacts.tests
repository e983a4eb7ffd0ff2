import server/scenarios { TestClient, anonymous, checkpoint }
import ./account { mailed_code, signed_in }
import ./main { play }
import ./overviews
import ./people { id_of, invited }
import ./projects { two_weeks }
import ./reset

// Adds a newcomer to a project, and signs them in by their invitation.
pub fn added(studio: TestClient, project_id: Str, name: Name) -> TestClient {
  since = checkpoint()
  studio.send(Server.contacts.add(project_id, name, "{name}@example.com"))
  anonymous().send(Server.reset.set_password(mailed_code(name, since), "a-password"))
  signed_in(name)
}

// Returns Sam from the studio, Cleo from the client, and the id of their two-week project.
pub fn sam_and_cleo() -> (TestClient, TestClient, Text) {
  (sam, _) = invited("sam", :staff)
  id = sam.send(Server.projects.create(two_weeks()))
  cleo = added(sam, id, "cleo")
  (sam, cleo, id)
}

fn project_names(person: TestClient) -> List<Text> {
  person.send(Server.overviews.under_way()).map(it => Text(it.names.name))
}

test "a client sees the projects that they're on, for as long as they're on them" with scenarios {
  play(() => {
    (sam, cleo, brand) = sam_and_cleo()
    menu = sam.send(Server.projects.create(two_weeks(name: "Menu")))
    otto = added(sam, menu, "otto")
    expect project_names(cleo) == ["Brand refresh"] and project_names(otto) == ["Menu"]

    // Her address finds her account however it's typed, and she keeps her name.
    sam.send(Server.contacts.add(menu, "Someone else", "Cleo@Example.com"))
    expect project_names(cleo) == ["Brand refresh", "Menu"]
    expect cleo.send(Server.account.my_name()) == "cleo"

    sam.send(Server.contacts.remove(brand, id_of(sam, "cleo")))
    expect project_names(cleo) == ["Menu"] and project_names(sam) == ["Brand refresh", "Menu"]
  })
}

test "a client can't add or remove anyone" with scenarios {
  play(() => {
    (sam, cleo, id) = sam_and_cleo()
    expect cleo.send(Server.contacts.add(id, "Mal", "mal@example.com")) fails e
      and e.kind is :forbidden
    expect cleo.send(Server.contacts.remove(id, id_of(sam, "cleo"))) fails e
      and e.kind is :forbidden
  })
}

test "neither the studio's staff nor a disabled account can stand for the client" with scenarios {
  play(() => {
    (sam, _, id) = sam_and_cleo()
    expect sam.send(Server.contacts.add(id, "Sam", "sam@example.com")) fails e
      and e.message.contains("They work at the studio")
    sam.send(Server.people.set_disabled(invited("otto").1, true))
    expect sam.send(Server.contacts.add(id, "Otto", "otto@example.com")) fails e
      and e.message.contains("Their account is disabled")
  })
}
