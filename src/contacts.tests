import tasks
import server/scenarios { TestClient, day, move_clock }
import ../share/turns { Action }
import ./account
import ./helpers/accounts { id_of, invited, signed_in }
import ./helpers/asking { act, ask, reply, thread }
import ./helpers/set_up { added, overview_of, sam_and_cleo, two_weeks }
import ./main { play }
import ./overviews
import ./people
import ./projects
import ./roles { Role }

fn project_names(person: TestClient) -> List<Text> {
  person.send(Server.overviews.under_way()).map(it => Text(it.names.name))
}

test "a client sees the projects that they're on, for as long as they're on them" with scenarios {
  play(() => {
    (sam, cleo, brand) = sam_and_cleo()
    menu = sam.send(Server.projects.create(two_weeks(name: "Menu")))
    otto = added(sam, menu, "otto")
    expect project_names(cleo) == ["Brand refresh"] and project_names(otto) == ["Menu"]

    // Her address finds her account however it's typed, and she keeps her name.
    sam.send(Server.contacts.add(menu, "Someone else", "Cleo@Example.com"))
    expect project_names(cleo) == ["Brand refresh", "Menu"]
    expect cleo.send(Server.account.my_name()) == "cleo"

    sam.send(Server.contacts.remove(brand, id_of(sam, "cleo")))
    expect project_names(cleo) == ["Menu"] and project_names(sam) == ["Brand refresh", "Menu"]
  })
}

test "a client can't add or remove anyone" with scenarios {
  play(() => {
    (sam, cleo, id) = sam_and_cleo()
    expect cleo.send(Server.contacts.add(id, "Mal", "mal@example.com")) fails e
      and e.kind is :forbidden
    expect cleo.send(Server.contacts.remove(id, id_of(sam, "cleo"))) fails e
      and e.kind is :forbidden
  })
}

test "neither the studio's staff nor a disabled account can stand for the client" with scenarios {
  play(() => {
    (sam, _, id) = sam_and_cleo()
    expect sam.send(Server.contacts.add(id, "Sam", "sam@example.com")) fails e
      and e.message.contains("They work at the studio")
    _ = invited("otto")
    sam.send(Server.people.set_disabled(id_of(sam, "otto"), true))
    expect sam.send(Server.contacts.add(id, "Otto", "otto@example.com")) fails e
      and e.message.contains("Their account is disabled")
  })
}

test "why someone can't be added doesn't depend on whether they've accepted" with scenarios {
  play(() => {
    ((sam, _, id), admin) = (sam_and_cleo(), signed_in("admin"))
    at_studio = "They work at the studio, so they can't answer for the client."
    (role, is_disabled, why) = each(
      (Role.client, true, "Their account is disabled. Enable it under People first."),
      (Role.staff, false, at_studio),
      (Role.staff, true, at_studio),
      (Role.admin, false, at_studio),
    )
    _ = invited("otto", role)
    admin.send(Server.people.invite("ivy", "ivy@example.com", role))
    for name in ["otto", "ivy"] {
      admin.send(Server.people.set_disabled(id_of(admin, name), is_disabled))
      for adder in [copy sam, copy admin] {
        for email in [
          "{name}@example.com",
          "{name.upper_ascii()}@Example.com",
          " {name}@example.com ",
        ] {
          expect adder.send(Server.contacts.add(id, "Someone", email)) fails e
            and (e.message, e.field) == (why, "email")
        }
      }
    }
  })
}

test "a project's only client can't be made staff until someone else can answer" with scenarios {
  play(() => {
    ((sam, _, id), admin) = (sam_and_cleo(), signed_in("admin"))
    ask(sam, id, "Logo files")
    hiring = Server.people.set_role(id_of(sam, "cleo"), each(Role.staff, Role.admin))
    expect admin.send(hiring) fails e and e.message.contains("Add someone else")
    expect contact_names(sam, id) == ["cleo"]

    otto = added(sam, id, "otto")
    admin.send(hiring)
    expect contact_names(sam, id) == ["otto"]
    reply(otto, id, 1)
  })
}

test "inviting a project's only client again can't make them staff either" with scenarios {
  play(() => {
    admin = signed_in("admin")
    id = admin.send(Server.projects.create(two_weeks()))
    admin.send(Server.contacts.add(id, "cleo", "cleo@example.com"))
    ask(admin, id, "Logo files", is_blocking: false)
    expect admin.send(Server.people.invite("cleo", "cleo@example.com", :staff)) fails e
      and e.message.contains("Add someone else")

    admin.send(Server.people.invite("cleo", "cleo@example.com", :client))
    expect contact_names(admin, id) == ["cleo"]
  })
}

test "an open request isn't left with only a disabled account to answer it" with scenarios {
  play(() => {
    (sam, _, id) = sam_and_cleo()
    _ = added(sam, id, "otto")
    ask(sam, id, "Logo files")
    sam.send(Server.people.set_disabled(id_of(sam, "otto"), true))
    removing = Server.contacts.remove(id, id_of(sam, "cleo"))
    expect sam.send(removing) fails e and e.message.contains("Add someone else")

    act(sam, id, 1, :withdraw)
    sam.send(removing)
    expect contact_names(sam, id) == ["otto"]
    expect sam.send(Server.contacts.remove(id, id_of(sam, "otto"))) fails e
      and e.message.contains("Add someone else")
  })
}

test "the studio can't start the client's clock while nobody could stop it" with scenarios {
  play(() => {
    (sam, cleo, id) = sam_and_cleo()
    ask(sam, id, "Logo files")
    ask(sam, id, "Photos", is_blocking: false)
    ask(sam, id, "Prices")
    reply(cleo, id, 1)
    sam.send(Server.people.set_disabled(id_of(sam, "cleo"), true))
    for (number, action) in [(1, Action.reopen), (2, :stop_work)] {
      expect act(sam, id, number, action, message: "Why") fails e
        and e.message.contains("Nobody could answer")
    }

    // They can still close a request.
    expect thread(sam, id, 3).entries.map(it => it.action) == [:post, :resume_work]
    for (number, action) in [(1, Action.accept), (2, :withdraw), (3, :withdraw)] {
      act(sam, id, number, action)
    }
  })
}

test "a client isn't charged for the days that the studio had shut them out" with scenarios {
  play(() => {
    (sam, _, id) = sam_and_cleo()
    ask(sam, id, "Logo files")
    move_clock(day)
    sam.send(Server.people.set_disabled(id_of(sam, "cleo"), true))
    move_clock(day * 7)
    sam.send(Server.people.set_disabled(id_of(sam, "cleo"), false))

    cleo = signed_in("cleo")
    expect overview_of(cleo, id).timeline.client_days == 1
    expect thread(cleo, id, 1).entries.map(it => "{it.author} {it.action.name}")
      == ["sam post", "sam resume_work"]
  })
}

fn contact_names(studio: TestClient, project_id: Str) -> List<Text> {
  overview_of(studio, project_id).contacts.map(it => it.name)
}

test "if one client is made staff while the other is taken off, one of them stays" with scenarios {
  play(() => {
    ((sam, _, id), admin) = (sam_and_cleo(), signed_in("admin"))
    _ = added(sam, id, "otto")
    ask(sam, id, "Logo files")
    (cleo_id, otto_id) = (id_of(sam, "cleo"), id_of(sam, "otto"))
    simulate(only: [], () => {
      replies = tasks.map_index(2, i => {
        if i == 0 {
          return admin.post_call(Server.people.set_role(cleo_id, :staff))
        }

        sam.post_call(Server.contacts.remove(id, otto_id))
      })

      expect replies.count(it => it.status() < 300) == 1
      expect replies.count(it => it.contains("Add someone else")) == 1
    })

    expect contact_names(sam, id).size == 1
  })
}
