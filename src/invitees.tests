// A client's clock runs only while one of their people can sign in. Ivy has been invited, and
// hasn't accepted.
import calls { Seen }
import tasks
import server/scenarios { day, move_clock, stored_rows }
import ./contacts
import ./helpers/accounts { accept, id_of, invited, signed_in }
import ./helpers/asking { act, ask, reply, thread }
import ./helpers/calendar { march }
import ./helpers/mailbox { mail_to }
import ./helpers/set_up { figures, invite, overview_of, sam_and_cleo, two_weeks }
import ./main { play }
import ./people
import ./projects
import ./requests

with scenarios

const nobody_can_sign_in = "none of the client's people can sign in"

test "an invitee can be asked, but work can't stop for them until they've accepted" {
  play(() => {
    sam = invited("sam", :staff)
    id = sam.send(Server.projects.create(two_weeks()))
    code = invite(sam, id, "ivy")
    mails = mail_to("ivy", () => {
      expect ask(sam, id, "Logo") fails e and e.message.contains(nobody_can_sign_in)
    })

    expect mails.is_empty() and stored_rows("requests").is_empty()
    expect mail_to("ivy", () => ask(sam, id, "Logo", is_blocking: false)).size == 1
    expect thread(sam, id, 1).revision.number == 1 and stored_rows("requests").size == 1
    expect act(sam, id, 1, :stop_work) fails e and e.message.contains(nobody_can_sign_in)

    move_clock(day)
    accept(code)
    move_clock(day)
    act(sam, id, 1, :stop_work)
    move_clock(day * 2 + 8h)
    expect figures(sam, id) == (3, march(17))
  })
}

test "the last client who can sign in stays on a project until work has resumed" {
  play(() => {
    ((sam, _, id), admin) = (sam_and_cleo(), signed_in("admin"))
    _ = invite(sam, id, "ivy")
    ask(sam, id, "Logo")
    cleo_id = id_of(sam, "cleo")
    removing = Server.contacts.remove(id, cleo_id)
    expect sam.send(removing) fails e and e.message.contains("who can sign in")
    expect admin.send(Server.people.set_role(cleo_id, :staff)) fails e
      and e.message.contains("who can sign in")

    act(sam, id, 1, :resume_work)
    sam.send(removing)
    expect act(sam, id, 1, :stop_work) fails e and e.message.contains(nobody_can_sign_in)
  })
}

test "a blocking request that has been answered keeps her there too, until it's accepted" {
  play(() => {
    (sam, cleo, id) = sam_and_cleo()
    _ = invite(sam, id, "ivy")
    ask(sam, id, "Logo")
    reply(cleo, id, 1)
    removing = Server.contacts.remove(id, id_of(sam, "cleo"))
    expect sam.send(removing) fails e and e.message.contains("who can sign in")
    act(sam, id, 1, :accept)
    sam.send(removing)
  })
}

test "disabling the last client who can sign in resumes work, and accepting doesn't stop it" {
  play(() => {
    (sam, _, id) = sam_and_cleo()
    code = invite(sam, id, "ivy")
    ask(sam, id, "Logo")
    move_clock(day)
    sam.send(Server.people.set_disabled(id_of(sam, "cleo"), true))
    expect thread(sam, id, 1).entries.map(it => it.action) == [:post, :resume_work]

    move_clock(day)
    accept(code)
    move_clock(day * 2 + 8h)
    expect figures(sam, id) == (1, march(15))
  })
}

test "with only an invitee left, a request can be reopened just if it isn't blocking" {
  play(() => {
    (sam, cleo, id) = sam_and_cleo()
    _ = invite(sam, id, "ivy")
    ask(sam, id, "Logo")
    ask(sam, id, "Photos", is_blocking: false)
    for number in [1, 2] { reply(cleo, id, number) }
    sam.send(Server.people.set_disabled(id_of(sam, "cleo"), true))

    expect act(sam, id, 1, :reopen, message: "Why") fails e
      and e.message.contains(nobody_can_sign_in)
    act(sam, id, 2, :reopen, message: "Why")
    act(sam, id, 1, :accept)
  })
}

test "people who can't sign in can still be taken off, while no clock runs on the client" {
  play(() => {
    (sam, cleo, id) = sam_and_cleo()
    for name in ["ivy", "una"] { _ = invite(sam, id, name) }
    ask(sam, id, "Logo")
    reply(cleo, id, 1)
    sam.send(Server.people.set_disabled(id_of(sam, "cleo"), true))

    sam.send(Server.people.withdraw(id_of(sam, "una")))
    sam.send(Server.contacts.remove(id, id_of(sam, "cleo")))
    expect overview_of(sam, id).contacts.map(it => it.name) == ["ivy"]
  })
}

test "adding a disabled invitee says that they're disabled, and sends no invitation" {
  play(() => {
    (sam, _, id) = sam_and_cleo()
    _ = invite(sam, id, "ivy")
    sam.send(Server.people.set_disabled(id_of(sam, "ivy"), true))
    mails = mail_to("ivy", () => {
      expect sam.send(Server.contacts.add(id, "ivy", "ivy@example.com")) fails e
        and e.message == "Their account is disabled. Enable it under People first."
    })

    expect mails.is_empty()
  })
}

test "if work stops just as the last client who can sign in leaves, their clock doesn't run" {
  play(() => {
    ((sam, _, id), admin) = (sam_and_cleo(), signed_in("admin"))
    _ = invite(sam, id, "ivy")
    ask(sam, id, "Logo", is_blocking: false)
    (cleo_id, seen) = (id_of(sam, "cleo"), Seen.of(thread(sam, id, 1).revision))
    is_disabling = each(true, false)
    simulate(only: [], () => {
      were_saved = tasks.map_index(2, i => {
        response = match i {
          0 => sam.post_call(Server.requests.decide(seen, :stop_work, ""))
          _ if is_disabling => admin.post_call(Server.people.set_disabled(cleo_id, true))
          _ => admin.post_call(Server.contacts.remove(id, cleo_id))
        }

        response.status() < 300
      })

      expect if is_disabling { were_saved[1] } else { were_saved[0] != were_saved[1] }
      expect thread(sam, id, 1).standing.is_blocking != were_saved[1]
    })
  })
}
