import server/scenarios { day, kill, move_clock, start }
import ./contacts
import ./helpers/accounts { id_of, invited, signed_in }
import ./helpers/asking { act, ask, ask_by, reply }
import ./helpers/calendar { march }
import ./helpers/mailbox { mail_to }
import ./helpers/set_up { added, sam_and_cleo, two_weeks }
import ./main { play }
import ./people
import ./projects { NewProject }

test "each side is mailed when it becomes their turn, and not otherwise" with scenarios {
  play(() => {
    (sam, cleo, id) = sam_and_cleo()
    link = "https://app.example/projects/{id}#request-1"
    expect mail_to("cleo", () => ask(sam, id, "Logo"))
      == ["sam needs something from you, and work has stopped until you answer.\n\nLogo\n\n{link}"]
    expect mail_to("cleo", () => reply(cleo, id, 1)).is_empty()
    expect mail_to("cleo", () => act(sam, id, 1, :reopen, message: "Too small."))[0]
      .contains("Too small.")
    expect mail_to("sam", () => reply(cleo, id, 1))
      == ["cleo has answered, so the studio's clock is running.\n\nLogo\n\nHere you are.\n\n{link}"]
    expect mail_to("cleo", () => act(sam, id, 1, :accept)).is_empty()
  })
}

test "no mail goes to another client, or to someone who has been disabled" with scenarios {
  play(() => {
    (sam, _, id) = sam_and_cleo()
    _ = added(sam, sam.send(Server.projects.create(two_weeks(name: "Menu"))), "otto")
    _ = added(sam, id, "lee")
    sam.send(Server.people.set_disabled(id_of(sam, "lee"), true))
    expect mail_to(each("otto", "lee"), () => ask(sam, id, "Logo")).is_empty()
  })
}

test "a client who takes over a project is told what's waiting for them" with scenarios {
  play(() => {
    ((sam, cleo, id), _) = (sam_and_cleo(), invited("otto"))
    for title in ["Logo", "Photos", "Prices", "Hours"] { ask(sam, id, title) }
    act(sam, id, 2, :resume_work)
    act(sam, id, 3, :withdraw)
    reply(cleo, id, 4)

    adding = Server.contacts.add(id, "otto", "otto@example.com")
    link = "https://app.example/projects/{id}#request"
    expect mail_to("otto", () => sam.send(adding)).sorted() == [
      "sam needs something from you, and is working on meanwhile.\n\nPhotos\n\n{link}-2",
      "sam needs something from you, and work has stopped until you answer.\n\nLogo\n\n{link}-1",
    ]

    expect mail_to("otto", () => sam.send(adding)).is_empty()
  })
}

test "the studio hears of an answer even if whoever asked has left" with scenarios {
  play(() => {
    ((sam, cleo, id), admin) = (sam_and_cleo(), signed_in("admin"))
    ask(sam, id, "Logo")
    ask(sam, id, "Photos")
    expect mail_to("admin", () => reply(cleo, id, 1)).is_empty()

    admin.send(Server.people.set_disabled(id_of(admin, "sam"), true))
    admin.send(Server.people.invite("newcomer", "newcomer@example.com", :staff))
    (name, mails) = each(("admin", 1), ("newcomer", 0), ("cleo", 0))
    expect mail_to(name, () => reply(cleo, id, 2)).size == mails
  })
}

// ## A request's date

test "mail says when work stops, in the project's time zone" with scenarios {
  play(() => {
    sam = invited("sam", :staff)
    (zone, place) = each(("UTC", "UTC"), ("America/New_York", "America/New York"))
    id = sam.send(Server.projects.create(NewProject { ..two_weeks(), zone }))
    (_, _) = (added(sam, id, "cleo"), invited("otto"))
    expected = [
      "sam needs something from you, and is working on meanwhile.\n\nMenu copy\n\nWork stops on Thu, Mar 4, 2027 at 9:00, {place} time, unless you've answered by then.\n\nhttps://app.example/projects/{id}#request-1",
    ]

    expect mail_to("cleo", () => ask_by(sam, id, march(4))) == expected
    expect mail_to("otto", () => sam.send(Server.contacts.add(id, "otto", "otto@example.com")))
      == expected
  })
}

test "no mail gives a date that's spent" with scenarios {
  play(() => {
    ((sam, cleo, id), _) = (sam_and_cleo(), invited("otto"))
    for title in ["Logo", "Photos"] { ask_by(sam, id, march(4), title: title) }
    mails = mail_to("sam", () => reply(cleo, id, 1))
      + mail_to("cleo", () => act(sam, id, 1, :reopen, message: "Too small."))
      + mail_to("cleo", () => act(sam, id, 2, :stop_work))
    act(sam, id, 2, :resume_work)
    caught_up = mail_to("otto", () => sam.send(Server.contacts.add(id, "otto", "otto@example.com")))
    expect (mails + caught_up).map(it => it.contains("Work stops")) == List.filled(5, false)
  })
}

test "a mail that's held up until after the date doesn't say that it's still to come"
    with scenarios {
  play(() => {
    (sam, _, id) = sam_and_cleo()
    ask_by(sam, id, march(4))
    kill()
    move_clock(day * 4)
    expect mail_to("cleo", () => start([])).map(it => it.contains("Work stops")) == [false, false]
  })
}
