import server/scenarios { day, move_clock }
import ./contacts
import ./helpers/accounts { id_of, invited, signed_in }
import ./helpers/calendar { march }
import ./helpers/mailbox { mail_to }
import ./helpers/proposing { agree_to, offer }
import ./helpers/set_up { added, figures, sam_and_cleo, two_weeks }
import ./main { play }
import ./people
import ./projects
import ./proposals

test "the client's people are mailed a proposal, and the proposer their decision" with scenarios {
  play(() => {
    (sam, cleo, id) = sam_and_cleo()
    link = "https://app.example/projects/{id}#proposal"
    expect mail_to("cleo", () => offer(sam, id, more_days: 3, days_off: [march(5), march(4)])) == [
      "sam proposes a change to the promise, for you to agree to or decline.\n\n3 more working days\nA day off on Thu, Mar 4, 2027\nA day off on Fri, Mar 5, 2027\n\nPackaging added\n\n{link}-1",
    ]
    expect mail_to("sam", () => cleo.send(Server.proposals.decline(id, 1, "Too long"))) == [
      "cleo has declined a change to the promise.\n\n3 more working days\nA day off on Thu, Mar 4, 2027\nA day off on Fri, Mar 5, 2027\n\nToo long\n\n{link}-1",
    ]

    _ = added(sam, id, "lee")
    expect mail_to("lee", () => offer(sam, id, more_days: 1)).size == 1
    expect mail_to("sam", () => agree_to(cleo, id, 2))
      == ["cleo has agreed to a change to the promise.\n\n1 more working day\n\n{link}-2"]
  })
}

test "nobody else is mailed about a proposal, and nobody about one that's refused" with scenarios {
  play(() => {
    (sam, cleo, id) = sam_and_cleo()
    _ = added(sam, sam.send(Server.projects.create(two_weeks(name: "Menu"))), "otto")
    expect mail_to(each("otto", "admin"), () => {
      offer(sam, id, more_days: 1)
      agree_to(cleo, id, 1)
    }).is_empty()

    offer(sam, id, more_days: 1)
    expect mail_to(each("cleo", "sam"), () => {
      sam.send(Server.proposals.withdraw(id, 2))
      expect agree_to(cleo, id, 2) fails _
      expect offer(sam, id, days_off: [march(6)]) fails _
    }).is_empty()
  })
}

test "all of the staff hear of a decision if the proposer has left" with scenarios {
  play(() => {
    ((sam, cleo, id), admin, _) = (sam_and_cleo(), signed_in("admin"), invited("sue", :staff))
    offer(sam, id, more_days: 1)
    if each(true, false) {
      admin.send(Server.people.set_disabled(id_of(admin, "sam"), true))
    } else {
      admin.send(Server.people.set_role(id_of(admin, "sam"), :client))
    }

    (name, mails) = each(("admin", 1), ("sue", 1), ("sam", 0), ("cleo", 0))
    expect mail_to(name, () => agree_to(cleo, id, 1)).size == mails
  })
}

test "a proposal keeps nobody on a project, and whoever is added is mailed it" with scenarios {
  play(() => {
    ((sam, cleo, id), otto) = (sam_and_cleo(), invited("otto"))
    offer(sam, id, more_days: 1)
    sam.send(Server.contacts.remove(id, id_of(sam, "cleo")))
    expect agree_to(cleo, id, 1) fails e and e.kind is :not_found

    mails = mail_to("otto", () => sam.send(Server.contacts.add(id, "otto", "otto@example.com")))
    expect mails.size == 1 and mails[0].contains("1 more working day\n\nPackaging added")
    agree_to(otto, id, 1)
    expect figures(otto, id) == (0, march(15))
  })
}

test "a client who is enabled is mailed a proposal only if it's still waiting" with scenarios {
  play(() => {
    (sam, cleo, id) = sam_and_cleo()
    offer(sam, id, more_days: 1)
    agree_to(cleo, id, 1)
    offer(sam, id, days_off: [march(3)])
    sam.send(Server.people.set_disabled(id_of(sam, "cleo"), true))
    (days_later, mails) = each((1, 1), (2, 0))
    move_clock(day * days_later)
    enabling = Server.people.set_disabled(id_of(sam, "cleo"), false)
    expect mail_to("cleo", () => sam.send(enabling)).size == mails
  })
}
