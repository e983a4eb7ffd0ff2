import calls
import json
import server/access_test { Customer }
import server/scenarios { TestClient, anonymous }
import server/two_worlds
import ./contacts
import ./helpers/accounts { id_of, invited, signed_in }
import ./helpers/asking { ask, ask_by, no_files, reply }
import ./helpers/calendar { march }
import ./helpers/proposing { agree_to, offer }
import ./helpers/set_up { added, sam_and_cleo, two_weeks }
import ./main { play }
import ./people
import ./projects
import ./proposals { NewProposal }
import ./requests { Files, NewRequest }

// This fails if a user can see or change what's another's, or use what's only for staff. It finds
// each export by itself. Those that are listed here are for everyone.
test "each route keeps users apart" with scenarios {
  set_time_limit(5m)
  access_test.run(play, set_up_users, [
    :shared("/_calls/account/join"),
    :shared("/_calls/reset/*"),
  ])
}

// The test above lets a `:shared` route send anything. This one plays a scene twice, changing only
// a secret, and fails if any route then sends an outsider something different.
test "neither a client nor a visitor can tell which address has been invited" with scenarios {
  set_time_limit(5m)
  two_worlds.run(play, worlds => {
    (admin, bo) = (signed_in("admin"), invited("bo"))
    _ = worlds.secretly_either(
      owner: admin,
      outsiders: [bo, anonymous()],
      () => admin.post_call(Server.people.invite("Ann", "ann@example.com", :client)),
      () => admin.post_call(Server.people.invite("Ann", "amy@example.com", :client)),
    )

    for outsider in [bo, anonymous()] {
      expect outsider.send(Server.projects.create(two_weeks(name: "ann@example.com"))) fails _
    }
  })
}

// `two_worlds` tries a route only once it has seen arguments that work.
fn decide_two_proposals(sam: TestClient, cleo: TestClient, project_id: Str) {
  offer(sam, project_id, more_days: 1)
  agree_to(cleo, project_id, 1)
  offer(sam, project_id, more_days: 1)
  cleo.send(Server.proposals.decline(project_id, 2, ""))
}

test "a client can't tell that another client's project exists" with scenarios {
  set_time_limit(5m)
  two_worlds.run(play, worlds => {
    (sam, cleo, own_id) = sam_and_cleo()
    ask(sam, own_id, "Logo files")
    starting = Server.projects.create(two_weeks(name: "Merger"))
    started =
      worlds.secretly(owner: sam, outsiders: [cleo, anonymous()], () => sam.post_call(starting))
    hidden_id = json.decode<Text>(started.body)
    reply(cleo, own_id, 1)
    decide_two_proposals(sam, cleo, own_id)
    for message in ["", "Here you are."] {
      expect reply(cleo, hidden_id, 1, message: message) fails e and e.kind is :not_found
      expect reply(anonymous(), hidden_id, 1, message: message) fails e and e.kind is :signed_out
    }
  })
}

test "a client can't tell what's been asked on another client's project" with scenarios {
  set_time_limit(5m)
  two_worlds.run(play, worlds => {
    (sam, cleo, own_id) = sam_and_cleo()
    menu = sam.send(Server.projects.create(two_weeks(name: "Menu")))
    _ = added(sam, menu, "otto")
    posting = Server.requests.post(menu, no_files(), NewRequest {
      title: "Prices",
      message: "",
      is_blocking: true,
    })

    _ = worlds.secretly(owner: sam, outsiders: [cleo, anonymous()], () => sam.post_call(posting))
    expect reply(cleo, menu, 1) fails e and e.kind is :not_found
    decide_two_proposals(sam, cleo, own_id)
  })
}

test "a client can't tell what's been proposed on another client's project" with scenarios {
  set_time_limit(5m)
  two_worlds.run(play, worlds => {
    (sam, cleo, own_id) = sam_and_cleo()
    menu = sam.send(Server.projects.create(two_weeks(name: "Menu")))
    _ = added(sam, menu, "otto")
    proposing = Server.proposals.propose(menu, NewProposal { reason: "Desserts", more_days: 2 })
    _ = worlds.secretly(owner: sam, outsiders: [cleo, anonymous()], () => sam.post_call(proposing))
    expect agree_to(cleo, menu, 1) fails e and e.kind is :not_found
    expect cleo.send(Server.proposals.decline(menu, 1, "")) fails e and e.kind is :not_found
    expect reply(cleo, menu, 1) fails e and e.kind is :not_found
    decide_two_proposals(sam, cleo, own_id)
  })
}

// The proofs in privacy.stet leave out people's names.
test "a client can't tell who is on another client's project" with scenarios {
  set_time_limit(5m)
  two_worlds.run(play, worlds => {
    (sam, cleo, own_id) = sam_and_cleo()
    ask(sam, own_id, "Logo files")
    menu = sam.send(Server.projects.create(two_weeks(name: "Menu")))
    adding = Server.contacts.add(menu, "Otto", "otto@example.com")
    _ = worlds.secretly(owner: sam, outsiders: [cleo, anonymous()], () => sam.post_call(adding))
    reply(cleo, own_id, 1)
    decide_two_proposals(sam, cleo, own_id)
  })
}

// What staff may use comes after `except`, so that a route that's added later is refused too.
const only_for_admins = """
  /_calls/people/* except /_calls/people/list /_calls/people/invite /_calls/people/withdraw
  /_calls/people/set_disabled
  """

// This is called for each of two users, on one server. If the test can't make an export work, it
// prints a line to add here, and a release waits for that.
fn set_up_users(name: Str) -> Customer {
  (user, signed_out, admin) = (invited(name), invited("old-{name}"), signed_in("admin"))
  expect signed_out.post("/_calls/sign_out", "").status() == 204
  (clerk, leaver) = (invited("clerk-{name}", :staff), invited("left-{name}", :staff))
  [current, finished] = ["Logo for {name}", "Menu for {name}"].map(title => {
    id = admin.send(Server.projects.create(two_weeks(name: title)))
    admin.send(Server.contacts.add(id, name, "{name}@example.com"))
    id
  }) else never

  // The user is their project's only client, so it takes someone else to be given a role.
  _ = invited("hired-{name}")
  (hired_id, leaver_id) = (id_of(admin, "hired-{name}"), id_of(admin, "left-{name}"))
  for role in [Role.staff, :admin] { admin.send(Server.people.set_role(hired_id, role)) }

  admin.send(Server.projects.deliver(finished))
  ask(admin, current, "Photos of {name}")
  ask_by(admin, current, march(31), title: "Menu copy for {name}")
  offer(admin, current, more_days: 2, reason: "More for {name}")
  files = Files {
    files: [
      calls.Upload {
        client_file_name: "{name}.txt",
        client_content_type: "text/plain",
        bytes: concat(["All about {name}"]),
      },
    ],
  }

  user.send(Server.requests.answer(current, 1, files, "Here is {name}."))
  Customer {
    people: [user],
    staff: [copy admin, copy clerk],  // They may see every user's data.
    staff_only: [
      "/_calls/people/*", "/_calls/contacts/*", "/_calls/projects/*", "/_calls/days_off/*",
      "/_calls/requests/post", "/_calls/requests/decide", "/_calls/proposals/propose",
      "/_calls/proposals/withdraw", "/_calls/proposals/days_to_offer",
    ],
    refused: [(signed_out, "/_calls/account/my_name"), (clerk, only_for_admins)],
    leavers: [(leaver, admin.new_call(Server.people.set_disabled(leaver_id, true)))],
  }
}
