// These tests break each rule in `State.rules` on purpose. The mutations never do, so nothing else
// would notice if a rule were weakened or removed.
import system
import time
import ../share/turns { Action }
import ./helpers/histories { played }
import ./promise { Change }
import ./proposal { Decision, Ending }
import ./stamp { Stamp }

const now = Moment.from_seconds(1_800_000_000)

fn logo() -> Project {
  original_promise = Promise { start: time.date(now), working_days: 10, zone: "UTC" }
  Project { name: "Logo", client: "Fern Coffee", original_promise }
}

fn put_project(edit db: State, project: Project) {
  db.projects.put("logo", Private("logo", project))
}

fn asked() -> Request { played(now, false, []) }
fn answered() -> Request { played(now - 48h, true, [(:answer, now - 24h)]) }

// The answered request, with one more step that's taken now.
fn answered_then(action: Action) -> Request {
  played(now - 48h, true, [(:answer, now - 24h), (action, now)])
}

fn put_request(edit db: State, number: Int, request: Request) {
  db.requests.put(("logo", number), Private("logo", request))
}

fn put_proposal(edit db: State, number: Int, proposal: Proposal) {
  db.proposals.put(("logo", number), Private("logo", proposal))
}

// All but the last two are on the project.
type Client =
  | without_account  // An account's id can't be chosen, and this lets Cleo's be "cleo".
  | active
  | invited
  | disabled
  | made_staff
  | not_added
  | removed

// Returns their id.
fn add_client(
  edit db: State,
  edit tx: saved_state.Tx,
  name: Name,
  client: Client,
) -> ignorable Text {
  password = if client == :invited { members.no_password() } else { chosen_password() }
  id = if client == :without_account {
    name.lower_ascii()
  } else {
    members.add_account(edit tx, "{name}@example.com", password, database).to_member().id
  }

  permission = members.allowed_by_app()
  match client {
    :disabled => members.disable(edit tx, id, permission, database)
    :made_staff => members.set_role(edit tx, id, Role.staff.rank(), permission, database)
    :removed => members.remove_account(edit tx, id, permission, database)
    else => {}
  }

  db.names.put(id, name)
  if client is not :not_added | :removed { db.contacts.put(("logo", id), Contact {}) }
  id
}

fn cleos_id(db: State) -> Text {
  db.names.all().keys().first_where(id => db.names.get(id) == "Cleo") else panic("she has a name")
}

fn take_cleo_off(edit db: State) { db.contacts.remove(("logo", cleos_id(db))) }

// Hashing a password takes an open store.
fn chosen_password() -> members.PasswordHash {
  with Fs, Disk, FileInfo, FileControl = system.FakeDisk() {
    with saved_state.Store = database.open_in("data", store_options) {
      members.hash_password("a-password", database)
    }
  }
}

fn rule_broken(before: State, after: State, edit tx: saved_state.Tx) -> Text? {
  saved_state.run_rules(before, after, edit tx)
  tx.broken_rule.map(rule => "{rule.text()}")
}

// Returns the name of the rule that `user_id` would break by this edit to the project. Sam works at
// the studio, Cleo and Otto are from the client, and anyone else is a stranger.
fn broken_by(
  user_id: Str,
  project: Project = logo(),
  request: Request? = answered(),
  proposal: Proposal? = none,
  shared_at: Moment? = none,
  cleo: Client = :without_account,
  otto: Client = :active,
  make_edit: fn(edit State),
) -> Text? {
  role = if user_id == "sam" { Role.staff } else { Role.client }
  var before = State {}, tx = saved_state.fake_tx(user_id, now, role.rank())
  put_project(edit before, project)
  if request is some(first) { put_request(edit before, 1, first) }
  if proposal is some(first) { put_proposal(edit before, 1, first) }
  if shared_at is some(at) { before.shared_at.put("logo", at) }
  before.names.put("sam", "Sam")
  add_client(edit before, edit tx, "Cleo", cleo)
  add_client(edit before, edit tx, "Otto", otto)
  var after = copy before
  make_edit(edit after)
  rule_broken(before, after, edit tx)
}

test "only staff can set someone else's name" {
  expect broken_by(each("cleo", "sam"), db => db.names.put("cleo", "Cleo Marsh")) is none
  expect broken_by("mal", db => db.names.put("cleo", "Cleo Marsh")) is not none
}

test "only the studio sets up projects" {
  renamed = Project { ..logo(), name: "Wordmark" }
  expect broken_by("sam", db => put_project(edit db, renamed)) is none
  expect broken_by("cleo", db => put_project(edit db, renamed))
    == "only the studio sets up projects"
  expect broken_by("mal", db => db.contacts.put(("logo", "mal"), Contact {}))
    == "only the studio sets up projects"
  expect broken_by("cleo", db => db.shared_at.put("logo", now))
    == "only the studio sets up projects"
  expect broken_by("cleo", db => db.days_off.put(time.date(now), "Nap"))
    == "only the studio sets up projects"
}

test "the original promise never changes" {
  was = logo().original_promise
  original_promise = each(
    Promise { ..was, working_days: 11 },
    Promise { ..was, start: time.date(now + 24h) },
    Promise { ..was, zone: "Asia/Tokyo" },
    Promise { ..was, days_off: [was.start] },
  )
  expect broken_by("sam", db => put_project(edit db, Project { ..logo(), original_promise }))
    == "the original promise never changes"
}

test "what's been said stays said" {
  var reworded = answered_then(:accept)
  expect broken_by("sam", db => put_request(edit db, 1, reworded)) is none
  match each(0..5) {
    0 => reworded.title = "Something else"
    1 => reworded.posted.at = now - 96h
    2 => reworded.later[0].author_name = "Sam"
    3 => reworded.stops_at = now + 24h
    else => reworded.later[0].at = now
  }

  expect broken_by("sam", db => put_request(edit db, 1, reworded)) == "what's been said stays said"
  expect broken_by("sam", db => db.requests.remove(("logo", 1))) == "what's been said stays said"
}

test "a client adds only so much in one turn" {
  [full, overfull] = [50, 51].map(count => List.filled(count, (Action.answer, now))) else never
  expect broken_by(
    "cleo",
    request: played(now, true, full[1..]),
    db => put_request(edit db, 1, played(now, true, full)),
  ) is none
  expect broken_by(
    "cleo",
    request: played(now, true, full),
    db => put_request(edit db, 1, played(now, true, overfull)),
  ) == "a client adds only so much in one turn"

  // The studio can still close one that grew before there was a limit.
  accepted = played(now, true, overfull + [(:accept, now)])
  expect broken_by(
    "sam",
    request: played(now, true, overfull),
    db => put_request(edit db, 1, accepted),
  ) is none
}

test "no step is backdated, or in another's name" {
  rule = "no step is backdated, or in another's name"
  expect broken_by("sam", db => put_request(edit db, 2, played(now, true, []))) is none
  expect broken_by("sam", db => put_request(edit db, 2, played(now - 1s, true, []))) == rule

  var forged = answered_then(:accept)
  match each(0..4) {
    0 => forged.later[1].at = now - 1h
    1 => forged.later[1].author_id = "sue"
    2 => forged.later[1].author_name = "Sue"
    else => forged.later[1].author_name = none
  }

  expect broken_by("sam", db => put_request(edit db, 1, forged)) == rule
}

test "steps come in order of time" {
  posted_at = each(now, now + 1ms)
  first = played(posted_at, false, [])
  (user_id, number, request) = each(
    ("sam", 1, played(posted_at, false, [(:stop_work, now)])),
    ("cleo", 1, played(posted_at, false, [(:answer, now)])),
    ("sam", 2, played(now, true, [])),
  )

  broken = broken_by(user_id, request: first, db => put_request(edit db, number, request))
  expect if posted_at > now { broken == "steps come in order of time" } else { broken is none }
}

test "steps come in turn, and reopening takes a reason" {
  var reopened = answered_then(:reopen)
  expect broken_by("sam", db => put_request(edit db, 1, reopened)) is none
  if each(true, false) {
    reopened.later[1].message = " "
  } else {
    reopened.later[1].action = :stop_work
  }

  expect broken_by("sam", db => put_request(edit db, 1, reopened))
    == "steps come in turn, and reopening takes a reason"
}

test "only the client answers, and only the studio decides" {
  rule = "only the client answers, and only the studio decides"
  expect broken_by("cleo", db => put_request(edit db, 1, answered_then(:answer))) is none
  expect broken_by("cleo", db => {
    var accepted = answered_then(:accept)
    accepted.later[1].author_id = "cleo"
    accepted.later[1].author_name = "Cleo"
    put_request(edit db, 1, accepted)
  }) == rule

  (impostor, name) = each(("sam", "Sam"), ("mal", ""))
  var by_impostor = answered_then(:answer)
  by_impostor.later[1].author_id = impostor
  by_impostor.later[1].author_name = name
  expect broken_by(impostor, db => put_request(edit db, 1, by_impostor)) == rule
}

fn dated(stops_at: Moment?, steps: [(Action, Moment)]) -> Request {
  Request { ..played(now - 48h, false, steps), stops_at }
}

// The rule that's broken by taking `action` now, after the `earlier` steps. "" is no caller.
fn broken_by_date(
  action: Action,
  stops_at: Moment?,
  earlier: List<Action> = [],
  user_id: Str = "",
) -> Text? {
  steps = earlier.map(it => (it, now - 1h))
  var next = dated(stops_at, steps + [(action, now)])
  next.later[steps.size].author_id = user_id
  next.later[steps.size].author_name = match user_id {
    "sam" => "Sam"
    "cleo" => "Cleo"
    else => ""
  }

  broken_by(user_id, request: dated(stops_at, steps), db => put_request(edit db, 1, next))
}

test "a date stops work only once it has come, and never after another step" {
  rule = "a date stops work only once it has come, and never after another step"
  action = each(Action.stop_by_date, :miss_date)
  expect broken_by_date(action, now) is none and broken_by_date(action, now - 24h) is none
  expect broken_by_date(action, now + 1ms) == rule and broken_by_date(action, none) == rule
  expect broken_by_date(action, now, earlier: [:answer, :reopen]) == rule
  expect broken_by_date(action, now, earlier: [:stop_work, :resume_work]) == rule
  expect broken_by_date(action, now, earlier: [:stop_by_date, :resume_work]) == rule
  expect broken_by_date(action, now, earlier: [:miss_date]) == rule

  blocking = Request { ..played(now, true, []), stops_at: now + 24h }
  expect broken_by("sam", db => put_request(edit db, 2, blocking)) == rule
}

test "nobody takes a date's step, and a change that has no caller takes no other" {
  rule = "only the client answers, and only the studio decides"
  expect broken_by_date(:stop_by_date, now, user_id: each("sam", "cleo")) == rule
  expect broken_by_date(each(Action.stop_work, :withdraw, :answer), now) == rule
}

fn delivered(at: Moment) -> Project { Project { ..logo(), delivered_at: at } }
fn withdrawn(at: Moment) -> Request { played(now - 48h, true, [(:withdraw, at)]) }

test "a delivery isn't backdated or undone" {
  rule = "a delivery isn't backdated or undone"
  expect broken_by("sam", request: withdrawn(now), db => put_project(edit db, delivered(now)))
    is none
  expect broken_by("sam", db => put_project(edit db, delivered(now - 1h))) == rule
  changed = each(logo(), delivered(now))
  expect broken_by("sam", project: delivered(now - 1h), db => put_project(edit db, changed)) == rule
}

test "a project is delivered only after its requests have closed" {
  request = each(asked(), answered(), withdrawn(now + 1ms))
  expect broken_by("sam", request: request, db => put_project(edit db, delivered(now)))
    == "a project is delivered only after its requests have closed"
}

test "a project that has requests isn't deleted" {
  expect broken_by("sam", db => db.projects.remove("logo"))
    == "a project that has requests isn't deleted"
}

// The rule that Sam breaks by this edit, on a project that has no requests, and no client but Cleo.
fn broken_in_sharing(cleo: Client, shared_at: Moment?, make_edit: fn(edit State)) -> Text? {
  broken_by("sam", request: none, shared_at: shared_at, cleo: cleo, otto: :not_added, make_edit)
}

test "a project isn't deleted from 24 hours after its first client was added" {
  (cleo, shared_at, stays) = each<(Client, Moment?, Bool)>(
    (:not_added, none, false),
    (:active, now - 24h + 1ms, false),
    (:active, now - 24h, true),
    (:not_added, now - 24h, true),
    (:active, none, true),
  )
  broken = broken_in_sharing(cleo, shared_at, db => {
    take_cleo_off(edit db)
    db.shared_at.remove("logo")
    db.projects.remove("logo")
  })

  rule = "a project isn't deleted from 24 hours after its first client was added"
  expect if stays { broken == rule } else { broken is none }
}

test "a project's first client is dated for good" {
  rule = "a project's first client is dated for good"
  for at in [now, now + 1ms] {
    broken = broken_in_sharing(:not_added, none, db => {
      db.contacts.put(("logo", cleos_id(db)), Contact {})
      db.shared_at.put("logo", at)
    })

    expect if at == now { broken is none } else { broken == rule }
  }

  expect broken_in_sharing(:not_added, now - 1h, db => db.shared_at.remove("logo")) == rule
  for saved in [some(now - 1h), none] {
    expect broken_in_sharing(:active, saved, db => db.shared_at.put("logo", now)) == rule
  }

  // An older project's only client is all that says that it has had one.
  expect broken_in_sharing(:active, none, take_cleo_off) == rule
}

test "nothing is added after delivery" {
  expect broken_by(
    "sam",
    project: delivered(now - 1h),
    db => put_request(edit db, 2, played(now, true, [])),
  ) == "nothing is added after delivery"
}

// ## Who is left to answer

// Saves the first request's next step, or else a second request.
fn put_latest(edit db: State, request: Request) {
  put_request(edit db, if request.later.is_empty() { 2 } else { 1 }, request)
}

test "a project that has requests has someone from the client" {
  closed = withdrawn(now)
  for otto in [Client.active, :disabled] {
    expect broken_by("sam", request: closed, otto: otto, take_cleo_off) is none
  }

  rule = "a project that has requests has someone from the client"
  for otto in [Client.made_staff, :removed] {
    expect broken_by("sam", request: closed, otto: otto, take_cleo_off) == rule
    expect broken_by("sam", request: closed, otto: otto, db => put_latest(edit db, asked())) == rule
  }
}

test "the client's turn isn't left to nobody" {
  (otto, rule) =
    each<(Client, Text?)>((:active, none), (:disabled, "the client's turn isn't left to nobody"))
  for (request, next) in [
    (asked(), asked()),
    (asked(), played(now, false, [(:stop_work, now)])),
    (answered(), answered_then(:reopen)),
  ] {
    expect broken_by("sam", request: request, otto: otto, db => put_latest(edit db, next)) == rule
  }

  expect broken_by("sam", request: asked(), otto: otto, take_cleo_off) == rule
}

test "a blocking request has a client who can sign in" {
  rule: Text = "a blocking request has a client who can sign in"
  stopped = played(now, true, [])
  stopped_later = played(now, false, [(:stop_work, now)])
  steps: List<(Request, Request, Client, Text?)> = [
    (asked(), stopped, :active, none),
    (asked(), stopped, :invited, rule),
    (asked(), stopped_later, :active, none),
    (asked(), stopped_later, :invited, rule),
    (answered(), answered_then(:reopen), :active, none),
    (answered(), answered_then(:reopen), :invited, rule),
    (asked(), asked(), :invited, none),
  ]
  for (request, next, otto, broken) in steps {
    expect broken_by(
      "sam",
      request: request,
      cleo: :invited,
      otto: otto,
      db => put_latest(edit db, next),
    ) == broken
  }

  departures: List<(Request, Client, Client, Text?)> = [
    (stopped, :active, :active, none),
    (asked(), :active, :invited, none),
    (stopped, :active, :invited, rule),
    (answered(), :active, :invited, rule),
    (stopped, :invited, :invited, rule),
    (answered(), :invited, :invited, none),
  ]
  for (request, cleo, otto, broken) in departures {
    expect broken_by("sam", request: request, cleo: cleo, otto: otto, take_cleo_off) == broken
  }
}

test "only clients are on a project" {
  var after = State {}, tx = saved_state.fake_tx("sam", now, Role.admin.rank())
  put_project(edit after, logo())
  without_otto = copy after
  otto = add_client(edit after, edit tx, "Otto", :active)
  after.shared_at.put("logo", now)
  expect rule_broken(without_otto, after, edit tx) is none

  members.set_role(edit tx, otto, Role.staff.rank(), members.allowed_by_app(), database)
  expect rule_broken(after, after, edit tx) == "only clients are on a project"
  expect broken_by("sam", db => db.contacts.put(("logo", "sam"), Contact {}))
    == "only clients are on a project"
}

test "nobody is on a project that doesn't exist" {
  var dangling = State {}, tx = saved_state.fake_tx("sam", now, Role.staff.rank())
  add_client(edit dangling, edit tx, "Otto", :active)
  var whole = copy dangling
  put_project(edit whole, logo())
  before = if each(true, false) { whole } else { State {} }
  expect rule_broken(before, dangling, edit tx) == "nobody is on a project that doesn't exist"
}

// ## Proposals

fn by_sam(at: Moment) -> Stamp { Stamp { author_id: "sam", author_name: "Sam", at } }
fn by_cleo(at: Moment) -> Stamp { Stamp { author_id: "cleo", author_name: "Cleo", at } }

fn proposed(at: Moment = now - 1h, days_off: List<Date> = []) -> Proposal {
  Proposal { terms: Change { more_days: 3, days_off }, reason: "Packaging", proposed: by_sam(at) }
}

fn ended(decision: Decision, stamp: Stamp, proposal: Proposal = proposed()) -> Proposal {
  Proposal { ..proposal, ending: Ending { decision, note: "", stamp } }
}

test "a proposal stays on the record, and ends just once" {
  rule = "a proposal stays on the record, and ends just once"
  agreed = ended(:agree, by_cleo(now))
  expect broken_by("cleo", proposal: proposed(), db => put_proposal(edit db, 1, agreed)) is none
  for reworded in [
    Proposal { ..agreed, terms: Change { more_days: 2 } },
    Proposal { ..agreed, reason: "Something else" },
    Proposal { ..agreed, proposed: by_sam(now) },
  ] {
    expect broken_by("cleo", proposal: proposed(), db => put_proposal(edit db, 1, reworded)) == rule
  }

  declined = ended(:decline, by_cleo(now))
  expect broken_by("cleo", proposal: declined, db => put_proposal(edit db, 1, agreed)) == rule
  expect broken_by("cleo", proposal: declined, db => put_proposal(edit db, 2, agreed)) == rule
  expect broken_by("sam", proposal: agreed, db => put_proposal(edit db, 1, proposed())) == rule
  expect broken_by("sam", proposal: declined, db => db.proposals.remove(("logo", 1))) == rule
}

test "no step in a proposal is backdated, or in another's name" {
  rule = "no step in a proposal is backdated, or in another's name"
  for stamp in [by_sam(now - 1s), by_cleo(now), Stamp { ..by_sam(now), author_name: "Sue" }] {
    expect broken_by(
      "sam",
      proposal: proposed(),
      db => put_proposal(edit db, 1, ended(:withdraw, stamp)),
    ) == rule
  }

  (first, request) = each((proposed(at: now + 1ms), answered()), (proposed(), withdrawn(now + 1ms)))
  agreed = ended(:agree, by_cleo(now), proposal: first)
  expect broken_by(
    "cleo",
    request: request,
    proposal: first,
    db => put_proposal(edit db, 1, agreed),
  ) == rule
}

test "only the studio proposes or withdraws, and only the client agrees or declines" {
  rule = "only the studio proposes or withdraws, and only the client agrees or declines"
  for stamp in [by_sam(now), by_cleo(now), Stamp { author_id: "mal", author_name: "", at: now }] {
    who = copy stamp.author_id
    for (decision, whose) in [(Decision.agree, "cleo"), (:decline, "cleo"), (:withdraw, "sam")] {
      broken =
        broken_by(who, proposal: proposed(), db => put_proposal(edit db, 1, ended(decision, stamp)))
      expect if who == whose { broken is none } else { broken == rule }
    }

    second = Proposal { ..proposed(), proposed: stamp }
    broken = broken_by(
      who,
      proposal: ended(:decline, by_cleo(now)),
      db => put_proposal(edit db, 2, second),
    )
    expect if who == "sam" { broken is none } else { broken == rule }
  }
}

fn lapsed() -> Proposal { proposed(days_off: [time.date(now + 24h), time.date(now)]) }

test "one proposal waits at a time, and only that one can be ended" {
  rule = "one proposal waits at a time, and only that one can be ended"
  second = proposed(at: now)
  expect broken_by("sam", proposal: lapsed(), db => put_proposal(edit db, 2, second)) is none
  expect broken_by("sam", proposal: proposed(), db => put_proposal(edit db, 2, second)) == rule
  expect broken_by(
    "sam",
    project: delivered(now),
    proposal: lapsed(),
    db => put_proposal(edit db, 2, second),
  ) == rule

  too_late = ended(:agree, by_cleo(now), proposal: lapsed())
  expect broken_by("cleo", proposal: lapsed(), db => put_proposal(edit db, 1, too_late)) == rule
}

test "the studio's steps and a delivery come after those in the proposals" {
  at = each(now, now + 1ms)
  declined = ended(:decline, by_cleo(at))
  for broken in [
    broken_by("sam", request: none, proposal: declined, db => put_project(edit db, delivered(now))),
    broken_by("sam", proposal: declined, db => put_request(edit db, 1, answered_then(:accept))),
  ] {
    rule = "the studio's steps and a delivery come after those in the proposals"
    expect if at > now { broken == rule } else { broken is none }
  }

  expect broken_by(
    "cleo",
    proposal: declined,
    db => put_request(edit db, 1, answered_then(:answer)),
  ) is none
}

test "a project isn't delivered while a proposal waits, or deleted once it has had one" {
  rule = "a project isn't delivered while a proposal waits, or deleted once it has had one"
  expect broken_by(
    "sam",
    request: none,
    proposal: lapsed(),
    db => put_project(edit db, delivered(now)),
  ) is none
  expect broken_by(
    "sam",
    request: none,
    proposal: proposed(),
    db => put_project(edit db, delivered(now)),
  ) == rule
  expect broken_by(
    "sam",
    request: none,
    proposal: lapsed(),
    cleo: :not_added,
    otto: :not_added,
    db => db.projects.remove("logo"),
  ) == rule
}
