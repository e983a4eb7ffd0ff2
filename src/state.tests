// These tests break each rule in `State.rules` on purpose. The mutations never do, so nothing else
// would notice if a rule were weakened or removed.
import system
import time
import ../share/turns { Action, Standing }
import ./helpers/histories { played }
import ./promise { Change }
import ./proposal { Decision, Ending, Stamp }
import ./request { Move }

const now = Moment.from_seconds(1_800_000_000)

fn logo() -> Project {
  promise = Promise { start: time.date(now), working_days: 10, zone: "UTC" }
  Project { name: "Logo", client: "Fern Coffee", promise }
}

fn put_project(edit db: State, project: Project) {
  db.projects.put("logo", Private("logo", project))
}

// `played` gives its steps these names.
fn with_names() -> State {
  var db = State {}
  db.names.put("sam", "Sam")
  db.names.put("cleo", "Cleo")
  db
}

fn answered() -> Request { played(now - 48h, true, [(:answer, now - 24h)]) }

// The answered request, with one more step that's taken now.
fn answered_then(action: Action) -> Request {
  played(now - 48h, true, [(:answer, now - 24h), (action, now)])
}

fn put_request(edit db: State, number: Int, request: Request) {
  db.requests.put(("logo", number), Private("logo", request))
}

// Returns the id of a new client's account.
fn add_account(edit tx: saved_state.Tx, name: Str, has_accepted: Bool = true) -> Text {
  password = if has_accepted { chosen_password() } else { members.no_password() }
  members.add_account(edit tx, "{name}@example.com", password, database).to_member().id
}

// Hashing a password takes an open store.
fn chosen_password() -> members.PasswordHash {
  with Fs, Disk, FileInfo, FileControl = system.FakeDisk() {
    with saved_state.Store = database.open_in("data", store_options) {
      members.hash_password("a-password", database)
    }
  }
}

fn rule_broken(before: State, after: State, edit tx: saved_state.Tx) -> Text? {
  saved_state.run_rules(before, after, edit tx)
  tx.broken_rule.map(rule => "{rule.text()}")
}

// Returns the name of the rule that `user_id` would break by this edit. Sam works at the studio,
// Cleo and Otto are the project's clients, and anyone else is a stranger.
fn broken_by(
  user_id: Str,
  project: Project = logo(),
  request: Request = answered(),
  make_edit: fn(edit State),
) -> Text? {
  role = if user_id == "sam" { Role.staff } else { Role.client }
  var before = with_names(), tx = saved_state.fake_tx(user_id, now, role.rank())
  put_project(edit before, project)
  put_request(edit before, 1, request)
  before.contacts.put(("logo", "cleo"), Contact {})
  before.contacts.put(("logo", add_account(edit tx, "otto")), Contact {})
  var after = copy before
  make_edit(edit after)
  rule_broken(before, after, edit tx)
}

test "only staff can set someone else's name" {
  expect broken_by(each("cleo", "sam"), db => db.names.put("cleo", "Cleo Marsh")) is none
  expect broken_by("mal", db => db.names.put("cleo", "Cleo Marsh")) is not none
}

test "only the studio sets up projects" {
  renamed = Project { ..logo(), name: "Wordmark" }
  expect broken_by("sam", db => put_project(edit db, renamed)) is none
  expect broken_by("cleo", db => put_project(edit db, renamed))
    == "only the studio sets up projects"
  expect broken_by("mal", db => db.contacts.put(("logo", "mal"), Contact {}))
    == "only the studio sets up projects"
  expect broken_by("cleo", db => db.shared_at.put("logo", now))
    == "only the studio sets up projects"
  expect broken_by("cleo", db => db.days_off.put(time.date(now), "Nap"))
    == "only the studio sets up projects"
}

test "the original promise never changes" {
  was = logo().promise
  promise = each(
    Promise { ..was, working_days: 11 },
    Promise { ..was, start: time.date(now + 24h) },
    Promise { ..was, zone: "Asia/Tokyo" },
    Promise { ..was, days_off: [was.start] },
  )
  expect broken_by("sam", db => put_project(edit db, Project { ..logo(), promise }))
    == "the original promise never changes"
}

test "what's been said stays said" {
  var reworded = answered_then(:accept)
  expect broken_by("sam", db => put_request(edit db, 1, reworded)) is none
  match each(0..5) {
    0 => reworded.title = "Something else"
    1 => reworded.posted.at = now - 96h
    2 => reworded.later[0].author_name = "Sam"
    3 => reworded.stops_at = now + 24h
    else => reworded.later[0].at = now
  }

  expect broken_by("sam", db => put_request(edit db, 1, reworded)) == "what's been said stays said"
  expect broken_by("sam", db => db.requests.remove(("logo", 1))) == "what's been said stays said"
}

test "a client adds only so much in one turn" {
  [full, overfull] = [50, 51].map(count => List.filled(count, (Action.answer, now))) else never
  expect broken_by(
    "cleo",
    request: played(now, true, full[1..]),
    db => put_request(edit db, 1, played(now, true, full)),
  ) is none
  expect broken_by(
    "cleo",
    request: played(now, true, full),
    db => put_request(edit db, 1, played(now, true, overfull)),
  ) == "a client adds only so much in one turn"

  // The studio can still close one that grew before there was a limit.
  accepted = played(now, true, overfull + [(:accept, now)])
  expect broken_by(
    "sam",
    request: played(now, true, overfull),
    db => put_request(edit db, 1, accepted),
  ) is none
}

test "no step is backdated, or in another's name" {
  rule = "no step is backdated, or in another's name"
  expect broken_by("sam", db => put_request(edit db, 2, played(now, true, []))) is none
  expect broken_by("sam", db => put_request(edit db, 2, played(now - 1s, true, []))) == rule

  var forged = answered_then(:accept)
  match each(0..4) {
    0 => forged.later[1].at = now - 1h
    1 => forged.later[1].author_id = "sue"
    2 => forged.later[1].author_name = "Sue"
    else => forged.later[1].author_name = none
  }

  expect broken_by("sam", db => put_request(edit db, 1, forged)) == rule
}

test "steps come in order of time" {
  posted_at = each(now, now + 1ms)
  first = played(posted_at, false, [])
  (user_id, number, request) = each(
    ("sam", 1, played(posted_at, false, [(:stop_work, now)])),
    ("cleo", 1, played(posted_at, false, [(:answer, now)])),
    ("sam", 2, played(now, true, [])),
  )

  broken = broken_by(user_id, request: first, db => put_request(edit db, number, request))
  expect if posted_at > now { broken == "steps come in order of time" } else { broken is none }
}

test "steps come in turn, and reopening takes a reason" {
  var reopened = answered_then(:reopen)
  expect broken_by("sam", db => put_request(edit db, 1, reopened)) is none
  if each(true, false) {
    reopened.later[1].message = " "
  } else {
    reopened.later[1].action = :stop_work
  }

  expect broken_by("sam", db => put_request(edit db, 1, reopened))
    == "steps come in turn, and reopening takes a reason"
}

test "only the client answers, and only the studio decides" {
  rule = "only the client answers, and only the studio decides"
  expect broken_by("cleo", db => put_request(edit db, 1, answered_then(:answer))) is none
  expect broken_by("cleo", db => {
    var accepted = answered_then(:accept)
    accepted.later[1].author_id = "cleo"
    accepted.later[1].author_name = "Cleo"
    put_request(edit db, 1, accepted)
  }) == rule

  (impostor, name) = each(("sam", "Sam"), ("mal", ""))
  var by_impostor = answered_then(:answer)
  by_impostor.later[1].author_id = impostor
  by_impostor.later[1].author_name = name
  expect broken_by(impostor, db => put_request(edit db, 1, by_impostor)) == rule
}

fn dated(stops_at: Moment?, steps: [(Action, Moment)]) -> Request {
  Request { ..played(now - 48h, false, steps), stops_at }
}

// The rule that's broken by taking `action` now, after the `earlier` steps. "" is no caller.
fn broken_by_date(
  action: Action,
  stops_at: Moment?,
  earlier: List<Action> = [],
  user_id: Str = "",
) -> Text? {
  steps = earlier.map(it => (it, now - 1h))
  var next = dated(stops_at, steps + [(action, now)])
  next.later[steps.size].author_id = user_id
  next.later[steps.size].author_name = with_names().names.get(user_id) else ""
  broken_by(user_id, request: dated(stops_at, steps), db => put_request(edit db, 1, next))
}

test "a date stops work only once it has come, and never after another step" {
  rule = "a date stops work only once it has come, and never after another step"
  action = each(Action.stop_by_date, :miss_date)
  expect broken_by_date(action, now) is none and broken_by_date(action, now - 24h) is none
  expect broken_by_date(action, now + 1ms) == rule and broken_by_date(action, none) == rule
  expect broken_by_date(action, now, earlier: [:answer, :reopen]) == rule
  expect broken_by_date(action, now, earlier: [:stop_work, :resume_work]) == rule
  expect broken_by_date(action, now, earlier: [:stop_by_date, :resume_work]) == rule
  expect broken_by_date(action, now, earlier: [:miss_date]) == rule

  blocking = Request { ..played(now, true, []), stops_at: now + 24h }
  expect broken_by("sam", db => put_request(edit db, 2, blocking)) == rule
}

test "nobody takes a date's step, and a change that has no caller takes no other" {
  rule = "only the client answers, and only the studio decides"
  expect broken_by_date(:stop_by_date, now, user_id: each("sam", "cleo")) == rule
  expect broken_by_date(each(Action.stop_work, :withdraw, :answer), now) == rule
}

fn delivered(at: Moment) -> Project { Project { ..logo(), delivered_at: at } }
fn withdrawn(at: Moment) -> Request { played(now - 48h, true, [(:withdraw, at)]) }

test "a delivery isn't backdated or undone" {
  rule = "a delivery isn't backdated or undone"
  expect broken_by("sam", request: withdrawn(now), db => put_project(edit db, delivered(now)))
    is none
  expect broken_by("sam", db => put_project(edit db, delivered(now - 1h))) == rule
  changed = each(logo(), delivered(now))
  expect broken_by("sam", project: delivered(now - 1h), db => put_project(edit db, changed)) == rule
}

test "a project is delivered only after its requests have closed" {
  request = each(played(now, false, []), answered(), withdrawn(now + 1ms))
  expect broken_by("sam", request: request, db => put_project(edit db, delivered(now)))
    == "a project is delivered only after its requests have closed"
}

test "a project that has requests isn't deleted" {
  expect broken_by("sam", db => db.projects.remove("logo"))
    == "a project that has requests isn't deleted"
}

// The rule that Sam breaks by this edit, on a project that has no requests. Cleo is on it if
// `has_client`, and `shared_at` is its saved row.
fn broken_in_sharing(
  has_client: Bool,
  shared_at: Moment?,
  make_edit: fn(edit State, Text),
) -> Text? {
  var before = with_names(), tx = saved_state.fake_tx("sam", now, Role.staff.rank())
  cleo = add_account(edit tx, "cleo")
  put_project(edit before, logo())
  if has_client { before.contacts.put(("logo", cleo), Contact {}) }
  if shared_at is some(at) { before.shared_at.put("logo", at) }
  var after = copy before
  make_edit(edit after, cleo)
  rule_broken(before, after, edit tx)
}

test "a project isn't deleted from 24 hours after its first client was added" {
  (has_client, shared_at, stays) = each<(Bool, Moment?, Bool)>(
    (false, none, false),
    (true, now - 24h + 1ms, false),
    (true, now - 24h, true),
    (false, now - 24h, true),
    (true, none, true),
  )
  broken = broken_in_sharing(has_client, shared_at, (db, cleo) => {
    db.contacts.remove(("logo", cleo))
    db.shared_at.remove("logo")
    db.projects.remove("logo")
  })

  rule = "a project isn't deleted from 24 hours after its first client was added"
  expect if stays { broken == rule } else { broken is none }
}

test "a project's first client is dated for good" {
  rule = "a project's first client is dated for good"
  for at in [now, now + 1ms] {
    broken = broken_in_sharing(false, none, (db, cleo) => {
      db.contacts.put(("logo", cleo), Contact {})
      db.shared_at.put("logo", at)
    })

    expect if at == now { broken is none } else { broken == rule }
  }

  expect broken_in_sharing(false, now - 1h, (db, _) => db.shared_at.remove("logo")) == rule
  for saved in [some(now - 1h), none] {
    expect broken_in_sharing(true, saved, (db, _) => db.shared_at.put("logo", now)) == rule
  }

  // An older project's only client is all that says that it has had one.
  expect broken_in_sharing(true, none, (db, cleo) => db.contacts.remove(("logo", cleo))) == rule
}

test "nothing is added after delivery" {
  expect broken_by(
    "sam",
    project: delivered(now - 1h),
    db => put_request(edit db, 2, played(now, true, [])),
  ) == "nothing is added after delivery"
}

// ## Who is left to answer

type Account = active | disabled | staff | removed

// The rule that Sam breaks by taking Cleo off the project, or else by taking `action`, when the
// only other person on it has such an account.
fn broken_with_only(account: Account, request: Request, action: Action? = none) -> Text? {
  var before = with_names(), tx = saved_state.fake_tx("sam", now, Role.staff.rank())
  (otto, permission) = (add_account(edit tx, "otto"), members.allowed_by_app())
  match account {
    :active => {}
    :disabled => members.disable(edit tx, otto, permission, database)
    :staff => members.set_role(edit tx, otto, Role.staff.rank(), permission, database)
    :removed => members.remove_account(edit tx, otto, permission, database)
  }

  put_project(edit before, logo())
  put_request(edit before, 1, request)
  before.contacts.put(("logo", "cleo"), Contact {})
  if account != :removed { before.contacts.put(("logo", otto), Contact {}) }
  var after = copy before
  match action {
    none => after.contacts.remove(("logo", "cleo"))
    some(:post) => put_request(edit after, 2, played(now, false, []))
    some(:reopen) => put_request(edit after, 1, answered_then(:reopen))
    some(other) => put_request(edit after, 1, played(now, false, [(other, now)]))
  }

  rule_broken(before, after, edit tx)
}

test "a project that has requests has someone from the client" {
  expect broken_with_only(each(Account.active, :disabled), withdrawn(now)) is none
  expect broken_with_only(
    each(Account.staff, :removed),
    withdrawn(now),
    action: each(none, some(Action.post)),
  ) == "a project that has requests has someone from the client"
}

test "the client's turn isn't left to nobody" {
  asked = played(now, false, [])
  (request, action) = each<(Request, Action?)>(
    (asked, :post),
    (asked, :stop_work),
    (answered(), :reopen),
    (asked, none),
  )
  expect broken_with_only(:active, request, action: action) is none
  expect broken_with_only(:disabled, request, action: action)
    == "the client's turn isn't left to nobody"
}

// The rule that Sam breaks by turning `request` into `next`, or else by taking Cleo off, on a
// project whose clients are Cleo and Otto. Those in `accepted` have accepted their invitations.
fn broken_with_invitees(accepted: [Str], request: Request, next: Request? = none) -> Text? {
  var before = with_names(), tx = saved_state.fake_tx("sam", now, Role.staff.rank())
  cleo = add_account(edit tx, "cleo", has_accepted: accepted.has("cleo"))
  otto = add_account(edit tx, "otto", has_accepted: accepted.has("otto"))
  put_project(edit before, logo())
  put_request(edit before, 1, request)
  for id in [cleo, otto] { before.contacts.put(("logo", id), Contact {}) }
  var after = copy before
  match next {
    none => after.contacts.remove(("logo", cleo))
    some(changed) => put_request(edit after, if changed.later.is_empty() { 2 } else { 1 }, changed)
  }

  rule_broken(before, after, edit tx)
}

test "a blocking request has a client who can sign in" {
  rule = "a blocking request has a client who can sign in"
  (asked, stopped) = (played(now, false, []), played(now, true, []))
  for (request, next) in [
    (asked, stopped),
    (asked, played(now, false, [(:stop_work, now)])),
    (answered(), answered_then(:reopen)),
  ] {
    expect broken_with_invitees(["otto"], request, next: next) is none
    expect broken_with_invitees([], request, next: next) == rule
  }

  expect broken_with_invitees([], asked, next: asked) is none

  // Cleo is taken off.
  expect broken_with_invitees(["cleo", "otto"], stopped) is none
  expect broken_with_invitees(["cleo"], asked) is none
  expect broken_with_invitees(["cleo"], stopped) == rule
  expect broken_with_invitees(["cleo"], answered()) == rule
  expect broken_with_invitees([], stopped) == rule
  expect broken_with_invitees([], answered()) is none
}

test "only clients are on a project" {
  var after = State {}, tx = saved_state.fake_tx("sam", now, Role.admin.rank())
  otto = add_account(edit tx, "otto")
  put_project(edit after, logo())
  without_otto = copy after
  after.contacts.put(("logo", otto), Contact {})
  after.shared_at.put("logo", now)
  expect rule_broken(without_otto, after, edit tx) is none

  members.set_role(edit tx, otto, Role.staff.rank(), members.allowed_by_app(), database)
  expect rule_broken(after, after, edit tx) == "only clients are on a project"
  expect broken_by("sam", db => db.contacts.put(("logo", "sam"), Contact {}))
    == "only clients are on a project"
}

test "nobody is on a project that doesn't exist" {
  var dangling = State {}, tx = saved_state.fake_tx("sam", now, Role.staff.rank())
  dangling.contacts.put(("logo", add_account(edit tx, "otto")), Contact {})
  var whole = copy dangling
  put_project(edit whole, logo())
  before = if each(true, false) { whole } else { State {} }
  expect rule_broken(before, dangling, edit tx) == "nobody is on a project that doesn't exist"
}

// ## Proposals

fn by_sam(at: Moment) -> Stamp { Stamp { author_id: "sam", author_name: "Sam", at } }
fn by_cleo(at: Moment) -> Stamp { Stamp { author_id: "cleo", author_name: "Cleo", at } }

fn proposed(at: Moment = now - 1h, days_off: List<Date> = []) -> Proposal {
  Proposal { terms: Change { more_days: 3, days_off }, reason: "Packaging", proposed: by_sam(at) }
}

fn ended(decision: Decision, stamp: Stamp, proposal: Proposal = proposed()) -> Proposal {
  Proposal { ..proposal, ending: Ending { decision, note: "", stamp } }
}

fn put_proposal(edit db: State, number: Int, proposal: Proposal) {
  db.proposals.put(("logo", number), Private("logo", proposal))
}

// Like `broken_by`, on a project that has one proposal, and no request unless one is given.
fn broken_after(
  proposal: Proposal,
  user_id: Str,
  project: Project = logo(),
  request: Request? = none,
  make_edit: fn(edit State),
) -> Text? {
  role = if user_id == "sam" { Role.staff } else { Role.client }
  var before = with_names(), tx = saved_state.fake_tx(user_id, now, role.rank())
  put_project(edit before, project)
  put_proposal(edit before, 1, proposal)
  if request is some(first) { put_request(edit before, 1, first) }
  if user_id != "sam" { before.contacts.put(("logo", "cleo"), Contact {}) }
  var after = copy before
  make_edit(edit after)
  rule_broken(before, after, edit tx)
}

test "a proposal stays on the record, and ends just once" {
  rule = "a proposal stays on the record, and ends just once"
  agreed = ended(:agree, by_cleo(now))
  expect broken_after(proposed(), "cleo", db => put_proposal(edit db, 1, agreed)) is none
  for reworded in [
    Proposal { ..agreed, terms: Change { more_days: 2 } },
    Proposal { ..agreed, reason: "Something else" },
    Proposal { ..agreed, proposed: by_sam(now) },
  ] {
    expect broken_after(proposed(), "cleo", db => put_proposal(edit db, 1, reworded)) == rule
  }

  declined = ended(:decline, by_cleo(now))
  expect broken_after(declined, "cleo", db => put_proposal(edit db, 1, agreed)) == rule
  expect broken_after(declined, "cleo", db => put_proposal(edit db, 2, agreed)) == rule
  expect broken_after(agreed, "sam", db => put_proposal(edit db, 1, proposed())) == rule
  expect broken_after(declined, "sam", db => db.proposals.remove(("logo", 1))) == rule
}

test "no step in a proposal is backdated, or in another's name" {
  rule = "no step in a proposal is backdated, or in another's name"
  for stamp in [by_sam(now - 1s), by_cleo(now), Stamp { ..by_sam(now), author_name: "Sue" }] {
    expect broken_after(proposed(), "sam", db => put_proposal(edit db, 1, ended(:withdraw, stamp)))
      == rule
  }

  (first, request) = each((proposed(at: now + 1ms), answered()), (proposed(), withdrawn(now + 1ms)))
  agreed = ended(:agree, by_cleo(now), proposal: first)
  expect broken_after(first, "cleo", request: request, db => put_proposal(edit db, 1, agreed))
    == rule
}

test "only the studio proposes or withdraws, and only the client agrees or declines" {
  rule = "only the studio proposes or withdraws, and only the client agrees or declines"
  for stamp in [by_sam(now), by_cleo(now), Stamp { author_id: "mal", author_name: "", at: now }] {
    who = copy stamp.author_id
    for (decision, whose) in [(Decision.agree, "cleo"), (:decline, "cleo"), (:withdraw, "sam")] {
      broken = broken_after(proposed(), who, db => put_proposal(edit db, 1, ended(decision, stamp)))
      expect if who == whose { broken is none } else { broken == rule }
    }

    second = Proposal { ..proposed(), proposed: stamp }
    broken =
      broken_after(ended(:decline, by_cleo(now)), who, db => put_proposal(edit db, 2, second))
    expect if who == "sam" { broken is none } else { broken == rule }
  }
}

fn lapsed() -> Proposal { proposed(days_off: [time.date(now + 24h), time.date(now)]) }

test "one proposal waits at a time, and only that one can be ended" {
  rule = "one proposal waits at a time, and only that one can be ended"
  second = proposed(at: now)
  expect broken_after(lapsed(), "sam", db => put_proposal(edit db, 2, second)) is none
  expect broken_after(proposed(), "sam", db => put_proposal(edit db, 2, second)) == rule
  expect broken_after(
    lapsed(),
    "sam",
    project: delivered(now),
    db => put_proposal(edit db, 2, second),
  ) == rule

  too_late = ended(:agree, by_cleo(now), proposal: lapsed())
  expect broken_after(lapsed(), "cleo", db => put_proposal(edit db, 1, too_late)) == rule
}

test "the studio's steps and a delivery come after those in the proposals" {
  at = each(now, now + 1ms)
  declined = ended(:decline, by_cleo(at))
  for broken in [
    broken_after(declined, "sam", db => put_project(edit db, delivered(now))),
    broken_after(
      declined,
      "sam",
      request: answered(),
      db => put_request(edit db, 1, answered_then(:accept)),
    ),
  ] {
    rule = "the studio's steps and a delivery come after those in the proposals"
    expect if at > now { broken == rule } else { broken is none }
  }

  expect broken_after(
    declined,
    "cleo",
    request: answered(),
    db => put_request(edit db, 1, answered_then(:answer)),
  ) is none
}

test "a project isn't delivered while a proposal waits, or deleted once it has had one" {
  rule = "a project isn't delivered while a proposal waits, or deleted once it has had one"
  expect broken_after(lapsed(), "sam", db => put_project(edit db, delivered(now))) is none
  expect broken_after(proposed(), "sam", db => put_project(edit db, delivered(now))) == rule
  expect broken_after(lapsed(), "sam", db => db.projects.remove("logo")) == rule
}
