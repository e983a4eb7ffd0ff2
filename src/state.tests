// These tests break each rule in `State.rules` on purpose. The mutations never do, so nothing else
// would notice if a rule were weakened or removed.
import time

const now = Moment.from_seconds(1_800_000_000)

fn logo() -> Project {
  promise = Promise { start: time.date(now), working_days: 10, zone: "UTC" }
  Project { name: "Logo", client: "Fern Coffee", promise }
}

fn put_project(edit db: State, project: Project) {
  db.projects.put("logo", Private("logo", project))
}

// Returns the name of the rule that `user_id` would break by this edit. Sam works at the studio,
// and everyone else is a client.
fn broken_by(user_id: Str, make_edit: fn(edit State)) -> Text? {
  var before = State {}
  put_project(edit before, logo())
  role = if user_id == "sam" { Role.staff } else { Role.client }
  var after = copy before, tx = saved_state.fake_tx(user_id, now, role.rank())
  make_edit(edit after)
  saved_state.run_rules(before, after, edit tx)
  tx.broken_rule.map(rule => "{rule.text()}")
}

test "only staff can set someone else's name" {
  expect broken_by(each("cleo", "sam"), db => db.names.put("cleo", "Cleo")) is none
  expect broken_by("mal", db => db.names.put("cleo", "Cleo")) is not none
}

test "only the studio sets up projects" {
  renamed = Project { ..logo(), name: "Wordmark" }
  expect broken_by("sam", db => put_project(edit db, renamed)) is none
  expect broken_by("cleo", db => put_project(edit db, renamed))
    == "only the studio sets up projects"
  expect broken_by("mal", db => db.contacts.put(("logo", "mal"), Contact {}))
    == "only the studio sets up projects"
}

test "the promise never changes" {
  was = logo().promise
  promise = each(
    Promise { ..was, working_days: 11 },
    Promise { ..was, start: time.date(now + 24h) },
    Promise { ..was, zone: "Asia/Tokyo" },
    Promise { ..was, days_off: [was.start] },
  )
  expect broken_by("sam", db => put_project(edit db, Project { ..logo(), promise }))
    == "the promise never changes"
}
