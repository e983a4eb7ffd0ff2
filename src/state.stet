// What the server saves, and the rules that it follows. Rows are held in memory, and each change is
// synced to a log on disk before the reply is sent.
import server/members
import server/private_rows { Private }
import server/saved_state
import server/store
import ../share/turns { Side }
import ./promise { Promise }
import ./request { Request }
import ./roles { Role }
import ./rules { grew_by_one_step, is_for_side, is_in_turn }

// A form shows the message that follows each `where`.
pub type Name = Text
  where not it.is_blank() and it.char_count() <= 100, "Enter a name of up to 100 characters."

// `client` is the name of the client's company.
pub data Project { name: Name, client: Name, promise: Promise, delivered_at: Moment? = none }

// Someone from the client who is on a project. The row's key says who, and which.
pub data Contact {}
pub data ContactIndexes { user: store.Index<Text> }

pub ContactIndexes is store.Indexes<(Text, Text), Contact> {
  fn add_keys(edit self, key: (Text, Text), _contact: Contact) { @user.add(key.1) }
}

// The owner of each private row is its project's id.
pub type State {
  // By user id. Show these to others, and not email addresses.
  pub names: store.Table<Text, Name> = store.Table(),
  pub projects: store.Table<Text, Private<Project>> = store.Table(),  // by id

  // By project id and number. Each project counts its own, so a number says nothing about others.
  pub requests: store.Table<(Text, Int), Private<Request>> = store.Table(),

  // By project id and user id.
  pub contacts: store.Table<(Text, Text), Contact, store.InMemory, ContactIndexes> = store.Table(),
}

pub State is store.Tables

pub fn State.projects_of(self, user_id: Str) -> List<Text> {
  @contacts.all_with_key(it => it.user, user_id).keys().map(key => key.0)
}

pub fn State.contacts_on(self, project_id: Str) -> List<Text> {
  @contacts.all().under(project_id).keys().map(key => key.1)
}

pub const database = saved_state.Database<State>.new()

// Users sign in with an email address that they've shown is theirs. Their session is in a cookie.
pub const store_options: saved_state.Options = saved_state.Options {
  members: members.Options {
    token_transport: :cookie,
    names: :confirmed_emails,
    // So that an admin who leaves can be removed by another. Any admin can then demote or disable
    // the rest, so say that in your README.
    top_role: Role.admin.rank(),
  },
}

pub State is saved_state.Stored {
  keeps_members = true
  keeps_jobs = true
  staff_role = Role.staff.rank()  // The lowest rank for an export that takes `Staff`.

  // This runs after every change, and nothing is saved if a rule is broken. `stet prove` also shows
  // that no mutation can break one that has a `proved require`.
  fn rules(before: State, after: State, edit tx: saved_state.Tx) {
    State { names, projects, requests, contacts } = after

    only_own_name = names.all_changes(before.names, (member_id, _, _) => member_id == tx.user_id)
    tx.guard_rule(
      "only staff can set someone else's name",
      only_own_name or tx.role >= Role.staff.rank(),
    )

    is_set_up_alike = projects.all_changes(before.projects, (_, _, _) => false)
      and contacts.all_changes(before.contacts, (_, _, _) => false)
    kept_studio_only =
      tx.keeps_rule("only the studio sets up projects", roles.is_studio(tx.role) or is_set_up_alike)
    proved require kept_studio_only

    promises_stand = projects.all_changes(before.projects, (id, was, now) => {
      reader = private_rows.read_as(id)
      was is none or now is none or now?.read(reader)?.promise == was?.read(reader)?.promise
    })

    kept_promises = tx.keeps_rule("the promise never changes", promises_stand)
    proved require kept_promises

    delivery_is_final = projects.all_changes(before.projects, (id, was, now) => {
      reader = private_rows.read_as(id)
      (earlier, later) = (was?.read(reader)?.delivered_at, now?.read(reader)?.delivered_at)
      later == earlier or (earlier is none and later == tx.now)
    })

    kept_deliveries = tx.keeps_rule("a delivery isn't backdated or undone", delivery_is_final)
    proved require kept_deliveries

    stays_on_record = projects.all_changes(
      before.projects,
      (id, _, now) => now is not none or requests.count_under(id) == 0,
    )
    kept_records = tx.keeps_rule("a project that has requests isn't deleted", stays_on_record)
    proved require kept_records

    is_under_way = requests.all_changes(before.requests, (key, _, _) => {
      stored = before.projects.get(key.0) else return false
      stored.read(private_rows.read_as(key.0))?.delivered_at is none
    })

    kept_under_way = tx.keeps_rule("nothing is added after delivery", is_under_way)
    proved require kept_under_way

    only_grows = requests.all_changes(before.requests, (key, was, now) => {
      reader = private_rows.read_as(key.0)
      grew_by_one_step(was?.read(reader), now?.read(reader))
    })

    kept_history = tx.keeps_rule("what's been said stays said", only_grows)
    proved require kept_history

    is_stamped = requests.all_changes(before.requests, (key, _, now) => {
      step = now?.read(private_rows.read_as(key.0))?.latest() else return false
      step.at == tx.now and step.author_id == tx.user_id
    })

    kept_stamps = tx.keeps_rule("no step is backdated, or in another's name", is_stamped)
    proved require kept_stamps

    in_turn = requests.all_changes(before.requests, (key, was, now) => {
      reader = private_rows.read_as(key.0)
      is_in_turn(was?.read(reader), now?.read(reader))
    })

    kept_turns = tx.keeps_rule("steps come in turn, and reopening takes a reason", in_turn)
    proved require kept_turns

    for_own_side = requests.all_changes(before.requests, (key, _, now) => {
      is_for_side(
        now?.read(private_rows.read_as(key.0)),
        before.side_on(key.0, tx.user_id, tx.role),
      )
    })

    kept_sides = tx.keeps_rule("only the client answers, and only the studio decides", for_own_side)
    proved require kept_sides

    has_client = contacts.all_changes(
      before.contacts,
      (key, _, _) => after.has_client_if_needed(key.0),
    )
      and requests.all_changes(
        before.requests,
        (key, was, _) => was is not none or after.has_client_if_needed(key.0),
      )
    tx.guard_rule("a project that has requests has someone from the client", has_client)
  }
}

fn State.side_on(self, project_id: Str, user_id: Str, rank: Int) -> Side? {
  if rank >= Role.staff.rank() { return :studio }
  if @contacts.has((project_id, user_id)) { :client } else { none }
}

fn State.has_client_if_needed(self, project_id: Str) -> Bool {
  @requests.count_under(project_id) == 0 or @contacts.count_under(project_id) > 0
}
