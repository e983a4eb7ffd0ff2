// What the server saves, and the rules that it follows. Rows are held in memory, and each change is
// synced to a log on disk before the reply is sent.
import time { Date }
import server/members { Member, Members }
import server/private_rows { Private }
import server/saved_state
import server/store
import ./promise { Promise }
import ./proposal { Proposal, agreed_change }
import ./request { Request }
import ./roles { Role }
import ./rules

// A form shows the message that follows each `where`.
pub type Name = Text
  where not it.is_blank() and it.char_count() <= 100, "Enter a name of up to 100 characters."

// `client` is the name of the client's company.
pub data Project {
  name: Name,
  client: Name,
  original_promise: Promise,
  delivered_at: Moment? = none,
}

pub Project is store.Row { original_promise as "promise" }

pub fn Project.current_promise(self, proposals: Map<Int, Proposal>) -> Promise {
  @original_promise.changed_by(agreed_change(proposals))
}

// Someone from the client who is on a project. The row's key says who, and which.
pub data Contact {}
pub data ContactIndexes { user: store.Index<Text> }

pub ContactIndexes is store.Indexes<(Text, Text), Contact> {
  fn add_keys(edit self, key: (Text, Text), _contact: Contact) { @user.add(key.1) }
}

pub data RequestIndexes { stops: store.Due }

pub RequestIndexes is store.Indexes<(Text, Int), Private<Request>> {
  fn add_keys(edit self, _key: (Text, Int), stored: Private<Request>) {
    @stops.add(stored.read_for_index(@stops).coming_stop())
  }
}

pub type NameTable = store.Table<Text, Name>

// The owner of each private row is its project's id.
pub type State {
  // By user id. Show these to others, and an email address only as agreements.stet does.
  pub names: store.Table<Text, Name> = store.Table(),
  pub projects: store.Table<Text, Private<Project>> = store.Table(),  // by id
  pub days_off: store.Table<Date, Name> = store.Table(),

  // By project id and number. Each project counts its own, so a number says nothing about others.
  pub requests: store.Table<(Text, Int), Private<Request>, store.InMemory, RequestIndexes> =
    store.Table(),

  // By project id and user id.
  pub contacts: store.Table<(Text, Text), Contact, store.InMemory, ContactIndexes> = store.Table(),

  // By project id. Read it with `first_shared`.
  pub shared_at: store.Table<Text, Moment> = store.Table(),

  // By project id and number, like the requests.
  pub proposals: store.Table<(Text, Int), Private<Proposal>> = store.Table(),
}

pub State is store.Tables

pub fn State.projects_of(self, user_id: Str) -> List<Text> {
  claim every id: Text { result.has(id) == @contacts.has((id, user_id)) }
  claim result.strictly_sorted((a, b) => a < b)

  @contacts.all_with_key(it => it.user, user_id).keys().map(key => key.0)
}

pub fn State.contacts_on(self, project_id: Str) -> List<Text> {
  claim every id: Text { result.has(id) == @contacts.has((project_id, id)) }
  claim result.strictly_sorted((a, b) => a < b)

  @contacts.keys_in(:under(project_id)).map(key => key.1)
}

// When the project's first client was added, or none if it has never had one. An older release
// didn't save that, so a client whom it added counts as having come long ago.
pub fn State.first_shared(self, project_id: Str) -> Moment? {
  spec has_contacts = any id: Text { @contacts.has((project_id, id)) }
  claim (result is none) == (not has_contacts and not @shared_at.has(project_id))
  claim if result is some(at) { at == (@shared_at.row(project_id) else Moment.epoch()) }

  if @shared_at.get(project_id) is some(at) { return at }
  if @contacts.count_under(project_id) > 0 { Moment.epoch() } else { none }
}

pub fn State.add_contact(edit self, project_id: Str, user_id: Str, now: Moment) {
  @shared_at.put(project_id, @first_shared(project_id) else now)
  @contacts.put((project_id, user_id), Contact {})
}

pub fn State.remove_contact(edit self, project_id: Str, user_id: Str) {
  // An older project may have only this person to show that it was ever shared.
  if @first_shared(project_id) is some(at) { @shared_at.put(project_id, at) }
  @contacts.remove((project_id, user_id))
}

pub fn State.request_numbers(self, project_id: Str) -> List<Int> {
  claim every number: Int { result.has(number) == @requests.has((project_id, number)) }
  claim result.strictly_sorted((a, b) => a < b)

  @requests.keys_in(:under(project_id)).map(key => key.1)
}

pub fn State.proposal_numbers(self, project_id: Str) -> List<Int> {
  claim every number: Int { result.has(number) == @proposals.has((project_id, number)) }
  claim result.strictly_sorted((a, b) => a < b)

  @proposals.keys_in(:under(project_id)).map(key => key.1)
}

pub fn State.has_client(self, accounts: Members, project_id: Str) -> Bool {
  claim result == any id: Text {
    @contacts.has((project_id, id)) and accounts.get(id) is some(member) and member.role < 1
  }

  @any_client(accounts, project_id, _ => true)
}

// An invitee counts, though they can't answer until they've accepted.
pub fn State.has_enabled_client(self, accounts: Members, project_id: Str) -> Bool {
  claim result == any id: Text {
    @contacts.has((project_id, id))
      and accounts.get(id) is some(member)
      and member.role < 1
      and not member.disabled
  }

  @any_client(accounts, project_id, client => not client.disabled)
}

pub fn State.has_client_who_can_sign_in(self, accounts: Members, project_id: Str) -> Bool {
  claim result == any id: Text {
    @contacts.has((project_id, id))
      and accounts.get(id) is some(member)
      and member.role < 1
      and not member.disabled
      and not member.invited
  }

  @any_client(accounts, project_id, can_sign_in)
}

fn State.any_client(self, accounts: Members, project_id: Str, passes: fn(Member) -> Bool) -> Bool {
  @contacts_on(project_id).any(id => {
    accounts.get(id) is some(member) and not roles.is_studio(member.role) and passes(member)
  })
}

pub fn can_sign_in(member: Member) -> Bool { not member.disabled and not member.invited }

pub const database = saved_state.Database<State>.new()

// Users sign in with an email address that they've shown is theirs. Their session is in a cookie.
pub const store_options: saved_state.Options = saved_state.Options {
  members: members.Options {
    token_transport: :cookie,
    names: :confirmed_emails,
    // Any admin can demote or disable the rest, so that one who leaves can be removed.
    top_role: Role.admin.rank(),
  },
}

pub State is saved_state.Stored {
  keeps_members = true
  keeps_jobs = true
  keeps_files = true
  staff_role = Role.staff.rank()  // The lowest rank for an export that takes `Staff`.

  // This runs after every change, and nothing is saved if a rule is broken. `stet prove` also shows
  // that no mutation can break one that has a `proved require`.
  fn rules(before: State, after: State, edit tx: saved_state.Tx) {
    // A new table won't compile until it's listed here, as a reminder to give it a rule.
    State {
      names: _,
      projects: _,
      days_off: _,
      requests: _,
      contacts: _,
      shared_at: _,
      proposals: _,
    } = after

    kept_names = tx.keeps_rule(
      "only staff can set someone else's name",
      rules.may_set_names(before, after, tx),
    )
    proved require kept_names

    kept_set_up =
      tx.keeps_rule("only the studio sets up projects", rules.may_set_up(before, after, tx))
    proved require kept_set_up

    kept_promises =
      tx.keeps_rule("the original promise never changes", rules.promises_stand(before, after))
    proved require kept_promises

    kept_deliveries = tx.keeps_rule(
      "a delivery isn't backdated or undone",
      rules.deliveries_stand(before, after, tx),
    )
    proved require kept_deliveries

    kept_last = tx.keeps_rule(
      "a project is delivered only after its requests have closed",
      rules.deliveries_come_last(before, after),
    )
    proved require kept_last

    kept_projects =
      tx.keeps_rule("a project that has requests isn't deleted", rules.projects_stay(before, after))
    proved require kept_projects

    kept_histories =
      tx.keeps_rule("what's been said stays said", rules.histories_only_grow(before, after))
    proved require kept_histories

    kept_bounds = tx.keeps_rule(
      "a client adds only so much in one turn",
      rules.turns_are_bounded(before, after),
    )
    proved require kept_bounds

    kept_stamps = tx.keeps_rule(
      "no step is backdated, or in another's name",
      rules.steps_are_stamped(before, after, tx),
    )
    proved require kept_stamps

    kept_order =
      tx.keeps_rule("steps come in order of time", rules.steps_are_in_order(before, after))
    proved require kept_order

    kept_turns = tx.keeps_rule(
      "steps come in turn, and reopening takes a reason",
      rules.steps_are_in_turn(before, after),
    )
    proved require kept_turns

    kept_sides = tx.keeps_rule(
      "only the client answers, and only the studio decides",
      rules.steps_are_by_their_side(before, after, tx),
    )
    proved require kept_sides

    kept_dates = tx.keeps_rule(
      "a date stops work only once it has come, and never after another step",
      rules.dates_are_kept(before, after, tx),
    )
    proved require kept_dates

    kept_closed =
      tx.keeps_rule("nothing is added after delivery", rules.steps_precede_delivery(before, after))
    proved require kept_closed

    kept_contacts = tx.keeps_rule(
      "nobody is on a project that doesn't exist",
      rules.contacts_have_projects(before, after),
    )
    proved require kept_contacts

    kept_clients = tx.keeps_rule(
      "a project that has requests has someone from the client",
      rules.clients_stay(before, after, tx),
    )
    proved require kept_clients

    kept_enabled = tx.keeps_rule(
      "the client's turn isn't left to nobody",
      rules.enabled_clients_stay(before, after, tx),
    )
    proved require kept_enabled

    kept_stoppable = tx.keeps_rule(
      "a blocking request has a client who can sign in",
      rules.someone_can_stop_the_clock(before, after, tx),
    )
    proved require kept_stoppable

    kept_sharing = tx.keeps_rule(
      "a project's first client is dated for good",
      rules.first_clients_are_dated(before, after, tx),
    )
    proved require kept_sharing

    kept_shared = tx.keeps_rule(
      "a project isn't deleted from 24 hours after its first client was added",
      rules.shared_projects_stay(before, after, tx),
    )
    proved require kept_shared

    kept_proposals = tx.keeps_rule(
      "a proposal stays on the record, and ends just once",
      rules.proposals_stay(before, after),
    )
    proved require kept_proposals

    kept_proposal_stamps = tx.keeps_rule(
      "no step in a proposal is backdated, or in another's name",
      rules.proposals_are_stamped(before, after, tx),
    )
    proved require kept_proposal_stamps

    kept_proposal_sides = tx.keeps_rule(
      "only the studio proposes or withdraws, and only the client agrees or declines",
      rules.proposals_are_by_their_side(before, after, tx),
    )
    proved require kept_proposal_sides

    kept_waiting = tx.keeps_rule(
      "one proposal waits at a time, and only that one can be ended",
      rules.proposals_are_in_turn(before, after, tx),
    )
    proved require kept_waiting

    kept_after_proposals = tx.keeps_rule(
      "the studio's steps and a delivery come after those in the proposals",
      rules.steps_follow_proposals(before, after, tx),
    )
    proved require kept_after_proposals

    kept_proposed = tx.keeps_rule(
      "a project isn't delivered while a proposal waits, or deleted once it has had one",
      rules.projects_wait_for_proposals(before, after, tx),
    )
    proved require kept_proposed

    // No proof was found for this one, which depends on what server/members does to a role.
    tx.guard_rule(
      "only clients are on a project",
      rules.only_clients_are_on_projects(before, after, tx),
    )
  }
}
