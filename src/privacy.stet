// Proves that nothing a client is sent, whether it's a reply or a refusal, depends on a project
// that they aren't on. Nothing calls this code. Add a proof here for each new export that a client
// may call, if it reads projects, requests, proposals or contacts.
import calls { CallError }
import error { Error }
import server/backend { Now, Tx, User }
import server/backend_uploads { SavedFile }
import server/members { Members }
import ./access { are_saved_proposals, are_saved_requests }
import ./agreements
import ./downloads
import ./overviews { Overview, is_true_list, is_true_overview, visible }
import ./proposal { Proposal }
import ./proposals
import ./request { Message, Request }
import ./requests { Answer }
import ./state { State }
import ./threads

// The two may differ in any way in other projects: which exist, who is on them and what has been
// asked or proposed. So may the studio's days off.
spec fn look_alike(a: State, b: State, client: User) -> Bool {
  client.role == 0 and identical(a.names, b.names) and every id: Text {
    if a.contacts.has((id, client.id)) or b.contacts.has((id, client.id)) { agree_on(a, b, id) }
  }
}

spec fn agree_on(a: State, b: State, id: Str) -> Bool {
  identical(a.projects.row(id), b.projects.row(id))
    and (every number: Int {
      identical(a.requests.row((id, number)), b.requests.row((id, number)))
    })
    and (every number: Int {
      identical(a.proposals.row((id, number)), b.proposals.row((id, number)))
    })
    and every user_id: Text {
      a.contacts.has((id, user_id)) == b.contacts.has((id, user_id))
    }
}

type Outcome<T> = replied(T) | refused(CallError) | failed(Error)

fn outcome<T>(call: fn() -> T fails CallError | Error) -> Outcome<T> {
  reply = call() catch e {
    return match e {
      CallError(refusal) => :refused(refusal)
      Error(failure) => :failed(failure)
    }
  }

  :replied(reply)
}

pub fn an_overview_tells_nothing(
  a: State,
  b: State,
  client: User,
  now: Now,
  id: Text,
) -> ProofOnly<Bool> fails nothing {
  proved require look_alike(a, b, client)
  claim result

  first = outcome(() => overviews.one(client, a, now, id))
  second = outcome(() => overviews.one(client, b, now, id))
  if first is :replied(x) and second is :replied(y) {
    proof overviews_agree(a, b, now, x, y)
  }

  proof_only(identical(first, second))
}

pub fn the_lists_tell_nothing(a: State, b: State, client: User, now: Now) -> ProofOnly<Bool>
    fails nothing {
  proved require look_alike(a, b, client)
  claim result

  first = outcome(() => (overviews.under_way(client, a, now), overviews.deliveries(client, a, now)))
  second =
    outcome(() => (overviews.under_way(client, b, now), overviews.deliveries(client, b, now)))
  (open_a, open_b) = (visible(a, client, now, false), visible(b, client, now, false))
  (done_a, done_b) = (visible(a, client, now, true), visible(b, client, now, true))
  proof lists_agree(a, b, client, now, false, open_a, open_b)
  proof lists_agree(a, b, client, now, true, done_a, done_b)
  proof_only(identical(first, second))
}

pub fn threads_tell_nothing(a: State, b: State, client: User, id: Text) -> ProofOnly<Bool>
    fails nothing {
  proved require look_alike(a, b, client)
  claim result

  first = outcome(() => threads.list(client, a, id))
  second = outcome(() => threads.list(client, b, id))
  if outcome(() => access.viewer(a, client, id)) is :replied(viewer) {
    proof requests_agree(a, b, id, access.requests(a, viewer), access.requests(b, viewer))
  }

  proof_only(identical(first, second))
}

pub fn addresses_tell_nothing(
  a: State,
  b: State,
  accounts: Members,
  client: User,
  id: Text,
) -> ProofOnly<Bool> fails nothing {
  proved require look_alike(a, b, client)
  claim result

  first = outcome(() => agreements.addresses_in(a, accounts, client, id))
  second = outcome(() => agreements.addresses_in(b, accounts, client, id))
  if first is :replied(x) and second is :replied(y) {
    proof addresses_agree(x, y)
  }

  proof_only(identical(first, second))
}

pub fn a_download_tells_nothing(
  a: State,
  b: State,
  client: User,
  id: Text,
  number: Int,
  step: Int,
  index: Int,
) -> ProofOnly<Bool> fails nothing {
  proved require look_alike(a, b, client)
  claim result

  first = outcome(() => downloads.find(a, client, id, number, step, index))
  second = outcome(() => downloads.find(b, client, id, number, step, index))
  proof_only(identical(first, second))
}

pub fn answering_tells_nothing(
  edit a: State,
  edit b: State,
  edit tx_a: Tx,
  edit tx_b: Tx,
  client: User,
  answer: Answer,
  files: [SavedFile],
) -> ProofOnly<Bool> fails nothing {
  proved require look_alike(a, b, client) and tx_a.now == tx_b.now
  claim result

  first = outcome(() => answer.save(client, edit a, edit tx_a, files))
  second = outcome(() => answer.save(client, edit b, edit tx_b, files))
  proof_only(identical(first, second))
}

pub fn deciding_tells_nothing(
  edit a: State,
  edit b: State,
  edit tx_a: Tx,
  edit tx_b: Tx,
  client: User,
  id: Text,
  number: Int,
  is_agreed: Bool,
  note: Message,
) -> ProofOnly<Bool> fails nothing {
  proved require look_alike(a, b, client) and tx_a.now == tx_b.now
  claim result

  if outcome(() => access.viewer(a, client, id)) is :replied(viewer) {
    proof requests_agree(a, b, id, access.requests(a, viewer), access.requests(b, viewer))
    proof proposals_agree(a, b, id, access.proposals(a, viewer), access.proposals(b, viewer))
  }

  if is_agreed {
    first = outcome(() => proposals.agree(client, edit a, edit tx_a, id, number, note))
    second = outcome(() => proposals.agree(client, edit b, edit tx_b, id, number, note))
    return proof_only(identical(first, second))
  }

  first = outcome(() => proposals.decline(client, edit a, edit tx_a, id, number, note))
  second = outcome(() => proposals.decline(client, edit b, edit tx_b, id, number, note))
  proof_only(identical(first, second))
}

// ## Lemmas

proof fn requests_agree(a: State, b: State, id: Text, x: Map<Int, Request>, y: Map<Int, Request>) {
  require agree_on(a, b, id) and are_saved_requests(a, id, x) and are_saved_requests(b, id, y)
  claim identical(x, y)

  maps_go_by_entries()
  same_members_sorted(x.keys(), y.keys(), (m, n) => m < n)
}

proof fn proposals_agree(
  a: State,
  b: State,
  id: Text,
  x: Map<Int, Proposal>,
  y: Map<Int, Proposal>,
) {
  require agree_on(a, b, id) and are_saved_proposals(a, id, x) and are_saved_proposals(b, id, y)
  claim identical(x, y)

  maps_go_by_entries()
  same_members_sorted(x.keys(), y.keys(), (m, n) => m < n)
}

proof fn addresses_agree(x: Map<Int, Text>, y: Map<Int, Text>) {
  require x.keys().strictly_sorted((m, n) => m < n) and y.keys().strictly_sorted((m, n) => m < n)
  require every number: Int { x.get(number) == y.get(number) }
  claim identical(x, y)

  maps_go_by_entries()
  same_members_sorted(x.keys(), y.keys(), (m, n) => m < n)
}

proof fn overviews_agree(a: State, b: State, now: Moment, x: Overview, y: Overview) {
  require x.id == y.id and agree_on(a, b, x.id) and identical(a.names, b.names)
  require is_true_overview(x, a, now) and is_true_overview(y, b, now)
  claim identical(x, y)

  same_members_sorted(a.contacts_on(x.id), b.contacts_on(x.id), (m, n) => m < n)
  prove every in_a: Map<Int, Request> {
    every in_b: Map<Int, Request> {
      if are_saved_requests(a, x.id, in_a) and are_saved_requests(b, x.id, in_b) {
        identical(in_a, in_b)
      }
    }
  } by {
    requests_agree(a, b, x.id, in_a, in_b)
  }

  prove every in_a: Map<Int, Proposal> {
    every in_b: Map<Int, Proposal> {
      if are_saved_proposals(a, x.id, in_a) and are_saved_proposals(b, x.id, in_b) {
        identical(in_a, in_b)
      }
    }
  } by {
    proposals_agree(a, b, x.id, in_a, in_b)
  }
}

proof fn lists_agree(
  a: State,
  b: State,
  client: User,
  now: Moment,
  is_delivered: Bool,
  xs: [Overview],
  ys: [Overview],
) {
  require look_alike(a, b, client)
  require is_true_list(xs, a, client, now, is_delivered)
    and is_true_list(ys, b, client, now, is_delivered)
  claim identical(xs, ys)

  prove every x in xs {
    every y in ys {
      if x.id == y.id { identical(x, y) }
    }
  } by {
    overviews_agree(a, b, now, x, y)
  }

  same_members_sorted(xs, ys, (x, y) => x.id < y.id)
}
