// Disabling an account is never refused, since shutting out a stolen one can't wait. So if that
// leaves nobody who could stop the client's clock, it's stopped for them, and the studio is mailed.
import server/backend { Staff, Tx, User }
import server/private_rows { Private }
import ../share/turns { Standing }
import ./access { saved_request }
import ./backdating
import ./request { Message, Request, Step }
import ./stalled_clock_mail
import ./stamp { Stamp }
import ./state { NameTable, State }

type Key = (Text, Int)  // A request's project id and number.

// Call this in the change that disables `user_id`.
pub fn stop_clocks(staff: Staff, edit db: State, edit tx: Tx, user_id: Str) {
  claim identical(db, State { ..old db, requests: db.requests })
  claim only_resumes(old db, db, old tx, user_id)
  claim if succeeds {
    every key: Key {
      if is_stranded(old db, old tx, user_id, key) { has_resumed(old db, db, old tx, key) }
    }
  }

  stranded = stranded_requests(staff, db, tx, user_id)
  for key, request in stranded {
    invariant only_resumes(old db, db, old tx, user_id)
    invariant every done, _ in stranded { _rest.has(done) or has_resumed(old db, db, old tx, done) }

    stalled = resumed(request, tx, db.names)
    stalled_clock_mail.queue(edit tx, key.0, key.1, stalled)
    db.requests.put(key, Private(key.0, stalled))
  }
}

// It's a step like any other, so that both sides can see what happened.
fn resumed(request: Request, tx: Tx, names: NameTable) -> Request {
  standing = Standing { stage: :asked, is_blocking: false }
  why: Message = "The client's clock was stopped, since none of them could sign in to answer."
  step = Step(Stamp(tx, names), :resume_work, standing, why, [])
  Request { ..request, later: request.later + [step] }
}

fn stranded_requests(staff: Staff, db: State, tx: Tx, user_id: Str) -> Map<Key, Request> {
  claim if succeeds {
    (every key: Key { result.has(key) == is_stranded(db, tx, user_id, key) })
      and are_saved(db, result)
  }

  var found = Map<Key, Request>()
  project_ids = db.projects_of(user_id)
  for done, project_id in project_ids {
    invariant are_saved(db, found)
    invariant every key: Key {
      found.has(key) == (is_stranded(db, tx, user_id, key) and project_ids[..done].has(key.0))
    }

    if db.has_client_who_can_sign_in(tx.members, project_id) { continue }
    viewer = access.viewer(db, User.of_staff(staff), project_id)
    if access.project(db, viewer).delivered_at is not none { continue }

    // These steps can't be backdated either, so then it's left to the studio to resume work.
    record = access.record(db, viewer)
    backdating.check(record, tx.now) catch _ { continue }
    prove access.may_take_step(db, project_id, tx.now)
    for number, request in record.requests {
      invariant are_saved(db, found)
      invariant every key: Key {
        found.has(key)
          == (is_stranded(db, tx, user_id, key)
            and (project_ids[..done].has(key.0) or (key.0 == project_id and not _rest.has(key.1))))
      }

      if request.standing().held_up_by() == :client { found[(project_id, number)] = request }
    }
  }

  found
}

// ## What the claims mean

// Work has stopped for this request, on one of this person's projects, and no client can sign in.
spec fn is_stranded(db: State, tx: Tx, user_id: Str, key: Key) -> Bool {
  saved_request(db, key.0, key.1)?.standing() == Standing { stage: :asked, is_blocking: true }
    and db.contacts.has((key.0, user_id))
    and not db.has_client_who_can_sign_in(tx.members, key.0)
    and access.may_take_step(db, key.0, tx.now)
}

spec fn are_saved(db: State, requests: Map<Key, Request>) -> Bool {
  every key, request in requests { saved_request(db, key.0, key.1) == request }
}

spec fn has_resumed(before: State, after: State, tx: Tx, key: Key) -> Bool {
  saved_request(before, key.0, key.1) is some(was)
    and saved_request(after, key.0, key.1) is some(now)
    and resumed(was, tx, before.names) returns _
    and identical(now, resumed(was, tx, before.names))
    and not now.standing().is_blocking
}

spec fn only_resumes(before: State, after: State, tx: Tx, user_id: Str) -> Bool {
  every key: Key {
    identical(after.requests.row(key), before.requests.row(key))
      or (is_stranded(before, tx, user_id, key) and has_resumed(before, after, tx, key))
  }
}
