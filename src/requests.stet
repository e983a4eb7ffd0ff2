// Posting a request, answering it, and deciding on the answer. None of these takes a time: each
// step gets the server's.
import calls { Seen }
import time { Date }
import server/backend { After, Staff, Tx, User }
import server/backend_uploads { SavedFile }
import server/private_rows { Private }
import ../share/file_limits { max_file_bytes, max_files }
import ../share/turns { Action, Stage, Standing }
import ./access { Viewer }
import ./backdating
import ./clock
import ./projects
import ./promise { Promise, zone_of }
import ./request { Message, Request, Step, Title, max_answers_in_turn }
import ./stamp { Stamp }
import ./state { State }
import ./threads { Revision }
import ./timeline
import ./turn_mail
import ./words { full_date }

pub data NewRequest { title: Title, message: Message, is_blocking: Bool, stops_on: Date? = none }

pub type Files = calls.Uploads<max_files, max_file_bytes>

// Returns the request's number.
export mutation post(
  _: Staff,
  project_id: Text,
  files: Files,
  wanted: NewRequest,
) -> After<Posting, Int> {
  After(Posting { project_id, wanted, files })
}

data Posting { project_id: Text, wanted: NewRequest, files: Files }

Posting is backend_uploads.Change {
  fn save(self, staff: Staff, edit db: State, edit tx: Tx, files: [SavedFile]) -> Int {
    // What's saved is what was sent, so work has stopped only if the studio said so.
    claim if succeeds {
      access.saved_request(db, @project_id, result) is some(saved)
        and saved.standing() == Standing { stage: :asked, is_blocking: @wanted.is_blocking }
        and saved.title == @wanted.title
        and saved.posted.message == @wanted.message
        and saved.posted.files == files
        and access.saved_project(old db, @project_id) is some(asked_in)
        and is_opening_of(saved.coming_stop(), @wanted.stops_on, asked_in.original_promise)
    }

    viewer = access.viewer_for(:post, db, User.of_staff(staff), @project_id)
    (project, record) = (access.project(db, viewer), access.record(db, viewer))
    projects.check_under_way(project)
    backdating.check(record, tx.now)

    // The rule that steps come in order rests on this, and its proof is unsteady without it.
    prove every earlier: Int {
      if access.saved_request(db, @project_id, earlier) is some(other) {
        other.latest().at <= tx.now
      }
    }

    NewRequest { title, message, is_blocking, .. } = @wanted
    check_client_can_be_asked(db, tx, @project_id, is_blocking)
    stops_at = checked_stop(@wanted, project.current_promise(record.proposals), tx.now)

    standing = Standing { stage: :asked, is_blocking }
    posted = Step(Stamp(tx, db.names), :post, standing, message, files)
    number = db.requests.count_under(@project_id) + 1
    request = Request { title, posted, stops_at }
    turn_mail.queue(db, edit tx, @project_id, number, request)
    db.requests.insert((@project_id, number), Private(@project_id, request))
    number
  }
}

// When work is to stop, or none if no date was given.
fn checked_stop(wanted: NewRequest, current_promise: Promise, now: Moment) -> Moment? {
  claim succeeds == match wanted.stops_on {
    none => true
    some(given) =>
      not wanted.is_blocking and current_promise.is_upcoming(given, current_promise.date_at(now))
  }

  claim if succeeds { is_opening_of(result, wanted.stops_on, current_promise) }

  date = wanted.stops_on else return none
  if wanted.is_blocking {
    fail calls.invalid(
      "Work has already stopped for this request, so it can't also have a date to stop on.",
      field: "stops_on",
    )
  }

  if current_promise.why_not_upcoming(date, current_promise.date_at(now)) is some(why) {
    fail calls.invalid("{full_date(date)} {why}.", field: "stops_on")
  }

  clock.start_of(timeline.opening(zone_of(current_promise), date))
}

spec fn is_opening_of(at: Moment?, date: Date?, promise: Promise) -> Bool {
  day = date else return at is none
  at == clock.start_of(timeline.opening(zone_of(promise), day))
}

// An invitee can be asked, but it wouldn't be fair to start a clock that nobody can stop.
fn check_client_can_be_asked(db: State, tx: Tx, project_id: Str, is_blocking: Bool) {
  claim succeeds
    == if is_blocking {
      db.has_client_who_can_sign_in(tx.members, project_id)
    } else {
      db.has_enabled_client(tx.members, project_id)
    }

  if not db.has_enabled_client(tx.members, project_id) {
    fail calls.invalid(
      "Nobody could answer this yet. Add someone from the client to the project first."
    )
  }

  if is_blocking and not db.has_client_who_can_sign_in(tx.members, project_id) {
    fail calls.invalid(
      "Work can't stop while none of the client's people can sign in. One of them has to accept their invitation first."
    )
  }
}

// This takes no `Seen`, since a screen that's out of date mustn't keep the client's clock running.
export mutation answer(
  _: User,
  project_id: Text,
  number: Int,
  files: Files,
  message: Message,
) -> After<Answer, ()> {
  After(Answer { project_id, number, message, files })
}

pub data Answer { project_id: Text, number: Int, message: Message, files: Files }

pub Answer is backend_uploads.Change {
  fn save(self, user: User, edit db: State, edit tx: Tx, files: [SavedFile]) {
    // A client can always stop their clock, and what they sent is what's saved.
    spec was = access.saved_request(old db, @project_id, @number)
    claim if user.role == 0
        and access.may_see(old db, user, @project_id)
        and access.saved_project(old db, @project_id)?.delivered_at is none
        and was is some(request)
        and request.is_open()
        and (request.standing().stage == :asked or request.unread_answers() < 50)
        and request.latest().at <= (old tx).now
        and not (@message.is_blank() and files.is_empty()) {
      succeeds
    }

    claim if succeeds {
      access.saved_request(db, @project_id, @number)?.latest() is some(step)
        and step.standing.stage == :answered
        and step.message == @message
        and step.files == files
    }

    viewer = access.viewer_for(:answer, db, user, @project_id)
    if @message.is_blank() and files.is_empty() {
      fail calls.invalid("Write your answer, or attach a file.", field: "message")
    }

    add_step(edit db, edit tx, viewer, @number, :answer, @message, files)
  }
}

// Any of the studio's steps after posting. It's refused if there's been one that they haven't seen.
export mutation decide(
  staff: Staff,
  edit db: State,
  edit tx: Tx,
  seen: Seen<Revision>,
  action: Action,
  message: Message,
) {
  claim if succeeds {
    access.saved_request(db, seen.value.project_id, seen.value.number)?.latest() is some(step)
      and step.action == action
      and step.message == message
  }

  Revision { project_id, number, .. } = seen.value
  viewer = access.viewer_for(action, db, User.of_staff(staff), project_id)
  if action.is_by_date() {
    fail calls.forbidden("Only a request's date can take that step.")
  }

  seen.check_unchanged(threads.revision(viewer, number, access.request(db, viewer, number)))
  if action == :reopen and message.is_blank() {
    fail calls.invalid("Tell the client what's still missing.", field: "message")
  }

  backdating.check(access.record(db, viewer), tx.now)
  add_step(edit db, edit tx, viewer, number, action, message, [])
}

pub fn add_step(
  edit db: State,
  edit tx: Tx,
  viewer: Viewer,
  number: Int,
  action: Action,
  message: Message,
  files: [SavedFile],
) {
  projects.check_under_way(access.project(db, viewer))
  var request = access.request(db, viewer, number)
  if tx.now < request.latest().at { fail backdating.refusal() }
  current = request.standing()
  standing = current.after(action) else fail calls.invalid(why_not(action, current.stage))
  if action is :reopen | :stop_work {
    check_client_can_be_asked(db, tx, viewer.project_id(), standing.is_blocking)
  }

  request.later.push(Step(Stamp(tx, db.names), action, standing, message, files))
  if request.unread_answers() > max_answers_in_turn {
    fail calls.invalid(
      "You can't add any more to this answer. The studio can reopen the request if it needs more."
    )
  }

  turn_mail.queue(db, edit tx, viewer.project_id(), number, request)
  db.requests.put((viewer.project_id(), number), Private(viewer.project_id(), request))
}

table why_not(action: Action, stage: Stage) -> Str {
  _            | :accepted  => "The studio has already accepted an answer to this request."
  _            | :withdrawn => "The studio has withdrawn this request."
  _            | :answered  => "The client has answered. Accept their answer, or reopen the request."
  :stop_work   | :asked     => "Work has already stopped for this request."
  :resume_work | :asked     => "Work hasn't stopped for this request."
  _            | :asked     => "The client hasn't answered this request yet."
}
