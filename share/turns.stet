// How a request passes between the two sides.

pub type Side = client | studio
pub type Stage = asked | answered | accepted | withdrawn

// `is_blocking` says that work has stopped for the request.
pub data Standing { stage: Stage, is_blocking: Bool }

pub type Action =
  | post
  | answer
  | accept
  | reopen
  | withdraw
  | stop_work
  | resume_work
  | stop_by_date
  | miss_date  // The date came when no client could sign in, so work went on.

// Whether it's a step that the server takes for the studio, when a request's date comes.
pub fn Action.is_by_date(self) -> Bool { self is :stop_by_date | :miss_date }

pub table Action.side(self) -> Side {
  :answer => :client
  else    => :studio
}

// Whose turn it is, or none if the request is closed.
pub table Stage.turn(self) -> Side? {
  :asked    => :client
  :answered => :studio
  else      => none
}

// Whose clock a request runs.
pub fn Standing.held_up_by(self) -> Side? {
  claim (result == :client) == (@stage == :asked and @is_blocking)
  claim (result == :studio) == (@stage == :answered)

  if @stage == :asked and not @is_blocking { none } else { @stage.turn() }
}

// Whether the request keeps a client from leaving its project, when none of the others can sign in.
pub fn Standing.prevents_leaving(self, leaver_can_sign_in: Bool) -> Bool {
  claim if leaver_can_sign_in { result == (@is_blocking and @stage is :asked | :answered) }

  // Someone who can't sign in isn't missed, but nobody leaves while the client's clock is running.
  claim if not leaver_can_sign_in { result == (@is_blocking and @stage == :asked) }

  @held_up_by() == :client or (leaver_can_sign_in and @is_blocking and @stage.turn() is not none)
}

// Where the request stands after `action`, or none if that can't be done now.
pub fn Standing.after(self, action: Action) -> Standing? {
  // A closed request stays closed.
  claim if @stage is :accepted | :withdrawn { result is none }

  // The client can always stop their clock by answering.
  claim if @stage == :asked and action == :answer { result?.stage == :answered }

  // The studio can't be rid of an answer without accepting it or reopening the request.
  claim if @stage == :answered and result is some(next) and next.stage != :answered {
    action is :accept | :reopen
  }

  // Only an answer can be accepted or reopened, and only answering makes one.
  claim if action is :accept | :reopen { (result is not none) == (@stage == :answered) }
  claim if result is some(next) { (next.stage == :answered) == (action == :answer) }

  // Work stops and resumes just when the studio says so, by hand or by a date.
  claim if result is some(next) {
    next.is_blocking == match action {
      :stop_work | :stop_by_date => true
      :resume_work => false
      else => @is_blocking
    }
  }

  Standing {
    stage: try next_stage(action, @stage, @is_blocking),
    is_blocking: action is :stop_work | :stop_by_date or (@is_blocking and action != :resume_work),
  }
}

table next_stage(action: Action, stage: Stage, is_blocking: Bool) -> Stage? {
  :answer       | :asked or :answered | _     => :answered
  :accept       | :answered           | _     => :accepted
  :reopen       | :answered           | _     => :asked
  :withdraw     | :asked              | _     => :withdrawn
  :stop_work    | :asked              | false => :asked
  :resume_work  | :asked              | true  => :asked
  :stop_by_date | :asked              | false => :asked
  :miss_date    | :asked              | false => :asked
  _             | _                   | _     => none
}
