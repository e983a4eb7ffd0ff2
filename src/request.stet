// A request, and the history of who did what to it.
import server/backend_uploads { SavedFile }
import ../share/turns { Action, Side, Standing }
import ./clock { Minute, Wait, is_covered, minute_of }
import ./stamp { Stamp }

pub type Title = Text
  where not it.is_blank() and it.char_count() <= 120, "Say what you need, in up to 120 characters."

pub type Message = Text where it.char_count() <= 5_000, "Keep it to 5,000 characters."

// Each step rewrites its request, so a client can't be left to add to one without end. This is
// enough for 250 files.
pub const max_answers_in_turn = 50

// One step in a request's history. `standing` is where it left the request.
pub data Step {
  action: Action,
  standing: Standing,
  author_id: Text,
  author_name: Text? = none,  // As it was then. An older release didn't save it.
  at: Moment,
  message: Message,
  files: List<SavedFile> = [],
}

pub fn Step.new(
  take stamp: Stamp,
  action: Action,
  standing: Standing,
  message: Message,
  files: [SavedFile],
) -> Step {
  Stamp { author_id, author_name, at } = take stamp
  Step { action, standing, author_id, author_name, at, message, files }
}

// `stops_at` is 9:00 on the date that it was posted with. It stays on the record once it's spent.
pub data Request { title: Title, posted: Step, later: List<Step> = [], stops_at: Moment? = none }

pub fn Request.steps(self) -> List<Step> { [@posted] + @later }

pub fn Request.latest(self) -> Step {
  claim result == @step(@later.size)

  @later.last() else @posted
}

pub fn Request.standing(self) -> Standing { @latest().standing }

pub fn Request.is_open(self) -> Bool {
  claim result == (@step(@later.size).standing.stage is :asked | :answered)

  @standing().stage.turn() is not none
}

// When work will stop, or none if there's no date or it's spent. Every step that can follow the
// posting spends it, and steps are never removed, so nothing brings it back.
pub fn Request.coming_stop(self) -> Moment? {
  if @later.is_empty() { @stops_at } else { none }
}

// Adding to an answer, or stopping work, doesn't begin a new turn.
pub fn Request.turn_began(self) -> Moment {
  steps = @steps()
  other_turn =
    steps.find_last_where(step => step.standing.stage != @standing().stage) else return @posted.at
  steps[other_turn + 1].at
}

// How many times the client has answered since the studio's last step.
pub fn Request.unread_answers(self) -> Int {
  claim 0 <= result <= @later.size
  claim every index in @later.size - result..@later.size {
    @later[index].standing.stage == :answered
  }

  claim result == @later.size or @later[@later.size - result - 1].standing.stage != :answered

  studios = @later.find_last_where(step => step.standing.stage != :answered) else return @later.size
  @later.size - studios - 1
}

pub fn Request.was_open_during(self, from: Minute, until: Minute) -> Bool {
  claim every side: Side {
    every minute in from..until {
      if @holds_up(side, minute) { result }
    }
  }

  minute_of(@posted.at) < until and (@is_open() or @later.any(step => minute_of(step.at) > from))
}

// The times before `until` for which this request held things up, if nobody touches it again.
pub fn Request.waits(self, until: Minute) -> List<Wait> {
  claim every side: Side {
    every minute: Minute {
      is_covered(result, side, minute) == (minute < until and @holds_up(side, minute))
    }
  }

  steps = @steps()
  var waits = List<Wait>(), from = minute_of(@posted.at)
  for index, step in steps {
    invariant every i in 0..index { minute_of(@step(i).at) <= from }
    invariant any i in 0..max(index, 1) { minute_of(@step(i).at) == from }
    invariant every side: Side {
      every minute: Minute {
        is_covered(waits, side, minute)
          == (minute < until and any i in 0..index { @holds_up_at(i, side, minute) })
      }
    }

    from = max(from, minute_of(step.at))
    side = step.standing.held_up_by() else continue
    ended = if steps.get(index + 1) is some(next) { minute_of(next.at) } else { until }
    waits.push(Wait { side, from, until: min(ended, until) })
  }

  waits
}

// ## What it means to hold things up

// Whether this request runs `side`'s clock in that minute.
pub spec fn Request.holds_up(self, side: Side, minute: Int) -> Bool {
  any index in 0..=@later.size { @holds_up_at(index, side, minute) }
}

spec fn Request.holds_up_at(self, index: Int, side: Side, minute: Int) -> Bool {
  standing = @step(index).standing
  @is_latest_step(index, minute) and match side {
    :client => standing.stage == :asked and standing.is_blocking
    :studio => standing.stage == :answered
  }
}

// Steps that were saved before there was a rule about their order may be out of it. One of those
// takes effect only once all the earlier ones have.
spec fn Request.is_latest_step(self, index: Int, minute: Int) -> Bool {
  (every earlier in 0..=index { minute_of(@step(earlier).at) <= minute })
    and (index == @later.size or minute < minute_of(@step(index + 1).at))
}

pub spec fn Request.step(self, index: Int) -> Step {
  if 1 <= index <= @later.size { @later[index - 1] } else { @posted }
}

// Nobody is charged for a time before the request was posted. Once it has been answered the client
// is charged no more and the studio is, and once it's closed neither is.
pub proof fn nobody_is_charged_unfairly(request: Request, side: Side, minute: Minute) {
  spec is_after_every_step = every index in 0..=request.later.size {
    minute_of(request.step(index).at) <= minute
  }

  claim if minute < minute_of(request.posted.at) { not request.holds_up(side, minute) }
  claim if is_after_every_step and request.standing().stage == :answered {
    request.holds_up(side, minute) == (side == :studio)
  }

  claim if is_after_every_step and request.standing().stage is :accepted | :withdrawn {
    not request.holds_up(side, minute)
  }
}

pub proof fn a_step_changes_no_earlier_minute(
  before: Request,
  after: Request,
  step: Step,
  side: Side,
  minute: Minute,
) {
  require after.posted == before.posted and after.later == before.later + [step]
  require minute < minute_of(step.at)
  claim after.holds_up(side, minute) == before.holds_up(side, minute)
}

// Unless the studio stops work by hand, the client isn't charged before the date, and isn't charged
// at all if they answered before it, whatever is reopened or resumed afterward.
pub proof fn a_date_charges_nobody_unfairly(request: Request, stops_at: Moment, minute: Minute) {
  require request.stops_at == stops_at and follows_the_rules(request)
  require every index in 1..=request.later.size { request.step(index).action != :stop_work }
  claim if request.holds_up(:client, minute) { minute_of(stops_at) <= minute }
  claim if any index in 1..=request.later.size {
    request.step(index).action == :answer and request.step(index).at < stops_at
  } {
    not request.holds_up(:client, minute)
  }

  prove every index in 0..=request.later.size {
    (if request.step(index).standing.is_blocking {
      index >= 1 and request.step(1).action == :stop_by_date
    }) and (index == 0 or request.step(1).at <= request.step(index).at)
  } by {
    only_its_date_stopped_it(request, index)
  }
}

// What `State.rules` asks of each step, in a request that has a date.
spec fn follows_the_rules(request: Request) -> Bool {
  not request.posted.standing.is_blocking and every index in 1..=request.later.size {
    request.step(index - 1).standing.after(request.step(index).action)
        == request.step(index).standing
      and request.step(index - 1).at <= request.step(index).at
      and if request.step(index).action == :stop_by_date {
        index == 1 and request.stops_at is some(at) and at <= request.step(index).at
      }
  }
}

proof fn only_its_date_stopped_it(request: Request, index: Size) {
  require index <= request.later.size and follows_the_rules(request)
  require every other in 1..=request.later.size { request.step(other).action != :stop_work }
  claim if request.step(index).standing.is_blocking {
    index >= 1 and request.step(1).action == :stop_by_date
  }

  claim index == 0 or request.step(1).at <= request.step(index).at

  if index > 0 { only_its_date_stopped_it(request, index - 1) }
}
