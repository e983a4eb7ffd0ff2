// A request, and the history of who did what to it.
import server/backend_uploads { SavedFile }
import ../share/turns { Action, Standing }
import ./clock { Minute, Wait, minute_of }

pub type Title = Text
  where not it.is_blank() and it.char_count() <= 120, "Say what you need, in up to 120 characters."

pub type Message = Text where it.char_count() <= 5_000, "Keep it to 5,000 characters."

// One step in a request's history. `standing` is where it left the request.
pub data Move {
  action: Action,
  standing: Standing,
  author_id: Text,
  at: Moment,
  message: Message,
  files: List<SavedFile> = [],
}

pub data Request { title: Title, posted: Move, later: List<Move> = [] }

pub fn Request.moves(self) -> List<Move> { [@posted] + @later }
pub fn Request.latest(self) -> Move { @later.last() else @posted }
pub fn Request.standing(self) -> Standing { @latest().standing }
pub fn Request.is_open(self) -> Bool { @standing().stage.turn() is not none }

// Adding to an answer, or stopping work, doesn't begin a new turn.
pub fn Request.turn_began(self) -> Moment {
  moves = @moves()
  other_turn =
    moves.find_last_where(move => move.standing.stage != @standing().stage) else return @posted.at
  moves[other_turn + 1].at
}

pub fn Request.was_open_during(self, from: Minute, until: Minute) -> Bool {
  minute_of(@posted.at) < until and (@is_open() or minute_of(@latest().at) > from)
}

// The times for which this request held things up, if nobody touches it before `until`.
pub fn Request.waits(self, until: Minute) -> List<Wait> {
  // The client's clock only starts at a step that left work stopped for them.
  claim every wait in result {
    wait.side == :studio or any move in @moves() {
      wait.from == minute_of(move.at)
        and move.standing == Standing { stage: :asked, is_blocking: true }
    }
  }

  moves = @moves()
  var waits = List<Wait>()
  for index, move in moves {
    side = move.standing.held_up_by() else continue
    ended = if moves.get(index + 1) is some(next) { minute_of(next.at) } else { until }
    waits.push(Wait { side, from: minute_of(move.at), until: ended })
  }

  waits
}
