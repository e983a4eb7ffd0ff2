// What `State.rules` asks of each row that a change touches. A row is none before it's added, and
// after it's removed. The mutations don't call these, so a slip in one can't hide in the other.
import ../share/turns { Side }
import ./request { Request }

pub fn grew_by_one_step(was: Request?, now: Request?) -> Bool {
  request = now else return false
  previous = was else return request.later.is_empty()
  request.title == previous.title
    and request.posted == previous.posted
    and request.later.size == previous.later.size + 1
    and request.later[..previous.later.size] == previous.later
}

pub fn is_in_turn(was: Request?, now: Request?) -> Bool {
  step = now?.latest() else return false
  previous = was else return step.action == :post and step.standing.stage == :asked
  previous.standing().after(step.action) == step.standing
    and (step.action != :reopen or not step.message.is_blank())
}

// `side` is none for someone who has nothing to do with the project.
pub fn is_for_side(now: Request?, side: Side?) -> Bool {
  step = now?.latest() else return false
  if step.action == :answer { side == :client } else { side == :studio }
}
