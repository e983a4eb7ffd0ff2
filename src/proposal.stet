// A proposal to change a promise, and how it ended.
import time { Date }
import ./promise { Change }
import ./request { Message }
import ./stamp { Stamp }

pub type Decision = agree | decline | withdraw

pub data Ending { decision: Decision, note: Message, stamp: Stamp }

// Lapsing is nobody's step, so one that has lapsed has no `ending`.
pub data Proposal { terms: Change, reason: Message, proposed: Stamp, ending: Ending? = none }

pub fn Proposal.latest(self) -> Stamp {
  if @ending is some(ending) { ending.stamp } else { @proposed }
}

// `today` is the date in the project's time zone.
pub fn Proposal.is_waiting(self, today: Date) -> Bool {
  claim result == (@ending is none and every day_off in @terms.days_off { today < day_off })

  @ending is none and @terms.days_off.all(day_off => today < day_off)
}

pub fn Proposal.is_agreed(self) -> Bool { @ending is some(ending) and ending.decision == :agree }

// All that these proposals add to the original promise. It isn't saved anywhere else.
pub fn agreed_change(proposals: Map<Int, Proposal>) -> Change {
  claim result.more_days == proposals.values().sum(it => {
    if it.ending?.decision == :agree { it.terms.more_days } else { 0 }
  })

  claim every date: Date {
    result.days_off.has(date) == any _, it in proposals {
      it.ending?.decision == :agree and it.terms.days_off.has(date)
    }
  }

  agreed = proposals.map((_, it) => if it.is_agreed() { it.terms } else { Change {} })
  Change { more_days: agreed.sum(it => it.more_days), days_off: agreed.flat_map(it => it.days_off) }
}
