// Who took a step, what they were called then, and when. Every step gets those from here, whether
// it's in a request or a proposal.
import server/backend { Tx }
import ./account
import ./state { NameTable }

pub data Stamp { author_id: Text, author_name: Text, at: Moment }

// A date's step has no caller, so its id and name are blank.
pub fn Stamp.new(tx: Tx, names: NameTable) -> Stamp {
  Stamp { author_id: tx.user_id, author_name: account.name_of(names, tx.user_id), at: tx.now }
}
