// The address of each account that has agreed to a change, since anyone can take any name. These
// are the only addresses that a client is sent. They aren't in the overview, because a query that
// takes `db` can't read the accounts.
import server/backend { User }
import server/members { Members }
import ./access { may_see, saved_proposal }
import ./state { database, State }

// By the proposal's number.
export query addresses(user: User, project_id: Text) -> Map<Int, Text> {
  addresses_in(database.state(), database.members(), user, project_id)
}

// No address is saved with an agreement, since an account keeps its own for good.
pub fn addresses_in(db: State, accounts: Members, user: User, project_id: Str) -> Map<Int, Text> {
  claim succeeds == may_see(db, user, project_id)
  claim if succeeds { result.keys().strictly_sorted((a, b) => a < b) }

  // Each agreement has the address of the account that agreed, and no other proposal has any.
  claim if succeeds {
    every number: Int {
      result.get(number) == match saved_proposal(db, project_id, number)?.ending {
        some(ending) if ending.decision == :agree => accounts.get(ending.stamp.author_id)?.name
        _ => none
      }
    }
  }

  var found = Map<Int, Text>()
  for number, proposal in access.proposals(db, access.viewer(db, user, project_id)) {
    if not proposal.is_agreed() { continue }
    signer = accounts.get(proposal.latest().author_id) else panic("only an invitee is removed")
    found[number] = signer.name
  }

  found
}
