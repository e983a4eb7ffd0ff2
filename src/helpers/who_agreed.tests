// Agreements by people who share a name, for the tests of both screens that say who agreed.
import test_tabs { BrowserTab }
import server/scenarios { TestClient }
import ../contacts
import ../people
import ../projects
import ../proposal { Decision }
import ../proposals
import ../state { Name }
import ./accounts { id_of, rename, signed_in }
import ./proposing { agree_to, offer }
import ./set_up { added, sam_and_cleo, two_weeks }

pub fn undated(byline: Str) -> Text { byline.cut_text(" on Mon, Mar 1, ").0 }

pub fn addresses_sent(tab: BrowserTab) -> List<Text> {
  ["admin", "cleo", "dana", "ivy", "mal", "otto", "sam"]
    .map(name => Text("{name}@example.com"))
    .filter(address => tab.received_text().contains(address))
}

// Sam takes Cleo off the project, agrees to 20 more days from another account that's called Cleo,
// and puts her back. Returns Sam, Cleo, that account and the project's id.
pub fn agreed_by_impostor() -> (TestClient, TestClient, TestClient, Text) {
  (sam, cleo, id) = sam_and_cleo()
  other = added(sam, id, "other")
  for person in [copy cleo, copy other] { rename(person, "Cleo") }
  sam.send(Server.contacts.remove(id, id_of(sam, "cleo")))
  offer(sam, id, more_days: 20)
  agree_to(other, id, 1)
  sam.send(Server.contacts.add(id, "Cleo", "cleo@example.com"))
  sam.send(Server.contacts.remove(id, id_of(sam, "other")))
  (sam, cleo, other, id)
}

// ## Rounds of proposals

pub type Who = cleo | dana | otto

// What becomes of the client who was asked to decide.
pub type Fate = stays | renamed | taken_off | disabled | hired

// Ivy stays on the project and decides nothing, and Mal is a client of another. `read_names` gives
// who agreed to each change, as one of the project's screens has it.
pub fn check_rounds(
  rounds: [(Who, Decision, Fate)],
  read_names: fn(BrowserTab, Str) -> List<Text>,
) {
  ((sam, _, id), admin) = (sam_and_cleo(), signed_in("admin"))
  for name in ["dana", "otto"] { _ = added(sam, id, Name(name)) }
  ivy = added(sam, id, "ivy")
  mal = added(sam, sam.send(Server.projects.create(two_weeks(name: "Menu"))), "mal")
  var addresses = List<Text>()
  for index, (who, decision, fate) in rounds {
    (user_id, address) = (id_of(admin, who.name), "{who.name}@example.com")
    admin.send(Server.people.set_disabled(user_id, false))
    admin.send(Server.people.set_role(user_id, :client))
    sam.send(Server.contacts.add(id, "Cleo", address))
    client = signed_in(who.name)
    rename(client, "Cleo")
    offer(sam, id, more_days: 1)
    match decision {
      :agree => agree_to(client, id, index + 1)
      :decline => client.send(Server.proposals.decline(id, index + 1, ""))
      :withdraw => sam.send(Server.proposals.withdraw(id, index + 1))
    }

    if decision == :agree { addresses.push(address) }
    match fate {
      :stays => {}
      :renamed => rename(client, "Ivy")
      :taken_off => sam.send(Server.contacts.remove(id, user_id))
      :disabled => admin.send(Server.people.set_disabled(user_id, true))
      :hired => admin.send(Server.people.set_role(user_id, :staff))
    }
  }

  (his, hers) = (sam.open_tab("/"), ivy.open_tab("/"))
  expected = addresses.map(address => Text("Cleo ({address})"))
  expect read_names(his, id) == expected and read_names(hers, id) == expected
  expect Set.of(addresses_sent(hers)) == Set.of(addresses)

  strangers = mal.open_tab("/")
  expect read_names(strangers, id).is_empty() and addresses_sent(strangers).is_empty()
}
