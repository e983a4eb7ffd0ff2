// Names needn't be unique, so both screens give the address of the account that agreed.
import test_tabs { BrowserTab, css }
import server/scenarios { TestClient, kill, start }
import ./agreements
import ./contacts
import ./helpers/accounts { id_of, rename, signed_in }
import ./helpers/calendar { march }
import ./helpers/proposing { agree_to, offer }
import ./helpers/set_up { added, figures, sam_and_cleo, two_weeks }
import ./main { play }
import ./people
import ./projects
import ./proposal { Decision }
import ./proposals
import ./state { Name }

with scenarios, test_tabs

// Who agreed to each change, oldest first.
fn on_page(tab: BrowserTab, project_id: Str) -> List<Text> {
  tab.visit("/projects/{project_id}")
  tab.texts(css(".step")).filter_map(it => it.strip_prefix("Agreed by ").map(undated)).reversed()
}

fn on_statement(tab: BrowserTab, project_id: Str) -> List<Text> {
  tab.visit("/projects/{project_id}/statement")
  tab.texts(css("#changes tbody td:last-child")).map(undated)
}

fn who_agreed(tab: BrowserTab, project_id: Str) -> (List<Text>, List<Text>) {
  (on_page(tab, project_id), on_statement(tab, project_id))
}

fn undated(byline: Str) -> Text { byline.cut_text(" on Mon, Mar 1, ").0 }

fn check_who_agreed(reader: TestClient, project_id: Str, expected: List<Text>) {
  expect who_agreed(reader.open_tab("/"), project_id) == (expected, expected)
}

test "staff who agree under the client's name leave their own address on the record" {
  play(() => {
    (sam, cleo, id) = sam_and_cleo()
    other = added(sam, id, "other")
    for person in [copy cleo, copy other] { rename(person, "Cleo") }
    sam.send(Server.contacts.remove(id, id_of(sam, "cleo")))
    offer(sam, id, more_days: 20)
    agree_to(other, id, 1)
    sam.send(Server.contacts.add(id, "Cleo", "cleo@example.com"))
    sam.send(Server.contacts.remove(id, id_of(sam, "other")))
    expect figures(cleo, id) == (0, march(31).plus_days(9) else never)
    for reader in [copy sam, copy cleo] {
      check_who_agreed(reader, id, ["Cleo (other@example.com)"])
    }

    rename(other, "Someone")
    sam.send(Server.people.set_disabled(id_of(sam, "other"), true))
    kill()
    start([])
    for reader in [sam, cleo] { check_who_agreed(reader, id, ["Cleo (other@example.com)"]) }
  })
}

test "a client is sent no address of someone who only proposed or declined" {
  play(() => {
    (sam, cleo, id) = sam_and_cleo()
    dana = added(sam, id, "dana")
    mal = added(sam, sam.send(Server.projects.create(two_weeks(name: "Menu"))), "mal")
    offer(sam, id, more_days: 20)
    dana.send(Server.proposals.decline(id, 1, ""))
    offer(sam, id, more_days: 2)
    agree_to(cleo, id, 2)
    for reader in [dana, cleo] {
      tab = reader.open_tab("/")
      expect who_agreed(tab, id) == (["cleo (cleo@example.com)"], ["cleo (cleo@example.com)"])
      expect addresses_sent(tab) == ["cleo@example.com"]
    }

    expect mal.send(Server.agreements.addresses(id)) fails e and e.kind is :not_found
    expect addresses_sent(mal.open_tab("/projects/{id}")).is_empty()
  })
}

// An address is read from the account, so the account has to stay.
test "staff can't remove an account that has agreed, even by inviting it again" {
  play(() => {
    ((sam, cleo, id), admin) = (sam_and_cleo(), signed_in("admin"))
    offer(sam, id, more_days: 2)
    agree_to(cleo, id, 1)
    admin.send(Server.people.set_disabled(id_of(sam, "cleo"), each(true, false)))
    expect admin.send(Server.people.invite("Cleo", "cleo@example.com", :client)) fails _
    expect admin.send(Server.people.withdraw(id_of(sam, "cleo"))) fails _
    expect sam.send(Server.agreements.addresses(id)).values() == ["cleo@example.com"]
  })
}

// ## Generated agreements

type Who = cleo | dana | otto

// What becomes of the client who was asked to decide.
type Fate = stays | renamed | taken_off | disabled | hired

fn addresses_sent(tab: BrowserTab) -> List<Text> {
  ["admin", "cleo", "dana", "ivy", "mal", "otto", "sam"]
    .map(name => Text("{name}@example.com"))
    .filter(address => tab.received_text().contains(address))
}

// Ivy stays on the project and decides nothing, and Mal is a client of another. `read_names` gives
// who agreed to each change, as one of the project's screens has it.
fn check_rounds(rounds: [(Who, Decision, Fate)], read_names: fn(BrowserTab, Str) -> List<Text>) {
  ((sam, _, id), admin) = (sam_and_cleo(), signed_in("admin"))
  for name in ["dana", "otto"] { _ = added(sam, id, Name(name)) }
  ivy = added(sam, id, "ivy")
  mal = added(sam, sam.send(Server.projects.create(two_weeks(name: "Menu"))), "mal")
  var addresses = List<Text>()
  for index, (who, decision, fate) in rounds {
    (user_id, address) = (id_of(admin, who.name), "{who.name}@example.com")
    admin.send(Server.people.set_disabled(user_id, false))
    admin.send(Server.people.set_role(user_id, :client))
    sam.send(Server.contacts.add(id, "Cleo", address))
    client = signed_in(who.name)
    rename(client, "Cleo")
    offer(sam, id, more_days: 1)
    match decision {
      :agree => agree_to(client, id, index + 1)
      :decline => client.send(Server.proposals.decline(id, index + 1, ""))
      :withdraw => sam.send(Server.proposals.withdraw(id, index + 1))
    }

    if decision == :agree { addresses.push(address) }
    match fate {
      :stays => {}
      :renamed => rename(client, "Ivy")
      :taken_off => sam.send(Server.contacts.remove(id, user_id))
      :disabled => admin.send(Server.people.set_disabled(user_id, true))
      :hired => admin.send(Server.people.set_role(user_id, :staff))
    }
  }

  (his, hers) = (sam.open_tab("/"), ivy.open_tab("/"))
  expected = addresses.map(address => Text("Cleo ({address})"))
  expect read_names(his, id) == expected and read_names(hers, id) == expected
  expect Set.of(addresses_sent(hers)) == Set.of(addresses)

  strangers = mal.open_tab("/")
  expect read_names(strangers, id).is_empty() and addresses_sent(strangers).is_empty()
}

test "each agreement has the address of whoever made it, and a client is sent no other" (
  rounds: [(Who, Decision, Fate); 4],
) {
  set_time_limit(5m)
  play(() => check_rounds(rounds, on_page))
}

// The statement needs Chromium, which is too slow for hundreds of runs.
test "the statement has the same addresses, whatever has become of whoever agreed" {
  set_time_limit(2m)
  play(() => {
    rounds = Fate.all.flat_map(fate => [
      (Who.cleo, Decision.agree, fate),
      (Who.dana, Decision.decline, fate),
      (Who.otto, Decision.agree, fate),
      (Who.dana, Decision.withdraw, fate),
    ])
    check_rounds(rounds, on_statement)
  })
}
