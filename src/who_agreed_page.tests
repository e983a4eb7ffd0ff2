// Names needn't be unique, so the project's page gives the address of the account that agreed.
import test_tabs { BrowserTab, css }
import server/scenarios { kill, start }
import ./agreements
import ./helpers/accounts { id_of, rename, signed_in }
import ./helpers/calendar { march }
import ./helpers/proposing { agree_to, offer }
import ./helpers/set_up { added, figures, sam_and_cleo, two_weeks }
import ./helpers/who_agreed { Fate, Who, addresses_sent, agreed_by_impostor, check_rounds, undated }
import ./main { play }
import ./people
import ./projects
import ./proposal { Decision }
import ./proposals

with scenarios, test_tabs

// Who agreed to each change, oldest first.
fn on_page(tab: BrowserTab, project_id: Str) -> List<Text> {
  tab.visit("/projects/{project_id}")
  tab.texts(css(".step")).filter_map(it => it.strip_prefix("Agreed by ").map(undated)).reversed()
}

test "staff who agree under the client's name leave their own address on the record" {
  play(() => {
    (sam, cleo, other, id) = agreed_by_impostor()
    expect figures(cleo, id) == (0, march(31).plus_days(9) else never)
    for reader in [copy sam, copy cleo] {
      expect on_page(reader.open_tab("/"), id) == ["Cleo (other@example.com)"]
    }

    rename(other, "Someone")
    sam.send(Server.people.set_disabled(id_of(sam, "other"), true))
    kill()
    start([])
    for reader in [sam, cleo] {
      expect on_page(reader.open_tab("/"), id) == ["Cleo (other@example.com)"]
    }
  })
}

test "a client is sent no address of someone who only proposed or declined" {
  play(() => {
    (sam, cleo, id) = sam_and_cleo()
    dana = added(sam, id, "dana")
    mal = added(sam, sam.send(Server.projects.create(two_weeks(name: "Menu"))), "mal")
    offer(sam, id, more_days: 20)
    dana.send(Server.proposals.decline(id, 1, ""))
    offer(sam, id, more_days: 2)
    agree_to(cleo, id, 2)
    for reader in [dana, cleo] {
      tab = reader.open_tab("/")
      expect on_page(tab, id) == ["cleo (cleo@example.com)"]
      expect addresses_sent(tab) == ["cleo@example.com"]
    }

    expect mal.send(Server.agreements.addresses(id)) fails e and e.kind is :not_found
    expect addresses_sent(mal.open_tab("/projects/{id}")).is_empty()
  })
}

// An address is read from the account, so the account has to stay.
test "staff can't remove an account that has agreed, even by inviting it again" {
  play(() => {
    ((sam, cleo, id), admin) = (sam_and_cleo(), signed_in("admin"))
    offer(sam, id, more_days: 2)
    agree_to(cleo, id, 1)
    admin.send(Server.people.set_disabled(id_of(sam, "cleo"), each(true, false)))
    expect admin.send(Server.people.invite("Cleo", "cleo@example.com", :client)) fails _
    expect admin.send(Server.people.withdraw(id_of(sam, "cleo"))) fails _
    expect sam.send(Server.agreements.addresses(id)).values() == ["cleo@example.com"]
  })
}

test "each agreement has the address of whoever made it, and a client is sent no other" (
  rounds: [(Who, Decision, Fate); 4],
) {
  set_time_limit(5m)
  play(() => check_rounds(rounds, on_page))
}
