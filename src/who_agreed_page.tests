// Names needn't be unique, so both screens give the address of the account that agreed.
import test_tabs { BrowserTab, css }
import server/scenarios { TestClient, kill, start }
import ./contacts { added, sam_and_cleo }
import ./main { play }
import ./people { id_of }
import ./promise { march }
import ./proposals { agree_to, due_of, offer }
import ./threads { rename }

with scenarios, test_tabs

// Who agreed to each change, oldest first, as the project's page and then its statement give it.
fn who_agreed(tab: BrowserTab, project_id: Str) -> (List<Text>, List<Text>) {
  tab.visit("/projects/{project_id}")
  on_page = tab.texts(css(".step")).filter_map(it => it.strip_prefix("Agreed by ").map(undated))
  tab.click("Statement")
  (on_page.reversed(), tab.texts(css("#changes tbody td:last-child")).map(undated))
}

fn undated(byline: Str) -> Text { byline.cut_text(" on Mon, Mar 1, ").0 }

fn check_who_agreed(reader: TestClient, project_id: Str, expected: List<Text>) {
  expect who_agreed(reader.open_tab("/"), project_id) == (expected, expected)
}

test "staff who agree under the client's name leave their own address on the record" {
  play(() => {
    (sam, cleo, id) = sam_and_cleo()
    other = added(sam, id, "other")
    for person in [copy cleo, copy other] { rename(person, "Cleo") }
    sam.send(Server.contacts.remove(id, id_of(sam, "cleo")))
    offer(sam, id, more_days: 20)
    agree_to(other, id, 1)
    sam.send(Server.contacts.add(id, "Cleo", "cleo@example.com"))
    sam.send(Server.contacts.remove(id, id_of(sam, "other")))
    expect due_of(cleo, id) == (march(31).plus_days(9) else never)
    for reader in [copy sam, copy cleo] {
      check_who_agreed(reader, id, ["Cleo (other@example.com)"])
    }

    rename(other, "Someone")
    sam.send(Server.people.set_disabled(id_of(sam, "other"), true))
    kill()
    start([])
    for reader in [sam, cleo] { check_who_agreed(reader, id, ["Cleo (other@example.com)"]) }
  })
}
