// What the page shows once a change has been agreed.
import test_tabs { BrowserTab, css }
import server/scenarios { day, move_clock }
import ./days_off
import ./helpers/accounts { rename, signed_in }
import ./helpers/asking { ask }
import ./helpers/calendar { march }
import ./helpers/proposing { agree_to, offer }
import ./helpers/set_up { sam_and_cleo }
import ./helpers/stories { hold_up_a_day }
import ./main { play }
import ./projects

with scenarios, test_tabs

test "agreed days are shown beside the original promise, and not as the client's" {
  play(() => {
    (sam, cleo, id) = sam_and_cleo()
    offer(sam, id, more_days: 3)
    move_clock(day * 2)
    agree_to(cleo, id, 1)
    tab = sam.open_tab("/projects/{id}")
    expect tab.texts(css(".delivery :is(.badge, .date, dt, dd)")) == [
      "Day 3 of 13", "Wednesday, Mar 17, 2027", "Promised in 10 working days", "Fri, Mar 12",
      "Agreed extra days", "+ 3 working days", "Waiting on the client", "+ 0 working days", "Due",
      "Wed, Mar 17",
    ]
    expect tab.texts(css(".cell.agreed")) == ["15", "16", "17"] and tab.count(css(".added")) == 0
    expect cleo.open_tab("/").texts(css(".due :is(strong, p)"))
      == ["Due Wed, Mar 17", "Day 3 of 13"]
  })
}

test "the client isn't charged for agreed days off, and the warning skips them" {
  play(() => {
    (sam, cleo, id) = sam_and_cleo()
    ask(sam, id, "Logo files")
    offer(sam, id, days_off: [march(4), march(5)])
    move_clock(day)
    agree_to(cleo, id, 1)
    move_clock(day + 8h)
    tab = cleo.open_tab("/projects/{id}")
    expect tab.texts(css(".delivery dd"))
      == ["Fri, Mar 12", "2 days", "+ 3 working days", "Fri, Mar 19"]
    expect tab.has_text(css(".notice"), "after Mon, Mar 8, 1:00 PM, delivery moves to Mon, Mar 22.")

    move_clock(day * 5)
    tab.reload()
    expect tab.texts(css(".face .count")) == ["4", "0"] and tab.is_visible("Monday, Mar 22, 2027")
    expect tab.texts(css(".cell.kind-off")) == ["4", "5"]
    expect tab.texts(css(".cell.agreed")) == ["15", "16"]
    expect tab.texts(css(".cell.added")) == ["17", "18", "19", "22"]
    expect tab.texts(css(".legend li:has(.agreed)")) == ["Added by agreement"]
    expect tab.texts(css(".legend li:has(.added)")) == ["Added for the client's days"]
  })
}

test "a late project is delivered on time by agreement, and its record says how" {
  play(() => {
    (sam, cleo, id) = sam_and_cleo()
    move_clock(day * 15)
    verdict = css(".delivery :is(.badge, .total dd)")
    tab = cleo.open_tab("/projects/{id}")
    expect tab.texts(verdict) == ["2 working days late", "Fri, Mar 12"]

    offer(sam, id, more_days: 1, days_off: [march(18)])
    expect sam.send(Server.projects.deliver(id)) fails e and e.message.contains("still waiting")
    agree_to(cleo, id, 1)
    tab.reload()
    expect tab.texts(verdict) == ["1 working day late", "Mon, Mar 15"]

    offer(sam, id, more_days: 1, reason: "Second proof")
    move_clock(1h)
    agree_to(cleo, id, 2)
    sam.send(Server.projects.deliver(id))
    rename(cleo, "Sam")
    tab.reload()
    expect tab.texts(verdict) == ["On time", "Tue, Mar 16"]
    expect offer(sam, id, more_days: 1) fails e and e.message.contains("has been delivered")

    expect cleo.open_tab("/").texts(css("tbody :is(th, td)")).join(" | ")
      == "Brand refresh | Fern Coffee | Mar 12, 2027 | 2 | 1 | 0 | 0 | Mar 16, 2027 | Mar 16, 2027"
  })
}

// ## The strip's marks

// The days marked as added for the client, those added by agreement, and the key's entries for
// them.
fn marks(tab: BrowserTab) -> (List<Text>, List<Text>, List<Text>) {
  (
    tab.texts(css(".cell.added")),
    tab.texts(css(".cell.agreed")),
    tab.texts(css(".legend li:has(.added, .agreed)")),
  )
}

const by_agreement = "Added by agreement"
const for_client = "Added for the client's days"

test "agreed days off aren't marked as added for the client" {
  play(() => {
    (sam, cleo, id) = sam_and_cleo()
    hold_up_a_day(sam, cleo, id)
    offer(sam, id, days_off: march(15).through(march(19)))
    agree_to(cleo, id, 1)
    tab = cleo.open_tab("/projects/{id}")
    expect tab.is_visible("Monday, Mar 22, 2027") and tab.texts(css(".face .count")) == ["1", "0"]
    week: List<Text> = ["15", "16", "17", "18", "19"]
    expect tab.texts(css(".cell.kind-off")) == week
    expect marks(tab) == (["22"], week, [by_agreement, for_client])
  })
}

test "a day off that the project started with has neither mark" {
  play(() => {
    signed_in("admin").send(Server.days_off.add(march(15), "Closed"))
    (sam, cleo, id) = sam_and_cleo()
    tab = cleo.open_tab("/projects/{id}")
    expect marks(tab) == ([], [], [])

    hold_up_a_day(sam, cleo, id)
    tab.reload()
    expect tab.is_visible("Tuesday, Mar 16, 2027") and marks(tab) == (["16"], [], [for_client])

    offer(sam, id, more_days: 2, days_off: [march(17)])
    agree_to(cleo, id, 1)
    tab.reload()
    expect tab.is_visible("Friday, Mar 19, 2027")
    expect marks(tab) == (["19"], ["16", "17", "18"], [by_agreement, for_client])
  })
}
