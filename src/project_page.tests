// These read a project's page, and compare it with figures that were worked out by hand.
import test_tabs { BrowserTab, css }
import server/scenarios { becomes_true, day, move_clock, wait }
import ./helpers/accounts { invited }
import ./helpers/asking { act, ask, reply }
import ./helpers/set_up { sam_and_cleo }
import ./helpers/stories { delivered_late, eventful_week }
import ./main { play }
import ./projects

with scenarios, test_tabs

test "both sides see the same clock and the same delivery date" {
  play(() => {
    (sam, cleo, id) = eventful_week()
    for person in [sam, cleo] {
      tab = person.open_tab("/projects/{id}")
      expect tab.texts(css(".face.side-client p"))
        == ["Fern Coffee", "3", "days waiting on the client", "On the clock"]
      expect tab.texts(css(".face.side-studio p"))
        == ["The studio", "3", "days with an answer unread", "On the clock"]
      expect tab.texts(css(".delivery dd")) == ["Fri, Mar 12", "+ 3 working days", "Wed, Mar 17"]
      expect tab.is_visible("Wednesday, Mar 17, 2027") and tab.is_visible("Day 4 of 10")
    }
  })
}

test "an open page warns of the next slip, and shows it when the time comes" {
  play(() => {
    (sam, cleo, id) = sam_and_cleo()
    tab = cleo.open_tab("/projects/{id}")
    expect tab.texts(css(".notice")) == ["Nobody is holding things up."]

    ask(sam, id, "Logo files")
    ask(sam, id, "Opening hours", is_blocking: false)
    expect becomes_true(10s, () => tab.is_visible("Your turn."))
    expect tab.texts(css(".notice")) == [
      "Your turn. Work has stopped for 1 request. If it's still stopped after Mon, Mar 1, 1:00 PM, delivery moves to Mon, Mar 15.",
    ]
    expect tab.texts(css(".face .state")) == ["On the clock", "Paused"]

    move_clock(4h + 1m)
    expect becomes_true(10s, () => tab.is_visible("Monday, Mar 15, 2027"))
    expect tab.texts(css(".face .count")) == ["1", "0"]
  })
}

test "a studio that leaves an answer unread gets no more time, and runs late" {
  play(() => {
    (sam, cleo, id) = sam_and_cleo()
    ask(sam, id, "Logo files")
    reply(cleo, id, 1)
    move_clock(day * 15)
    tab = cleo.open_tab("/projects/{id}")
    expect tab.texts(css(".notice"))
      == ["Studio's turn. The studio's clock is running on 1 unread answer."]
    expect tab.texts(css(".face .count")) == ["0", "11"]
    expect tab.is_visible("Friday, Mar 12, 2027") and tab.is_visible("2 working days late")
    expect tab.texts(css(".cell.overdue")) == ["15", "16"]

    act(sam, id, 1, :accept)
    expect becomes_true(10s, () => tab.has_text(css(".notice"), "Delivery is overdue"))
  })
}

test "a delivery is on time up to the day that it's due" {
  play(() => {
    (sam, cleo, id) = sam_and_cleo()
    (days_later, verdict) = each((11, "On time"), (12, "Late"), (14, "1 working day late"))
    move_clock(day * days_later)
    sam.send(Server.projects.deliver(id))
    expect cleo.open_tab("/projects/{id}").texts(css(".delivery .badge")) == [verdict]
  })
}

test "a late delivery's strip ends on the day that it was done" {
  play(() => {
    (_, cleo, id) = delivered_late()
    tab = cleo.open_tab("/projects/{id}")
    expect tab.texts(css(".delivery .badge")) == ["2 working days late"]
    expect tab.texts(css(".cell")).join(" ") == "1 2 3 4 5 8 9 10 11 12 15 16"
    expect tab.texts(css(".day:has(.milestone) > *")) == ["12", "Due", "16", "Done"]
    expect tab.texts(css(".cell.overdue")) == ["15", "16"]
    expect tab.texts(css(".legend li:has(.overdue)")) == ["Past due"]
  })
}

test "requests that work goes on for hold nothing up" {
  play(() => {
    (sam, cleo, id) = sam_and_cleo()
    for title in ["Logo", "Photos"] { ask(sam, id, title, is_blocking: false) }
    expect cleo.open_tab("/projects/{id}").texts(css(".notice"))
      == ["Nobody is holding things up. Work goes on while the client answers 2 requests."]
  })
}

test "a stranger who has a project's address sees nothing of it" {
  play(() => {
    (_, _, id) = sam_and_cleo()
    tab = invited("mal").open_tab("/projects/{id}")
    expect tab.is_visible("That project doesn't exist, or hasn't been shared with you.")
    expect not tab.received_text().contains("Fern Coffee")
  })
}

fn days_colored(tab: BrowserTab, kind: Str) -> Text {
  tab.texts(css(".cell.kind-{kind}")).join(" ")
}

test "the strip colors each day by who held it up, and marks the days that were added" {
  play(() => {
    (_, cleo, id) = eventful_week()
    tab = cleo.open_tab("/projects/{id}")
    expect days_colored(tab, "worked") == "1" and days_colored(tab, "unsettled") == "9"
    expect days_colored(tab, "client") == "2 3"
    expect days_colored(tab, "studio") == "4 5" and days_colored(tab, "both") == "8"
    expect days_colored(tab, "ahead") == "10 11 12 15 16 17"
    expect tab.texts(css(".cell.added")) == ["15", "16", "17"]
    expect tab.texts(css(".week small")) == ["Mar 1", "Mar 8", "Mar 15"]
    for (index, milestone) in [(6, "Today"), (9, "Was due"), (12, "Due")] {
      expect tab.texts(css("#day-{index} + .milestone")) == [milestone]
    }
  })
}

test "choosing a day, by a click or by the arrows, says which requests held it up" {
  play(() => {
    (_, cleo, id) = eventful_week()
    tab = cleo.open_tab("/projects/{id}")
    tab.click("Wed, Mar 3: Waiting on the client")
    expect tab.texts(css(".detail p")) == [
      "Wed, Mar 3: Work had stopped for the client, so delivery moved by one working day.",
      "8h with the client: #1 Logo files, #2 Photos",
    ]

    for _ in 0..3 { tab.press("arrowright") }
    expect tab.texts(css(".cause"))
      == ["8h with the client: #3 Menu copy", "8h with the studio: #1 Logo files"]
  })
}

test "the keys that move along the strip don't scroll it out of sight" {
  play(() => {
    (_, cleo, id) = eventful_week()
    tab = cleo.open_tab("/projects/{id}")
    tab.click(css("#day-3"))
    place = tab.bounding_box(css(".strip"))
    for (key, index) in [("end", 12), ("arrowleft", 11), ("home", 0), ("arrowright", 1)] {
      tab.press(key)
      wait(1s)
      expect tab.is_focused(css("#day-{index}")) and tab.bounding_box(css(".strip")) == place
    }
  })
}

test "the requests that are waiting for the reader come first" {
  play(() => {
    (_, cleo, id) = eventful_week()
    expect cleo.open_tab("/projects/{id}").texts(css(".request h3"))
      == ["Menu copy", "Opening hours", "Logo files"]
  })
}
