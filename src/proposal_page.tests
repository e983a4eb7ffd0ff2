// A proposal is made, read and decided through the page.
import test_tabs { BrowserTab, css }
import server/scenarios { becomes_true, day, move_clock, wait }
import ./days_off
import ./helpers/asking { ask }
import ./helpers/calendar { march }
import ./helpers/proposing { agree_to, offer, outcomes }
import ./helpers/set_up { figures, sam_and_cleo, two_weeks }
import ./main { play }
import ./projects
import ./proposals

with scenarios, test_tabs

fn past_proposals(tab: BrowserTab) -> List<Text> { tab.texts(css("#proposals :is(h3, .badge, p)")) }

test "a proposal is on the client's first screen, and she agrees to it" {
  play(() => {
    (sam, cleo, id) = sam_and_cleo()
    offer(sam, id, more_days: 3)
    expect sam.open_tab("/").count(css(".your-turn")) == 0
    (his, hers) = (sam.open_tab("/projects/{id}"), cleo.open_tab("/"))
    expect hers.is_visible("It's your turn on 1 proposal")
    hers.click(css(".chore strong", text: "Agree to 3 more working days?"))
    expect hers.address() == "/projects/{id}#proposal-1"
    for tab in [copy his, copy hers] {
      expect tab.texts(css(".waiting p")) == [
        "3 more working days",
        "Proposed by sam on Mon, Mar 1, 9:00 AM",
        "Packaging added",
        "If it's agreed now, delivery would move to Wed, Mar 17, 2027. This proposal runs no clock.",
      ]
      expect tab.is_visible("Friday, Mar 12, 2027") and tab.is_visible("Day 1 of 10")
    }

    expect his.texts(css(".waiting :is(.badge, button)")) == ["Client's turn", "Withdraw proposal"]
    expect hers.texts(css(".waiting :is(.badge, button)")) == ["Your turn", "Agree", "Decline"]
    hers.type("A note, if you like", "Fair enough")
    for label in ["Agree", "Cancel"] { hers.click(label) }
    expect figures(sam, id) == (0, march(12))

    for label in ["Agree", "I agree"] { hers.click(label) }
    expect becomes_true(10s, () => his.is_visible("Day 1 of 13"))
    expect his.count(css(".waiting")) == 0
      and past_proposals(his) == [
        "Proposal #1",
        "Agreed",
        "3 more working days",
        "Proposed by sam on Mon, Mar 1, 9:00 AM",
        "Packaging added",
        "Agreed by cleo (cleo@example.com) on Mon, Mar 1, 9:00 AM",
        "Fair enough",
      ]
    expect cleo.open_tab("/").count(css(".your-turn")) == 0
  })
}

test "both sides see a proposal that was withdrawn, and one that was declined" {
  play(() => {
    (sam, cleo, id) = sam_and_cleo()
    offer(sam, id, more_days: 2)
    his = sam.open_tab("/projects/{id}")
    for label in ["Withdraw proposal", "Withdraw it"] { his.click(label) }
    offer(sam, id, more_days: 20, reason: "A website")
    hers = cleo.open_tab("/projects/{id}")
    hers.type("A note, if you like", "Too long")
    hers.click("Decline")
    wait(10s)
    for tab in [his, hers] {
      expect past_proposals(tab) == [
        "Proposal #2",
        "Declined",
        "20 more working days",
        "Proposed by sam on Mon, Mar 1, 9:00 AM",
        "A website",
        "Declined by cleo on Mon, Mar 1, 9:00 AM",
        "Too long",
        "Proposal #1",
        "Withdrawn",
        "2 more working days",
        "Proposed by sam on Mon, Mar 1, 9:00 AM",
        "Packaging added",
        "Withdrawn by sam on Mon, Mar 1, 9:00 AM",
      ]
    }
  })
}

test "a page that's out of date doesn't agree to the proposal that took another's place" {
  play(() => {
    (sam, cleo, id) = sam_and_cleo()
    offer(sam, id, more_days: 2)
    tab = cleo.open_tab("/projects/{id}")
    tab.type("A note, if you like", "Two is fine")
    tab.click("Agree")
    expect tab.is_visible("Agree to 2 more working days?")
    is_on_its_way = each(true, false)
    if is_on_its_way {
      tab.set_network(:late_request(5s))
      tab.click("I agree")
    }

    sam.send(Server.proposals.withdraw(id, 1))
    offer(sam, id, more_days: 20)
    wait(6s)
    tab.set_network(:ok)
    expect becomes_true(20s, () => tab.texts(css(".waiting .terms")) == ["20 more working days"])
    why = if is_on_its_way {
      "The studio has withdrawn that proposal."
    } else {
      "This page changed"
    }

    expect tab.screen().contains(why) and not tab.is_visible("I agree")
    expect outcomes(sam, id) == ["sam withdraw", "would give 2027-04-09"]
    expect tab.value("A note, if you like") == ""
  })
}

test "an open page says when a proposal will lapse, and shows when it has" {
  play(() => {
    (sam, cleo, id) = sam_and_cleo()
    ask(sam, id, "Logo", is_blocking: false)
    offer(sam, id, days_off: [march(23), march(22)])
    (home, tab) = (cleo.open_tab("/"), cleo.open_tab("/projects/{id}"))
    expect home.is_visible("It's your turn on 1 request and 1 proposal")
    expect tab.texts(css(".terms, .days-off li, .effect")) == [
      "2 days off",
      "Mon, Mar 22, 2027",
      "Tue, Mar 23, 2027",
      "If it's agreed now, delivery would stay on Fri, Mar 12, 2027. This proposal runs no clock. It lapses on Mon, Mar 22, 2027, 12:00 AM.",
    ]

    move_clock(day * 20 + 15h)
    expect becomes_true(
      10s,
      () => tab.is_visible("Lapsed") and home.is_visible("It's your turn on 1 request"),
    )
    expect tab.is_visible("Lapsed on Mon, Mar 22, 12:00 AM, as its first day off began.")
    expect not tab.is_visible("Agree")
  })
}

// ## The form

fn start_proposal(tab: BrowserTab, reason: Str) {
  for label in ["Manage", "Propose a change"] { tab.click(label) }
  tab.type("Reason", reason)
}

fn days_offered(tab: BrowserTab) -> List<Text> { tab.texts(css("dialog fieldset label")) }

test "a day that's added to the studio's list changes only the project that agrees to it" {
  play(() => {
    (sam, cleo, first) = sam_and_cleo()
    second = sam.send(Server.projects.create(two_weeks(name: "Menu")))
    too_far = march(1).plus_days(367) else never
    for date in [march(1), march(10), too_far] { sam.send(Server.days_off.add(date, "Closed")) }
    expect figures(sam, first) == (0, march(12)) and figures(sam, second) == (0, march(12))

    tab = sam.open_tab("/projects/{first}")
    start_proposal(tab, "We're moving")
    expect days_offered(tab) == ["Wed, Mar 10, 2027 Closed"]
    tab.click("Wed, Mar 10, 2027 Closed")
    tab.type("More working days", "2")
    tab.click("Send proposal")
    expect tab.texts(css(".terms, .days-off li"))
      == ["2 more working days and 1 day off", "Wed, Mar 10, 2027"]
    agree_to(cleo, first, 1)
    expect figures(sam, first) == (0, march(17)) and figures(sam, second) == (0, march(12))
    expect sam.send(Server.proposals.days_to_offer(first)).is_empty()

    sam.send(Server.days_off.remove(march(10)))
    expect figures(sam, first) == (0, march(17)) and figures(sam, second) == (0, march(12))
  })
}

test "a refusal says why and keeps what was typed, and so does a stray key" {
  play(() => {
    (sam, _, id) = sam_and_cleo()
    tab = sam.open_tab("/projects/{id}")
    start_proposal(tab, "We're moving")
    tab.click("Send proposal")
    expect tab.is_visible("Propose more working days, new days off, or both.")

    tab.type("More working days", "991")
    for index, date in ["2027-03-06", "2027-03-04"] {
      tab.click("Add a date")
      tab.type("Day off {index + 1}", date)
    }

    tab.click("Send proposal")
    expect tab.is_visible("A promise can total 1,000 working days at most, and this one has 10.")
    tab.press("escape")
    tab.click("Keep writing")
    expect ["Reason", "More working days", "Day off 1"].map(it => tab.value(it))
      == ["We're moving", "991", "2027-03-06"]

    tab.type("More working days", "")
    tab.click("Send proposal")
    expect tab.is_visible("Sat, Mar 6, 2027 isn't one of the project's working days.")
    tab.click("Remove day off 1")
    tab.click("Send proposal")
    expect tab.texts(css(".waiting :is(.terms, li, .words)"))
      == ["1 day off", "Thu, Mar 4, 2027", "We're moving"]
  })
}

test "a ticked day that begins while the form is open is refused, and not dropped" {
  play(() => {
    (sam, _, id) = sam_and_cleo()
    for date in [march(2), march(3)] { sam.send(Server.days_off.add(date, "Closed")) }
    tab = sam.open_tab("/projects/{id}")
    start_proposal(tab, "We're moving")
    tab.type("More working days", "1")
    tab.click("Tue, Mar 2, 2027 Closed")
    move_clock(day * 2)
    expect becomes_true(10s, () => days_offered(tab) == ["Tue, Mar 2, 2027 Closed"])
    tab.click("Send proposal")
    expect tab.is_visible("Tue, Mar 2, 2027 has already begun in the project's time zone.")
    expect outcomes(sam, id).is_empty()

    tab.click("Tue, Mar 2, 2027 Closed")
    tab.click("Send proposal")
    expect tab.texts(css(".terms")) == ["1 more working day"]
  })
}
