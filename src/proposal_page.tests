// A proposal is made, read and decided through the page.
import test_tabs { BrowserTab, css }
import server/scenarios { becomes_true, day, move_clock, wait }
import ./contacts { sam_and_cleo }
import ./main { play }
import ./promise { march }
import ./proposals { due_of, offer, outcomes }
import ./requests { ask }

with scenarios, test_tabs

fn past_proposals(tab: BrowserTab) -> List<Text> { tab.texts(css("#proposals :is(h3, .badge, p)")) }

test "a proposal is on the client's first screen, and she agrees to it" {
  play(() => {
    (sam, cleo, id) = sam_and_cleo()
    offer(sam, id, more_days: 3)
    expect sam.open_tab("/").count(css(".your-turn")) == 0
    (his, hers) = (sam.open_tab("/projects/{id}"), cleo.open_tab("/"))
    expect hers.is_visible("It's your turn on 1 proposal")
    hers.click(css(".chore strong", text: "Agree to 3 more working days?"))
    expect hers.address() == "/projects/{id}#proposal-1"
    for tab in [copy his, copy hers] {
      expect tab.texts(css(".waiting p")) == [
        "3 more working days",
        "Proposed by sam on Mon, Mar 1, 9:00 AM",
        "Packaging added",
        "If it's agreed now, delivery would move to Wed, Mar 17, 2027. No clock runs while this waits.",
      ]
      expect tab.is_visible("Friday, Mar 12, 2027") and tab.is_visible("Day 1 of 10")
    }

    expect his.texts(css(".waiting :is(.badge, button)")) == ["Client's turn", "Withdraw proposal"]
    expect hers.texts(css(".waiting :is(.badge, button)")) == ["Your turn", "Agree", "Decline"]
    hers.type("A note, if you like", "Fair enough")
    for label in ["Agree", "Cancel"] { hers.click(label) }
    expect due_of(sam, id) == march(12)

    for label in ["Agree", "I agree"] { hers.click(label) }
    expect becomes_true(10s, () => his.is_visible("Day 1 of 13"))
    expect his.count(css(".waiting")) == 0
      and past_proposals(his) == [
        "Proposal #1", "Agreed", "3 more working days", "Proposed by sam on Mon, Mar 1, 9:00 AM",
        "Packaging added", "Agreed by cleo on Mon, Mar 1, 9:00 AM", "Fair enough",
      ]
    expect cleo.open_tab("/").count(css(".your-turn")) == 0
  })
}

test "both sides see a proposal that was withdrawn, and one that was declined" {
  play(() => {
    (sam, cleo, id) = sam_and_cleo()
    offer(sam, id, more_days: 2)
    his = sam.open_tab("/projects/{id}")
    for label in ["Withdraw proposal", "Withdraw it"] { his.click(label) }
    offer(sam, id, more_days: 20, reason: "A website")
    hers = cleo.open_tab("/projects/{id}")
    hers.type("A note, if you like", "Too long")
    hers.click("Decline")
    wait(10s)
    for tab in [his, hers] {
      expect past_proposals(tab) == [
        "Proposal #2",
        "Declined",
        "20 more working days",
        "Proposed by sam on Mon, Mar 1, 9:00 AM",
        "A website",
        "Declined by cleo on Mon, Mar 1, 9:00 AM",
        "Too long",
        "Proposal #1",
        "Withdrawn",
        "2 more working days",
        "Proposed by sam on Mon, Mar 1, 9:00 AM",
        "Packaging added",
        "Withdrawn by sam on Mon, Mar 1, 9:00 AM",
      ]
    }
  })
}

test "a page that's out of date doesn't agree to the proposal that took another's place" {
  play(() => {
    (sam, cleo, id) = sam_and_cleo()
    offer(sam, id, more_days: 2)
    tab = cleo.open_tab("/projects/{id}")
    tab.type("A note, if you like", "Two is fine")
    tab.click("Agree")
    expect tab.is_visible("Agree to 2 more working days?")
    is_on_its_way = each(true, false)
    if is_on_its_way {
      tab.set_network(:late_request(5s))
      tab.click("I agree")
    }

    sam.send(Server.proposals.withdraw(id, 1))
    offer(sam, id, more_days: 20)
    wait(6s)
    tab.set_network(:ok)
    expect becomes_true(20s, () => tab.texts(css(".waiting .terms")) == ["20 more working days"])
    why = if is_on_its_way {
      "The studio has withdrawn that proposal."
    } else {
      "This page changed"
    }

    expect tab.screen().contains(why) and not tab.is_visible("I agree")
    expect outcomes(sam, id) == ["sam withdraw", "would give 2027-04-09"]
    expect tab.value("A note, if you like") == ""
  })
}

test "an open page says when a proposal will lapse, and shows when it has" {
  play(() => {
    (sam, cleo, id) = sam_and_cleo()
    ask(sam, id, "Logo", is_blocking: false)
    offer(sam, id, days_off: [march(23), march(22)])
    (home, tab) = (cleo.open_tab("/"), cleo.open_tab("/projects/{id}"))
    expect home.is_visible("It's your turn on 1 request and 1 proposal")
    expect tab.texts(css(".terms, .effect")) == [
      "2 days off: Mon, Mar 22, 2027; Tue, Mar 23, 2027",
      "If it's agreed now, delivery would stay on Fri, Mar 12, 2027. No clock runs while this waits. It lapses on Mon, Mar 22, 12:00 AM.",
    ]

    move_clock(day * 20 + 15h)
    expect becomes_true(
      10s,
      () => tab.is_visible("Lapsed") and home.is_visible("It's your turn on 1 request"),
    )
    expect tab.is_visible("Lapsed on Mon, Mar 22, 12:00 AM, as its first day off began.")
    expect not tab.is_visible("Agree")
  })
}
