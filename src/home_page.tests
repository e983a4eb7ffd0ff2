import test_tabs { css }
import server/scenarios { day, move_clock }
import ./helpers/accounts { invited, signed_in }
import ./helpers/asking { act, reply }
import ./helpers/set_up { two_weeks }
import ./helpers/stories { eventful_week }
import ./main { play }
import ./projects

with scenarios, test_tabs

test "the studio starts a project, after being told of a mistake" {
  play(() => {
    tab = signed_in("admin").open_tab("/")
    tab.click("New project")
    expect tab.value("Starts on") == "2027-03-01"
    tab.type("Project", "Packaging")
    tab.type("Client", "Fern Coffee")
    tab.type("Starts on", "2027-03-03")
    tab.type("Working days", "0")
    tab.type("The studio's time zone", "new york")
    tab.click("America/New York")
    tab.click("Start project")
    expect tab.is_visible("Promise from 1 to 1,000 working days.")

    tab.type("Working days", "15")
    tab.click("Start project")
    expect tab.is_visible("Tuesday, Mar 23, 2027") and tab.is_visible("Starts Wed, Mar 3")
    expect tab.has_text(css("main"), "America/New York time")
  })
}

test "a time zone is found with underscores or with spaces" {
  play(() => {
    (typed, place) = each(
      ("America/New_York", "America/New York"),
      ("America/New York", "America/New York"),
      ("los_angeles", "America/Los Angeles"),
      ("America/Port_of_Spain", "America/Port of Spain"),
      ("Europe/Berlin", "Europe/Berlin"),
    )
    tab = signed_in("admin").open_tab("/")
    tab.click("New project")
    for label in ["Project", "Client", "Working days"] { tab.type(label, "10") }
    tab.type("The studio's time zone", typed)
    expect tab.texts(css("[role=option]")) == [place]
    tab.click(css("[role=option]"))
    tab.click("Start project")
    expect tab.has_text(css("main"), "{place} time")
  })
}

test "each project's card has its date, its clocks and its strip, and the soonest comes first" {
  play(() => {
    (sam, cleo, _) = eventful_week()
    _ = sam.send(Server.projects.create(two_weeks(name: "Menu")))
    tab = sam.open_tab("/")
    expect tab.texts(css(".project h2")) == ["Menu", "Brand refresh"]
    expect tab.texts(css(".due strong")) == ["Due Fri, Mar 12", "Due Wed, Mar 17"]
    expect tab.texts(css(".due p")) == ["Day 7 of 10", "Day 4 of 10"]
    expect tab.texts(css(".tally"))
      == ["Client 0 days", "Studio 0 days", "Client 3 days", "Studio 3 days"]
    expect tab.texts(css(".project .badge")) == ["Client's turn", "Your turn"]

    hers = cleo.open_tab("/")
    expect hers.texts(css(".project h2")) == ["Brand refresh"]
      and not hers.is_visible("New project")
    expect ["worked", "client", "studio", "both", "unsettled", "ahead"].map(
      kind => hers.count(css(".mini-strip .kind-{kind}"))
    ) == [1, 2, 2, 1, 1, 6]
  })
}

test "each side is shown the requests that are waiting for it" {
  play(() => {
    (sam, cleo, id) = eventful_week()
    expect sam.open_tab("/").texts(css(".chore strong")) == ["Logo files"]
    tab = cleo.open_tab("/")
    expect tab.texts(css(".chore strong")) == ["Menu copy", "Opening hours"]
    tab.click(css(".chore strong", text: "Menu copy"))
    expect tab.address() == "/projects/{id}#request-3"
  })
}

test "a client who has no project is told what to expect" {
  play(() => {
    expect invited("cleo").open_tab("/").has_text(css(".empty"), "When the studio adds you to one")
  })
}

test "a delivered project moves to a table of how each one went" {
  play(() => {
    (sam, cleo, id) = eventful_week()
    act(sam, id, 1, :accept)
    move_clock(day)
    for number in [3, 4] { act(sam, id, number, :withdraw) }
    expect cleo.open_tab("/").texts(css(".tally")) == ["Client 4 days", "Studio 3 days"]

    (days_later, delivered) = each((8, "Mar 18, 2027"), (9, "Mar 19, 2027 (late)"))
    move_clock(day * days_later)
    sam.send(Server.projects.deliver(id))
    tab = cleo.open_tab("/")
    expect tab.count(css(".project")) == 0
    expect tab.texts(css("tbody :is(th, td)")) == [
      "Brand refresh",
      "Fern Coffee",
      "Mar 12, 2027",
      "0",
      "0",
      "4",
      "3",
      "Mar 18, 2027",
      delivered,
    ]
  })
}

test "answers are listed by how long they've waited, and not by when they were asked for" {
  play(() => {
    (sam, cleo, id) = eventful_week()
    for number in [4, 3] {
      reply(cleo, id, number)
      move_clock(2h + 1m)
    }

    tab = sam.open_tab("/")
    expect tab.texts(css(".chore strong")) == ["Logo files", "Opening hours", "Menu copy"]
    expect tab.texts(css(".chore small"))
      == ["Answered 5 days ago", "Answered 4 hours ago", "Answered 2 hours ago"]
  })
}
