// Giving a request a date, and what the page shows before and after it.
import test_tabs { BrowserTab, css, open_blank_tab }
import server/scenarios { wait }
import ./helpers/accounts { id_of, sign_in_by_form }
import ./helpers/asking { act, ask, ask_by, reply, thread }
import ./helpers/calendar { at, march, pass_nine, pass_to }
import ./helpers/set_up { sam_and_cleo }
import ./main { play }
import ./people
import ./threads

with scenarios, test_tabs

fn coming_stops(tab: BrowserTab) -> List<Text> { tab.texts(css(".coming-stop")) }

test "both sides see when work will stop, and their open pages then show that it has" {
  play(() => {
    (sam, cleo, id) = sam_and_cleo()
    (studio, client, home) =
      (sam.open_tab("/projects/{id}"), cleo.open_tab("/projects/{id}"), cleo.open_tab("/"))
    studio.click("New request")
    expect studio.has_text(css("#stops-on-hint"), "at 9:00 that day, UTC time.")
    studio.type("What do you need?", "Menu copy")
    studio.type("Work stops on", "2027-03-04")
    studio.click("Post request")
    pass_to(at(4, 8, minute: 59))
    for tab in [studio, client, home] {
      expect coming_stops(tab) == ["Work stops on Thu, Mar 4, 2027, 9:00 AM"]
    }

    expect client.texts(css(".request .badge")) == ["Your turn", "Work goes on"]
    pass_to(at(4, 9, minute: 1))
    for tab in [studio, client, home] {
      expect coming_stops(tab).is_empty() and tab.is_visible("Work stopped")
    }

    expect client.has_text(
      css(".notice"),
      "after Thu, Mar 4, 1:00 PM, delivery moves to Mon, Mar 15.",
    )
    studio.click("Resume work without Menu copy")
    wait(5s)
    expect client.texts(css(".deed"))
      == ["sam asked", "Work stopped by its date", "sam resumed work"]
    expect coming_stops(client).is_empty()
  })
}

test "a date that's refused is explained, and what was typed is kept" {
  play(() => {
    (sam, cleo, id) = sam_and_cleo()
    tab = sam.open_tab("/projects/{id}")
    tab.click("New request")
    tab.type("What do you need?", "Menu copy")
    tab.type("Details", "Lunch and dinner.")
    tab.type("Work stops on", "2027-03-06")
    tab.click("Post request")
    expect tab.is_visible("Sat, Mar 6, 2027 isn't one of the project's working days.")
    expect tab.value("Work stops on") == "2027-03-06"

    tab.type("Work stops on", "2027-03-04")
    tab.click("Work has stopped for this")
    tab.click("Post request")
    expect tab.has_text(css("#new-request"), "so it can't also have a date to stop on.")
    expect tab.is_checked("Work has stopped for this")
      and cleo.send(Server.threads.list(id)).is_empty()

    tab.click("Work has stopped for this")
    tab.click("Post request")
    posted = thread(cleo, id, 1)
    expect (posted.title, posted.entries[0].message) == ("Menu copy", "Lunch and dinner.")
    expect posted.coming_stop == at(4, 9)
  })
}

test "a request that's reopened no longer says that work will stop, and charges nothing" {
  play(() => {
    (sam, cleo, id) = sam_and_cleo()
    ask_by(sam, id, march(4))
    pass_to(at(3, 16))
    reply(cleo, id, 1)
    pass_to(at(3, 16, minute: 30))
    act(sam, id, 1, :reopen, message: "Dinner is missing.")
    expect not cleo.open_tab(each("/", "/projects/{id}")).screen().contains("Work stops")
    pass_nine(4)
    pass_to(at(5, 17))
    tab = cleo.open_tab("/projects/{id}")
    expect tab.texts(css(".request .badge")) == ["Your turn", "Work goes on"]
    expect tab.texts(css(".face .count")) == ["0", "0"] and tab.is_visible("Friday, Mar 12, 2027")
  })
}

test "only a request that has a date shows one, in the reader's time zone" {
  play(() => {
    (sam, _, id) = sam_and_cleo()
    ask(sam, id, "Logo", is_blocking: false)
    ask_by(sam, id, march(4))
    tab = open_blank_tab()
    tab.set_time_zone("Asia/Tokyo")
    tab.visit(each("/", "/projects/{id}"))
    sign_in_by_form(tab, "cleo", "a-password")
    expect coming_stops(tab) == ["Work stops on Thu, Mar 4, 2027, 6:00 PM"]
  })
}

test "the history says why work didn't stop" {
  play(() => {
    (sam, _, id) = sam_and_cleo()
    ask_by(sam, id, march(4))
    sam.send(Server.people.set_disabled(id_of(sam, "cleo"), true))
    pass_nine(4)
    tab = sam.open_tab("/projects/{id}")
    expect tab.texts(css(".deed")) == [
      "sam asked",
      "Work didn't stop on its date, since none of the client's people could sign in",
    ]
    expect coming_stops(tab).is_empty() and tab.is_visible("Work goes on")
  })
}
