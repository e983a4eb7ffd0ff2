// The two sides take their turns through the page.
import test_tabs { BrowserTab, css, open_blank_tab }
import server/scenarios { anonymous, becomes_true, move_clock, wait }
import ./helpers/accounts { id_of, invited, rename, sign_in_by_form, signed_in }
import ./helpers/asking { act, ask, reply, thread }
import ./helpers/calendar { at, pass_to }
import ./helpers/set_up { sam_and_cleo }
import ./main { play }
import ./people

with scenarios, test_tabs

fn badges(tab: BrowserTab) -> List<Text> { tab.texts(css(".request .badge")) }

test "a request goes back and forth between two open pages" {
  play(() => {
    (sam, cleo, id) = sam_and_cleo()
    (studio, client) = (sam.open_tab("/projects/{id}"), cleo.open_tab("/projects/{id}"))
    expect client.is_visible("The studio has all that it needs.")
      and not client.is_visible("New request")

    studio.click("New request")
    studio.type("What do you need?", "Logo")
    studio.type("Details", "Any version.")
    studio.click("Work has stopped for this")
    studio.click("Post request")
    expect becomes_true(10s, () => badges(client) == ["Your turn", "Work stopped"])
    expect badges(studio) == ["Client's turn", "Work stopped"]

    client.type("Your answer to Logo", "It's on our site.")
    client.click("Send answer to Logo")
    wait(5s)
    studio.click("Reopen Logo")
    studio.type("What's still missing?", "That's too small.")
    studio.click("Reopen request")
    reply(cleo, id, 1)
    wait(5s)
    studio.click("Accept answer to Logo")
    wait(5s)

    client.click("Closed (1)")
    expect badges(client) == ["Accepted"] and client.is_visible("Open (0)")
    expect client.texts(css(".deed")) == [
      "sam asked, and stopped work",
      "cleo answered",
      "sam reopened the request",
      "cleo answered",
      "sam accepted the answer",
    ]
    expect client.texts(css(".message"))
      == ["Any version.", "It's on our site.", "That's too small.", "Here you are."]
  })
}

test "the studio stops work, resumes it, and withdraws the request" {
  play(() => {
    (sam, _, id) = sam_and_cleo()
    ask(sam, id, "Logo", is_blocking: false)
    tab = sam.open_tab("/projects/{id}")
    tab.click("Stop work for Logo")
    expect tab.texts(css(".face .state")) == ["On the clock", "Paused"]
    tab.click("Resume work without Logo")
    expect badges(tab) == ["Client's turn", "Work goes on"]
    tab.click("Withdraw Logo")
    tab.click("Withdraw it")
    tab.click("Closed (1)")
    expect badges(tab) == ["Withdrawn"]
  })
}

test "an answer is saved once, whatever the network does" {
  play(() => {
    (sam, cleo, id) = sam_and_cleo()
    ask(sam, id, "Logo")
    tab = cleo.open_tab("/projects/{id}")
    tab.type("Your answer to Logo", "Here")
    tab.set_network(each(:lost_request(1), :lost_reply(1), :repeat(5s)))
    tab.click("Send answer to Logo")
    wait(45s)
    expect thread(sam, id, 1).entries.size == 2 and tab.value("Your answer to Logo") == ""
  })
}

test "Accept is refused once if the client has added to their answer meanwhile" {
  play(() => {
    (sam, cleo, id) = sam_and_cleo()
    ask(sam, id, "Color")
    reply(cleo, id, 1, message: "Green")
    tab = sam.open_tab("/projects/{id}")
    tab.hide()
    reply(cleo, id, 1, message: "No, blue!")
    tab.show()
    wait(5s)
    tab.click("Accept answer to Color")
    expect tab.has_text(css("body"), "has changed since") and tab.is_visible("No, blue!")
    tab.click("Accept answer to Color")
    expect thread(cleo, id, 1).standing.stage == :accepted
  })
}

test "a client whose answer crosses with a withdrawal is told so" {
  play(() => {
    (sam, cleo, id) = sam_and_cleo()
    ask(sam, id, "Logo")
    tab = cleo.open_tab("/projects/{id}")
    tab.type("Your answer to Logo", "Here")
    tab.set_network(:late_request(2s))
    tab.click("Send answer to Logo")
    act(sam, id, 1, :withdraw)
    expect becomes_true(
      10s,
      () => tab.has_text(css("body"), "The studio has withdrawn this request."),
    )
  })
}

test "an answer can be just files, which only the project's people can fetch" {
  play(() => {
    (sam, cleo, id) = sam_and_cleo()
    ask(sam, id, "Copy")
    tab = cleo.open_tab("/projects/{id}")
    tab.click("Send answer to Copy")
    expect tab.is_visible("Write your answer, or attach a file.")

    names: [Str] = ["a.txt", "b.txt", "c.txt", "d.txt", "e.txt", "f.txt"]
    for name in names { tab.add_file(name, "text/plain", "Words of {name}") }
    tab.drop_files("Your answer to Copy", names)
    expect tab.is_visible("You can attach up to 5 files at a time.")
    tab.click("Remove a.txt")
    tab.click("Send answer to Copy")
    expect becomes_true(10s, () => not tab.is_visible("Remove b.txt"))

    studio = sam.open_tab("/projects/{id}")
    expect studio.texts(css(".file")) == ["b.txt", "c.txt", "d.txt", "e.txt"]
    address = studio.attribute("d.txt", "href") else never
    expect sam.get(address).body == "Words of d.txt"
    expect invited("mal").get(address).status() == 404 and anonymous().get(address).status() == 401
  })
}

test "a history gives each step's time in the reader's zone" {
  play(() => {
    (sam, cleo, id) = sam_and_cleo()
    ask(sam, id, "Logo")
    move_clock(7h + 30m)
    reply(cleo, id, 1)
    tab = open_blank_tab()
    tab.set_time_zone("Asia/Tokyo")
    tab.visit("/projects/{id}")
    sign_in_by_form(tab, "cleo", "a-password")
    expect tab.texts(css(".byline small")) == ["Mon, Mar 1, 6:00 PM", "Tue, Mar 2, 1:30 AM"]
  })
}

test "a file that's too large is turned away before it's sent" {
  set_time_limit(2m)
  play(() => {
    (sam, cleo, id) = sam_and_cleo()
    ask(sam, id, "Photos")
    tab = cleo.open_tab("/projects/{id}")
    tab.add_file("all.zip", "application/zip", List.filled(10_000_001, u8(0)))
    tab.drop_files("Your answer to Photos", ["all.zip"])
    expect tab.is_visible("all.zip is over 10 MB. Send a link to it instead.")
  })
}

test "the history says who resumed work by disabling the client, and why" {
  play(() => {
    ((sam, _, id), admin) = (sam_and_cleo(), signed_in("admin"))
    ask(sam, id, "Logo")
    pass_to(at(1, 10))
    admin.send(Server.people.set_disabled(id_of(admin, "cleo"), true))
    pass_to(at(1, 11))
    rename(admin, "Ada")
    admin.send(Server.people.set_disabled(id_of(admin, "cleo"), false))

    tab = signed_in("cleo").open_tab("/projects/{id}")
    expect badges(tab) == ["Your turn", "Work goes on"]
    expect tab.texts(css(".request li:nth-child(2) :is(.deed, small, .message)")) == [
      "Admin resumed work",
      "Mon, Mar 1, 10:00 AM",
      "The client's clock was stopped, since none of them could sign in to answer.",
    ]
  })
}
