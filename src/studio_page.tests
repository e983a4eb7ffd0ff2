// The studio looks after a project through the page.
import test_tabs { BrowserTab, css }
import server/scenarios { becomes_true, day, move_clock }
import ./contacts
import ./helpers/accounts { accept, id_of, signed_in }
import ./helpers/asking { act, ask }
import ./helpers/set_up { invite, sam_and_cleo, two_weeks }
import ./main { play }
import ./people
import ./projects

with scenarios, test_tabs

test "the studio adds the client's people before it can ask them anything" {
  play(() => {
    studio = signed_in("admin")
    tab = studio.open_tab("/projects/{studio.send(Server.projects.create(two_weeks()))}")
    expect not tab.is_visible("New request")
    tab.click("Add the client")
    for name in ["Cleo", "Otto"] {
      tab.type("Their name", name)
      tab.type("Their email", "{name}@example.com")
      tab.click("Add to project")
    }

    tab.click("Remove Cleo")
    expect tab.texts(css(".contact")) == ["Otto"]
    tab.click("Close")
    expect tab.is_visible("New request") and tab.is_visible("For Fern Coffee · Shared with Otto")
  })
}

fn comes_to_list(tab: BrowserTab, expected: Str) -> Bool {
  becomes_true(10s, () => tab.texts(css("dialog :is(.contact, .badge)")).join(" ") == expected)
}

test "the studio sees which of the client's people are invited or disabled, and clients don't" {
  play(() => {
    (sam, cleo, id) = sam_and_cleo()
    _ = invite(sam, id, "ivy")
    expect cleo.send(Server.contacts.accounts(id)) fails e and e.kind is :forbidden
    tab = sam.open_tab("/projects/{id}")
    for label in ["Manage", "Client's people"] { tab.click(label) }
    expect comes_to_list(tab, "cleo ivy Invited")

    for name in ["cleo", "ivy"] { sam.send(Server.people.set_disabled(id_of(sam, name), true)) }
    expect comes_to_list(tab, "cleo Disabled ivy Invited Disabled")

    sam.send(Server.people.set_disabled(id_of(sam, "ivy"), false))
    accept(invite(sam, id, "ivy"))
    expect comes_to_list(tab, "cleo Disabled ivy")
  })
}

test "the studio renames a project, and deletes it" {
  play(() => {
    (sam, cleo, id) = sam_and_cleo()
    expect not cleo.open_tab("/projects/{id}").is_visible("Manage")
    tab = sam.open_tab("/projects/{id}")
    for label in ["Manage", "Rename"] { tab.click(label) }
    tab.type("Project", "Wordmark")
    tab.click("Save")
    expect tab.texts(css("h1")) == ["Wordmark"]

    for label in ["Manage", "Delete", "Delete it"] { tab.click(label) }
    expect tab.address() == "/" and tab.has_text(css(".empty"), "No project is under way.")
  })
}

test "Delete is offered only while the project can be deleted" {
  play(() => {
    (sam, _, id) = sam_and_cleo()
    move_clock(day - 5m)
    tab = sam.open_tab("/projects/{id}")
    tab.click("Manage")
    expect tab.is_visible("Delete")

    match each(0..3) {
      0 => move_clock(5m)
      1 => ask(sam, id, "Logo")
      else => sam.send(Server.projects.deliver(id))
    }

    expect becomes_true(10s, () => not tab.is_visible("Delete")) and tab.is_visible("Rename")
  })
}

test "the studio delivers a project once its requests are closed" {
  play(() => {
    (sam, _, id) = sam_and_cleo()
    ask(sam, id, "Logo")
    tab = sam.open_tab("/projects/{id}")
    for label in ["Manage", "Mark as delivered", "It's delivered"] { tab.click(label) }
    expect tab.has_text(css("body"), "Some requests are still open.")

    act(sam, id, 1, :withdraw)
    for label in ["Manage", "Mark as delivered", "It's delivered"] { tab.click(label) }
    expect tab.texts(css(".delivery :is(h2, .date)")) == ["Delivered", "Monday, Mar 1, 2027"]
    expect not tab.is_visible("New request")
  })
}

test "the studio lists its days off in order, and can't list a Sunday" {
  play(() => {
    tab = signed_in("admin").open_tab("/days-off")
    for (date, occasion) in [
      ("2027-03-29", "Easter Monday"), ("2027-03-26", "Good Friday"), ("2027-03-28", "Easter"),
    ] {
      tab.type("Date", date)
      tab.type("Occasion", occasion)
      tab.click("Add day off")
    }

    expect tab.is_visible("That's at a weekend, which is never counted.")
    expect tab.texts(css(".list small")) == ["Friday, March 26, 2027", "Monday, March 29, 2027"]
    tab.click("Remove Good Friday")
    expect tab.texts(css(".list small")) == ["Monday, March 29, 2027"]
  })
}
