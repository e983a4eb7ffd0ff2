// What someone has typed or attached stays until they send it or give it up.
import test_tabs { BrowserTab, css }
import server/scenarios { becomes_true, day, move_clock, wait }
import ./contacts
import ./helpers/accounts { id_of }
import ./helpers/asking { act, ask, reply, thread }
import ./helpers/set_up { sam_and_cleo }
import ./main { play }
import ./people

with scenarios, test_tabs

fn attach(tab: BrowserTab, field: Str, name: Str) {
  tab.add_file(name, "text/plain", "Words of {name}")
  tab.drop_files(field, [name])
}

test "an answer is still there after a look at the closed requests" {
  play(() => {
    (sam, cleo, id) = sam_and_cleo()
    ask(sam, id, "Logo")
    tab = cleo.open_tab("/projects/{id}")
    tab.type("Your answer to Logo", "As I said last time")
    attach(tab, "Your answer to Logo", "a.txt")
    tab.click("Closed (0)")
    expect not tab.is_visible("Logo") and tab.has_text(css(".empty"), "No request has been")

    tab.click("Open (1)")
    expect tab.is_visible("Remove a.txt")
    expect tab.value("Your answer to Logo") == "As I said last time"
  })
}

test "a file that's attached while an answer is on its way is kept for the next" {
  play(() => {
    (sam, cleo, id) = sam_and_cleo()
    ask(sam, id, "Logo")
    tab = cleo.open_tab("/projects/{id}")
    attach(tab, "Your answer to Logo", "a.txt")
    tab.set_network(:late_request(5s))
    tab.click("Send answer to Logo")
    attach(tab, "Your answer to Logo", "b.txt")
    wait(20s)
    expect thread(sam, id, 1).entries[1].files.map(it => it.name) == ["a.txt"]
    expect tab.is_visible("Remove b.txt") and not tab.is_visible("Remove a.txt")
  })
}

fn click_beside_dialog(tab: BrowserTab) {
  tab.point_at(css("dialog"), -20, 10)
  tab.pointer_down()
  tab.pointer_up()
}

test "a stray click or key doesn't throw away a new request" {
  play(() => {
    (sam, _, id) = sam_and_cleo()
    tab = sam.open_tab("/projects/{id}")
    tab.click("New request")
    tab.press("escape")
    expect not tab.is_visible("Details")

    tab.click("New request")
    tab.type("Details", "A long brief")
    if each(true, false) { click_beside_dialog(tab) } else { tab.press("escape") }
    tab.click("Keep writing")
    expect tab.value("Details") == "A long brief"

    tab.press("escape")
    tab.click("Discard it")
    expect not tab.is_visible("Details")
  })
}

test "a new request that has only a file isn't thrown away either" {
  play(() => {
    (sam, _, id) = sam_and_cleo()
    tab = sam.open_tab("/projects/{id}")
    tab.click("New request")
    attach(tab, "Details", "a.txt")
    tab.press("escape")
    expect tab.is_visible("Discard this request?")
    tab.click("Keep writing")
    expect tab.is_visible("Remove a.txt")
  })
}

test "a request or a reason that's refused for want of a client says why, and is still there" {
  play(() => {
    (sam, cleo, id) = sam_and_cleo()
    sam.send(Server.contacts.add(id, "ivy", "ivy@example.com"))
    ask(sam, id, "Logo")
    reply(cleo, id, 1)
    sam.send(Server.people.set_disabled(id_of(sam, "cleo"), true))
    why = "Work can't stop while none of the client's people can sign in."

    tab = sam.open_tab("/projects/{id}")
    tab.click("Reopen Logo")
    tab.type("What's still missing?", "Too small")
    tab.click("Reopen request")
    expect tab.has_text(css(".request form"), why)
    expect tab.value("What's still missing?") == "Too small"

    tab.click("New request")
    tab.type("What do you need?", "Photos")
    tab.type("Details", "Of the shop")
    attach(tab, "Details", "a.txt")
    tab.click("Work has stopped for this")
    tab.click("Post request")
    expect becomes_true(10s, () => tab.has_text(css("#new-request"), why))

    tab.click("Work has stopped for this")
    tab.click("Post request")
    wait(10s)
    posted = thread(sam, id, 2)
    expect posted.title == "Photos" and posted.entries[0].message == "Of the shop"
    expect posted.entries[0].files.map(it => it.name) == ["a.txt"]
  })
}

table Form | field: Str {
  answer   | "Your answer to Logo"
  reason   | "What's still missing?"
  request  | "Details"
}

type Distraction = looks_around | asked | answered | withdrawn | next_day | outage

test "each form keeps what's in it, whatever happens around it" {
  set_time_limit(2m)
  play(() => {
    (sam, cleo, id) = sam_and_cleo()
    for title in ["Prices", "Logo", "Photos"] { ask(sam, id, title) }
    reply(cleo, id, 3)

    form = Form.all[each(0..Form.all.size)]
    tab = (if form == :answer { copy cleo } else { copy sam }).open_tab("/projects/{id}")
    match form {
      :answer => {}
      :reason => tab.click("Reopen Photos")
      :request => tab.click("New request")
    }

    tab.type(form.field, "Half a thought")
    if form != :reason { attach(tab, form.field, "a.txt") }
    for distraction in Distraction.all {
      match distraction {
        :looks_around if form == :request => {
          click_beside_dialog(tab)
          tab.click("Keep writing")
        }
        :looks_around => for target in [css("#day-3"), "Closed (0)", "Open (3)"] {
          tab.click(target)
        }
        :asked => ask(sam, id, "Hours")
        :answered => reply(cleo, id, 1)
        :withdrawn => act(sam, id, 4, :withdraw)
        :next_day => move_clock(day)
        :outage => {
          tab.set_network(:offline)
          wait(2m)
          tab.set_network(:ok)
        }
      }

      wait(10s)
      expect tab.value(form.field) == "Half a thought"
      expect form == :reason or tab.is_visible("Remove a.txt")
    }
  })
}
