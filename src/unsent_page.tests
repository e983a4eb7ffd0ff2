// What someone has typed or attached stays until they send it or give it up.
import test_tabs { BrowserTab, css }
import server/scenarios { wait }
import ./contacts { sam_and_cleo }
import ./main { play }
import ./requests { ask, thread }

with scenarios, test_tabs

fn attach(tab: BrowserTab, field: Str, name: Str) {
  tab.add_file(name, "text/plain", "Words of {name}")
  tab.drop_files(field, [name])
}

test "an answer is still there after a look at the closed requests" {
  play(() => {
    (sam, cleo, id) = sam_and_cleo()
    ask(sam, id, "Logo")
    tab = cleo.open_tab("/projects/{id}")
    tab.type("Your answer to Logo", "As I said last time")
    for label in ["Closed (0)", "Open (1)"] { tab.click(label) }
    expect tab.value("Your answer to Logo") == "As I said last time"
  })
}

test "a file that's attached while an answer is on its way is kept for the next" {
  play(() => {
    (sam, cleo, id) = sam_and_cleo()
    ask(sam, id, "Logo")
    tab = cleo.open_tab("/projects/{id}")
    attach(tab, "Your answer to Logo", "a.txt")
    tab.set_network(:late_request(5s))
    tab.click("Send answer to Logo")
    attach(tab, "Your answer to Logo", "b.txt")
    wait(20s)
    expect thread(sam, id, 1).entries[1].files.map(it => it.name) == ["a.txt"]
    expect tab.is_visible("Remove b.txt") and not tab.is_visible("Remove a.txt")
  })
}

fn click_beside_dialog(tab: BrowserTab) {
  tab.point_at(css("dialog"), -20, 10)
  tab.pointer_down()
  tab.pointer_up()
}

test "a stray click or key doesn't throw away a new request" {
  play(() => {
    (sam, _, id) = sam_and_cleo()
    tab = sam.open_tab("/projects/{id}")
    tab.click("New request")
    tab.press("escape")
    expect not tab.is_visible("Details")

    tab.click("New request")
    tab.type("Details", "A long brief")
    if each(true, false) { click_beside_dialog(tab) } else { tab.press("escape") }
    tab.click("Keep writing")
    expect tab.value("Details") == "A long brief"

    tab.press("escape")
    tab.click("Discard it")
    expect not tab.is_visible("Details")
  })
}
