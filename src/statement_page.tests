// The statement: the days that were held up, the changes that were agreed, and how it prints.
import test_tabs { BrowserTab, css }
import server/scenarios { day, kill, move_clock, start }
import ./helpers/accounts { id_of, invited, rename, signed_in }
import ./helpers/asking { ask, reply }
import ./helpers/calendar { march }
import ./helpers/proposing { agree_to, offer }
import ./helpers/set_up { added, sam_and_cleo, two_weeks }
import ./helpers/stories { delivered_late, eventful_week, hold_up_a_day }
import ./helpers/who_agreed { Fate, Who, addresses_sent, agreed_by_impostor, check_rounds, undated }
import ./main { play }
import ./people
import ./projects { NewProject }
import ./proposal { Decision }
import ./proposals
import ./request { Message, Title }
import ./state { Name }

with scenarios, test_tabs

// The rows of both tables, which have five columns each.
fn rows_of(tab: BrowserTab) -> List<Text> {
  tab.texts(css("tbody :is(th, td)")).chunks(5).map(row => row.join(" | "))
}

// ## The days that were held up

test "the statement lists each day that was held up, and what it did to delivery" {
  play(() => {
    (_, cleo, id) = eventful_week()
    tab = cleo.open_tab("/projects/{id}")
    tab.click("Statement")
    expect rows_of(tab) == [
      "Tue, Mar 2, 2027 | Waiting on the client | #1 Logo files, #2 Photos |  | + 1 day",
      "Wed, Mar 3, 2027 | Waiting on the client | #1 Logo files, #2 Photos |  | + 1 day",
      "Thu, Mar 4, 2027 | Answer unread |  | #1 Logo files | Unchanged",
      "Fri, Mar 5, 2027 | Answer unread |  | #1 Logo files | Unchanged",
      "Mon, Mar 8, 2027 | Held up by both | #3 Menu copy | #1 Logo files | + 1 day",
    ]
  })
}

test "each row of the statement has its own year" {
  play(() => {
    (_, _, id) = sam_and_cleo()
    (days_later, days_held, rows) = each<(Int, Int, List<Text>)>(
      (0, 2, ["Mon, Mar 1, 2027", "Tue, Mar 2, 2027"]),
      (305, 4, ["Fri, Dec 31, 2027", "Mon, Jan 3, 2028"]),
    )
    move_clock(day * days_later)
    studio = signed_in("sam")
    ask(studio, id, "Logo files")
    move_clock(day * days_held)
    tab = studio.open_tab("/projects/{id}/statement")
    expect tab.texts(css("tbody :is(th, td)")).chunks(5).map(row => row[0]) == rows
  })
}

test "a statement says so if no day was held up, even though delivery was late" {
  play(() => {
    (_, cleo, id) = delivered_late()
    tab = cleo.open_tab("/projects/{id}/statement")
    expect tab.is_visible("No day has been held up.") and not tab.is_visible("Agreed changes")
  })
}

// ## The changes that were agreed

test "the statement gives each agreed change, and the names that people had then" {
  play(() => {
    (sam, cleo, id) = sam_and_cleo()
    move_clock(day * 15)
    offer(sam, id, more_days: 1, days_off: [march(18)])
    agree_to(cleo, id, 1)
    offer(sam, id, more_days: 1, reason: "Second proof")
    move_clock(1h)
    agree_to(cleo, id, 2)
    sam.send(Server.projects.deliver(id))
    rename(cleo, "Sam")
    tab = cleo.open_tab("/projects/{id}")
    tab.click("Statement")
    expect tab.texts(css(".delivery dd"))
      == ["Fri, Mar 12, 2027", "+ 2 working days", "1 day", "+ 0 working days", "Tue, Mar 16, 2027"]
    expect rows_of(tab) == [
      "1 more working day and 1 day off | Thu, Mar 18, 2027 | Packaging added | sam on Tue, Mar 16, 2027, 9:00 AM | cleo (cleo@example.com) on Tue, Mar 16, 2027, 9:00 AM",
      "1 more working day |  | Second proof | sam on Tue, Mar 16, 2027, 9:00 AM | cleo (cleo@example.com) on Tue, Mar 16, 2027, 10:00 AM",
    ]
  })
}

test "the statement lists no proposal that wasn't agreed, and gives a start its year too" {
  play(() => {
    sam = invited("sam", :staff)
    id = sam.send(Server.projects.create(NewProject { ..two_weeks(), start: march(8) }))
    cleo = added(sam, id, "cleo")
    offer(sam, id, more_days: 2)
    sam.send(Server.proposals.withdraw(id, 1))
    offer(sam, id, more_days: 20)
    cleo.send(Server.proposals.decline(id, 2, "Too long"))
    offer(sam, id, more_days: 5)
    tab = cleo.open_tab("/projects/{id}/statement")
    expect tab.count(css("#changes")) == 0 and not tab.screen().contains("Packaging added")
    expect tab.texts(css(".delivery :is(.badge, dd)"))
      == ["Starts Mon, Mar 8, 2027", "Fri, Mar 19, 2027", "+ 0 working days", "Fri, Mar 19, 2027"]
  })
}

test "the statement has every agreed change, however many there are" {
  play(() => {
    (sam, cleo, id) = sam_and_cleo()
    for number in 1..=60 {
      offer(sam, id, more_days: 1)
      agree_to(cleo, id, number)
    }

    expect cleo.open_tab("/projects/{id}/statement").count(css("#changes tbody tr")) == 60
  })
}

// ## Who agreed

fn on_statement(tab: BrowserTab, project_id: Str) -> List<Text> {
  tab.visit("/projects/{project_id}/statement")
  tab.texts(css("#changes tbody td:last-child")).map(undated)
}

test "the statement gives the address of staff who agreed under the client's name" {
  play(() => {
    (sam, cleo, other, id) = agreed_by_impostor()
    for reader in [copy sam, copy cleo] {
      expect on_statement(reader.open_tab("/"), id) == ["Cleo (other@example.com)"]
    }

    rename(other, "Someone")
    sam.send(Server.people.set_disabled(id_of(sam, "other"), true))
    kill()
    start([])
    for reader in [sam, cleo] {
      expect on_statement(reader.open_tab("/"), id) == ["Cleo (other@example.com)"]
    }
  })
}

test "the statement is sent no address of someone who only proposed or declined" {
  play(() => {
    (sam, cleo, id) = sam_and_cleo()
    dana = added(sam, id, "dana")
    offer(sam, id, more_days: 20)
    dana.send(Server.proposals.decline(id, 1, ""))
    offer(sam, id, more_days: 2)
    agree_to(cleo, id, 2)
    for tab in [dana.open_tab("/"), cleo.open_tab("/")] {
      expect on_statement(tab, id) == ["cleo (cleo@example.com)"]
      expect addresses_sent(tab) == ["cleo@example.com"]
    }
  })
}

// The statement needs Chromium, which is too slow for hundreds of runs.
test "the statement has the same addresses, whatever has become of whoever agreed" {
  set_time_limit(2m)
  play(() => {
    rounds = Fate.all.flat_map(fate => [
      (Who.cleo, Decision.agree, fate),
      (Who.dana, Decision.decline, fate),
      (Who.otto, Decision.agree, fate),
      (Who.dana, Decision.withdraw, fate),
    ])
    check_rounds(rounds, on_statement)
  })
}

// ## Nothing is hidden, on a desktop's screen or on upright paper

// A sheet's width is what Chromium's margins leave of it, in pixels.
table Medium | width: Int {
  screen     | 1280
  a4         | 717
  letter     | 739
}

fn check_nothing_is_cut(tab: BrowserTab) {
  for medium in Medium.all {
    tab.set_printing(medium != :screen)
    tab.resize(medium.width, 1000)
    expect tab.texts(css("thead th")) == [
      "Day", "Held up", "With the client", "With the studio", "Delivery", "Change", "Days off",
      "Reason", "Proposed by", "Agreed by",
    ]
    expect not tab.overflows_horizontally(css("html, :has(> table), th, td"))
    expect tab.bounding_boxes(css("th, td"))
      .all(it => it.x >= 0.0 and it.x + it.width <= F64(medium.width))
  }
}

const with_link = "Packaging added, see https://docs.example.com/document/d/1BxiMVs0XRA5nFMdKvBdBZjgmUUqptlbs74OgvE2upms/edit"

test "a long link or title pushes nothing off the statement" {
  play(() => {
    (sam, cleo, id) = sam_and_cleo()
    (reason, title) = (Message(each<Text>(with_link, "m".repeat(5_000))), Title("m".repeat(120)))
    offer(sam, id, more_days: 3, reason: reason)
    agree_to(cleo, id, 1)
    hold_up_a_day(sam, cleo, id, title: title)
    tab = cleo.open_tab("/projects/{id}/statement")
    check_nothing_is_cut(tab)
    expect rows_of(tab) == [
      "Mon, Mar 1, 2027 | Waiting on the client | #1 {title} |  | + 1 day",
      "3 more working days |  | {reason} | sam on Mon, Mar 1, 2027, 9:00 AM | cleo (cleo@example.com) on Mon, Mar 1, 2027, 9:00 AM",
    ]
  })
}

// What someone might fill a field with.
type Filling = brief | words | link | unbroken | lines

fn Filling.text(self, limit: Size) -> Text {
  piece = match self {
    :brief => return "Fern"
    :words => "We would "
    :link => "https://docs.example.com/d/1BxiMVs0XRA5nFMdKvBdBZjgmUUqptlbs74OgvE2upms/"
    :unbroken => "W"
    :lines => "Wide\n"
  }

  piece.repeat(limit).first_bytes(limit)
}

data Fillings {
  project: Filling,
  names: (Filling, Filling),
  titles: (Filling, Filling),
  reason: Filling,
}

test "whatever is typed in any field, the statement has all of each column" (
  fillings: Fillings,
  has_long_address: Bool,
  has_days_off: Bool,
) {
  set_time_limit(5m)
  play(() => {
    Fillings { project, names, titles, reason } = fillings
    sam = invited("sam", :staff)
    name = Name(project.text(100))
    id = sam.send(Server.projects.create(NewProject { ..two_weeks(name: name), client: name }))
    cleo = added(sam, id, if has_long_address { Name("w".repeat(64)) } else { "cleo" })
    rename(sam, Name(names.0.text(100)))
    rename(cleo, Name(names.1.text(100)))
    days_off = if has_days_off { march(8).through(march(12)) } else { [] }
    offer(sam, id, more_days: 990, days_off: days_off, reason: Message(reason.text(5_000)))
    agree_to(cleo, id, 1)

    // The first day is the client's, and the second is held up by both.
    for title in [titles.0, titles.1] { ask(sam, id, Title(title.text(120))) }
    move_clock(day)
    reply(cleo, id, 1)
    move_clock(day)
    check_nothing_is_cut(cleo.open_tab("/projects/{id}/statement"))
  })
}
