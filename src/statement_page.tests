// The statement's tables hide nothing, on a desktop's screen or on upright paper.
import test_tabs { BrowserTab, css }
import server/scenarios { day, move_clock }
import ./helpers/accounts { invited, rename }
import ./helpers/asking { ask, reply }
import ./helpers/calendar { march }
import ./helpers/proposing { agree_to, offer }
import ./helpers/set_up { added, sam_and_cleo, two_weeks }
import ./helpers/stories { hold_up_a_day }
import ./main { play }
import ./projects { NewProject }
import ./request { Message, Title }
import ./state { Name }

with scenarios, test_tabs

// A sheet's width is what Chromium's margins leave of it, in pixels.
table Medium | width: Int {
  screen     | 1280
  a4         | 717
  letter     | 739
}

fn check_nothing_is_cut(tab: BrowserTab) {
  for medium in Medium.all {
    tab.set_printing(medium != :screen)
    tab.resize(medium.width, 1000)
    expect tab.texts(css("thead th")) == [
      "Day", "Held up", "With the client", "With the studio", "Delivery", "Change", "Days off",
      "Reason", "Proposed by", "Agreed by",
    ]
    expect not tab.overflows_horizontally(css("html, :has(> table), th, td"))
    expect tab.bounding_boxes(css("th, td"))
      .all(it => it.x >= 0.0 and it.x + it.width <= F64(medium.width))
  }
}

const with_link = "Packaging added, see https://docs.example.com/document/d/1BxiMVs0XRA5nFMdKvBdBZjgmUUqptlbs74OgvE2upms/edit"

test "a long link or title pushes nothing off the statement" {
  play(() => {
    (sam, cleo, id) = sam_and_cleo()
    (reason, title) = (Message(each<Text>(with_link, "m".repeat(5_000))), Title("m".repeat(120)))
    offer(sam, id, more_days: 3, reason: reason)
    agree_to(cleo, id, 1)
    hold_up_a_day(sam, cleo, id, title: title)
    tab = cleo.open_tab("/projects/{id}/statement")
    check_nothing_is_cut(tab)
    expect tab.texts(css("tbody :is(th, td)")).chunks(5).map(row => row.join(" | ")) == [
      "Mon, Mar 1, 2027 | Waiting on the client | #1 {title} |  | + 1 day",
      "3 more working days |  | {reason} | sam on Mon, Mar 1, 2027, 9:00 AM | cleo (cleo@example.com) on Mon, Mar 1, 2027, 9:00 AM",
    ]
  })
}

// ## Generated statements

// What someone might fill a field with.
type Filling = brief | words | link | unbroken | lines

fn Filling.text(self, limit: Size) -> Text {
  piece = match self {
    :brief => return "Fern"
    :words => "We would "
    :link => "https://docs.example.com/d/1BxiMVs0XRA5nFMdKvBdBZjgmUUqptlbs74OgvE2upms/"
    :unbroken => "W"
    :lines => "Wide\n"
  }

  piece.repeat(limit).first_bytes(limit)
}

data Fillings {
  project: Filling,
  names: (Filling, Filling),
  titles: (Filling, Filling),
  reason: Filling,
}

test "whatever is typed in any field, the statement has all of each column" (
  fillings: Fillings,
  has_long_address: Bool,
  has_days_off: Bool,
) {
  set_time_limit(5m)
  play(() => {
    Fillings { project, names, titles, reason } = fillings
    sam = invited("sam", :staff)
    name = Name(project.text(100))
    id = sam.send(Server.projects.create(NewProject { ..two_weeks(name: name), client: name }))
    cleo = added(sam, id, if has_long_address { Name("w".repeat(64)) } else { "cleo" })
    rename(sam, Name(names.0.text(100)))
    rename(cleo, Name(names.1.text(100)))
    days_off = if has_days_off { march(8).through(march(12)) } else { [] }
    offer(sam, id, more_days: 990, days_off: days_off, reason: Message(reason.text(5_000)))
    agree_to(cleo, id, 1)

    // The first day is the client's, and the second is held up by both.
    for title in [titles.0, titles.1] { ask(sam, id, Title(title.text(120))) }
    move_clock(day)
    reply(cleo, id, 1)
    move_clock(day)
    check_nothing_is_cut(cleo.open_tab("/projects/{id}/statement"))
  })
}
