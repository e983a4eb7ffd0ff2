// old_data/ is a store that the first release saved on Monday, March 1. Sam is staff, Cleo has
// accepted her invitation, and Ivy and Una haven't. Its projects are:
// - Brand refresh, with Cleo, who has answered a blocking request.
// - Mistyped, with Ivy, and work has stopped for her.
// - Shared, with Cleo, and Offered, with Una. Neither has a request.
// - Unshared, with nobody.
import server/scenarios { Checkpoint, TestClient, checkpoint, day, move_clock }
import ./contacts
import ./helpers/accounts { id_of, rename, signed_in }
import ./helpers/asking { act, ask_by, authors, reply, thread }
import ./helpers/calendar { at, march, pass_nine, pass_to }
import ./helpers/mailbox { inbox, not_running }
import ./helpers/proposing { agree_to, offer }
import ./helpers/set_up { added, figures, overview_of, shared_too_long }
import ./main { play }
import ./overviews
import ./people
import ./projects

const old_data = embed "old_data/"

fn play_on_store(saved_files: [(Str, [u8])], scene: fn()) {
  paths = saved_files.map(file => "data/{file.0}")
  play(files: List.filled_by(paths.size, i => (paths[i][..], saved_files[i].1)), scene)
}

// The scene begins an hour after the store was saved, and is given Sam.
fn play_on_old_data(scene: fn(TestClient)) {
  play_on_store(old_data, () => {
    move_clock(1h)
    scene(signed_in("sam"))
  })
}

fn project_id(sam: TestClient, name: Str) -> Text {
  projects = sam.send(Server.overviews.under_way())
  copy (projects.first_where(it => it.names.name == name) else panic("not listed")).id
}

test "what the first release saved still opens" with scenarios {
  play_on_old_data(sam => {
    expect sam.send(Server.overviews.under_way()).size == 5
    expect thread(signed_in("cleo"), project_id(sam, "Brand refresh"), 1).entries
        .map(it => "{it.author} {it.action.name}")
      == ["sam post", "cleo answer"]
  })
}

test "days that were charged to an invitee stay, and nobody is taken off until work resumes"
    with scenarios {
  play_on_old_data(sam => {
    id = project_id(sam, "Mistyped")
    move_clock(day * 2)
    sam.send(Server.contacts.add(id, "una", "una@example.com"))
    removing = Server.contacts.remove(id, id_of(sam, "ivy"))
    expect sam.send(removing) fails e and e.message.contains("Resume work")

    act(sam, id, 1, :resume_work)
    sam.send(removing)
    move_clock(day * 2)
    expect overview_of(sam, id).timeline.client_days == 2
  })
}

type Turnover = nobody | added | removed | made_staff | invited_as_staff | withdrawn

test "an older project that has a client can't be deleted, whoever then comes or goes"
    with scenarios {
  play_on_old_data(sam => {
    turnover = Turnover.all[each(0..Turnover.all.size)]
    id = project_id(
      sam,
      if turnover is :invited_as_staff | :withdrawn { "Offered" } else { "Shared" },
    )
    (admin, cleo_id) = (signed_in("admin"), id_of(sam, "cleo"))
    match turnover {
      :nobody => {}
      :added => sam.send(Server.contacts.add(id, "otto", "otto@example.com"))
      :removed => sam.send(Server.contacts.remove(id, cleo_id))
      :made_staff => {
        _ = added(sam, project_id(sam, "Brand refresh"), "otto")
        admin.send(Server.people.set_role(cleo_id, :staff))
      }
      :invited_as_staff => admin.send(Server.people.invite("una", "una@example.com", :staff))
      :withdrawn => sam.send(Server.people.withdraw(id_of(sam, "una")))
    }

    expect sam.send(Server.projects.delete(id)) fails e and e.message.contains(shared_too_long)
  })
}

test "an older project that has no client gets its 24 hours when one is added" with scenarios {
  play_on_old_data(sam => {
    id = project_id(sam, "Unshared")
    move_clock(day * 2)
    sam.send(Server.contacts.add(id, "cleo", "cleo@example.com"))
    if each(true, false) {
      sam.send(Server.projects.delete(id))
    } else {
      move_clock(day)
      expect sam.send(Server.projects.delete(id)) fails e and e.message.contains(shared_too_long)
    }
  })
}

test "older steps show their authors' current names, and later ones keep theirs" with scenarios {
  play_on_old_data(sam => {
    (cleo, id) = (signed_in("cleo"), project_id(sam, "Brand refresh"))
    reply(cleo, id, 1)
    rename(cleo, "Cleo Marsh")
    rename(sam, "Sam Holt")
    expect authors(sam, id) == ["Sam Holt", "Cleo Marsh", "cleo"]
  })
}

test "an older project keeps its figures, and can take a proposal" with scenarios {
  play_on_old_data(sam => {
    (cleo, id) = (signed_in("cleo"), project_id(sam, "Brand refresh"))
    move_clock(day)
    before = overview_of(cleo, id).timeline
    expect (before.client_days, before.studio_days, before.due) == (0, 1, march(12))
    offer(sam, id, more_days: 2, days_off: [march(4)])
    agree_to(cleo, id, 1)
    expect figures(cleo, id) == (0, march(17))
  })
}

test "an older request has no date, and a new one beside it can stop work by its own"
    with scenarios {
  play_on_old_data(sam => {
    id = project_id(sam, "Brand refresh")
    ask_by(sam, id, march(4))
    expect thread(sam, id, 1).coming_stop is none
    pass_nine(4)
    expect [1, 2].map(number => thread(sam, id, number).entries.map(it => it.action))
      == [[:post, :answer], [:post, :stop_by_date]]
  })
}

// ## Mail that's still queued

// The last release before `Notice` had a version saved this on March 2, while its relay was down.
// - On Brand refresh, Cleo has answered a request, declined one proposal and agreed to the next.
// - On Menu, the admin has disabled Dana, which resumed work for the second request. The first then
//   missed its date, and Otto was added.
const old_mail = embed "old_mail/"

// Each mail's subject, its first line, and what it links to.
fn outlines(name: Str, since: Checkpoint) -> List<Text> {
  inbox(name, since)
    .map(mail => Text("{mail.subject} | {mail.text.lines()[0]} | {mail.link().cut('#').1 else ""}"))
    .sorted()
}

test "every kind of mail that an older release queued goes out" with scenarios {
  play_on_store(old_mail, () => {
    since = checkpoint()
    pass_to(at(2, 10))
    stalled = "{not_running} on Menu | {not_running} for a request on Menu."
    resumed: Text = "{stalled} Work resumed when the last of their people who could sign in was disabled. | request-2"
    expect outlines("admin", since) == [resumed]
    expect outlines("sam", since) == [
      "A decision on Brand refresh | cleo has agreed to a change to the promise. | proposal-2",
      "A decision on Brand refresh | cleo has declined a change to the promise. | proposal-1",
      "{stalled} Work didn't stop on its date, since none of their people could sign in. | request-1",
      resumed,
      "Your turn on Brand refresh | cleo has answered, so the studio's clock is running. | request-1",
    ]
    expect outlines("cleo", since) == [
      "Your turn on Brand refresh | sam needs something from you, and work has stopped until you answer. | request-1",
      "Your turn on Brand refresh | sam proposes a change to the promise, for you to agree to or decline. | proposal-1",
      "Your turn on Brand refresh | sam proposes a change to the promise, for you to agree to or decline. | proposal-2",
    ]
    expect outlines("otto", since) == [
      "Your turn on Menu | Admin needs something from you, and is working on meanwhile. | request-2",
      "Your turn on Menu | The studio needs something from you, and is working on meanwhile. | request-1",
    ]
  })
}
