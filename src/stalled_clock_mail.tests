// The studio is mailed when the client's clock doesn't run because none of them can sign in.
import server/scenarios { checkpoint, kill, start, wait }
import ./helpers/accounts { accept, id_of, invited, signed_in }
import ./helpers/asking { act, ask, ask_by, thread }
import ./helpers/calendar { at, march, pass_to }
import ./helpers/mailbox { Mail, inbox, mail_to, not_running, warnings_to }
import ./helpers/set_up { added, figures, invite, sam_and_cleo, two_weeks }
import ./main { play }
import ./people
import ./projects

with scenarios

fn warning(why: Str, title: Str, project_id: Str, number: Int) -> Mail {
  text = [
    "{not_running} for a request on Brand refresh. {why}",
    title,
    "\"Stop work\" starts the clock once one of the client's people can sign in.",
    "https://app.example/projects/{project_id}#request-{number}",
  ].join("\n\n")
  Mail { subject: "{not_running} on Brand refresh", text }
}

const was_disabled = "Work resumed when the last of their people who could sign in was disabled."
const date_was_missed = "Work didn't stop on its date, since none of their people could sign in."

test "disabling the only client for a moment tells the studio of each clock that it stopped" {
  play(() => {
    ((sam, _, id), admin, _) = (sam_and_cleo(), signed_in("admin"), invited("sue", :staff))
    for title in ["Logo", "Photos"] { ask(sam, id, title) }
    ask(sam, id, "Prices", is_blocking: false)
    since = checkpoint()
    pass_to(at(1, 10))
    admin.send(Server.people.set_disabled(id_of(admin, "cleo"), true))
    pass_to(at(1, 10, minute: 5))
    admin.send(Server.people.set_disabled(id_of(admin, "cleo"), false))
    pass_to(at(2, 9))
    act(sam, id, 1, :stop_work)
    pass_to(at(5, 17))
    expect figures(sam, id) == (4, march(18))

    // Resuming work was the admin's step, so an answer would now be mailed to them too.
    expected = [warning(was_disabled, "Logo", id, 1), warning(was_disabled, "Photos", id, 2)]
    expect warnings_to("sam", since) == expected and warnings_to("admin", since) == expected
    expect inbox("sam", since).size == 2
    expect warnings_to("cleo", since).is_empty() and warnings_to("sue", since).is_empty()
  })
}

test "nobody is mailed if another client can sign in, or if work is resumed by hand" {
  play(() => {
    ((sam, _, id), admin) = (sam_and_cleo(), signed_in("admin"))
    _ = added(sam, id, "dana")
    for title in ["Logo", "Photos"] { ask(sam, id, title) }
    expect mail_to(each("sam", "admin", "dana"), () => {
      admin.send(Server.people.set_disabled(id_of(admin, "cleo"), true))
      act(admin, id, 2, :resume_work)
    }).is_empty()

    expect thread(sam, id, 1).standing.is_blocking
  })
}

test "a date that finds nobody who can sign in is mailed to the studio, just once" {
  play(() => {
    sam = invited("sam", :staff)
    id = sam.send(Server.projects.create(two_weeks()))
    code = invite(sam, id, "ivy")
    ask_by(sam, id, march(4))
    wait(30s)
    since = checkpoint()
    pass_to(at(4, 9, minute: 2))
    expected = [warning(date_was_missed, "Menu copy", id, 1)]
    expect not thread(sam, id, 1).standing.is_blocking and warnings_to("sam", since) == expected

    pass_to(at(4, 9, minute: 5))
    accept(code)
    pass_to(at(4, 12))
    kill()
    start([])
    pass_to(at(5, 17))
    expect warnings_to("sam", since) == expected and figures(sam, id) == (0, march(12))
    expect since.outgoing_calls("MAIL").size == 1
  })
}

test "all of the staff hear of a missed date if whoever asked has left" {
  play(() => {
    ((sam, _, id), admin, _) = (sam_and_cleo(), signed_in("admin"), invited("sue", :staff))
    ask_by(sam, id, march(4))
    for name in ["sam", "cleo"] {
      admin.send(Server.people.set_disabled(id_of(admin, name), true))
    }

    since = checkpoint()
    pass_to(at(4, 9, minute: 2))
    expect ["admin", "sue", "sam", "cleo"].map(name => warnings_to(name, since).size)
      == [1, 1, 0, 0]
  })
}
