import server/scenarios { checkpoint, wait }
import ./helpers/accounts { invited }
import ./helpers/asking { ask, reply }
import ./helpers/mailbox { subjects }
import ./helpers/proposing { agree_to, offer }
import ./helpers/set_up { added, sam_and_cleo, two_weeks }
import ./main { play }
import ./projects
import ./proposals

test "a subject says whether it's their turn or a decision, and on which project" with scenarios {
  play(() => {
    ((sam, cleo, id), since) = (sam_and_cleo(), checkpoint())
    ask(sam, id, "Logo")
    reply(cleo, id, 1)
    offer(sam, id, more_days: 2)
    wait(30s)
    expect subjects("cleo", since) == ["Your turn on Brand refresh", "Your turn on Brand refresh"]
    expect subjects("sam", since) == ["Your turn on Brand refresh"]

    proposed = checkpoint()
    cleo.send(Server.proposals.decline(id, 1, ""))
    offer(sam, id, more_days: 2)
    agree_to(cleo, id, 2)
    wait(30s)
    expect subjects("sam", proposed)
      == ["A decision on Brand refresh", "A decision on Brand refresh"]
  })
}

test "a line break in a project's name is a space in the subject" with scenarios {
  play(() => {
    sam = invited("sam", :staff)
    id = sam.send(Server.projects.create(two_weeks(name: "Brand\nrefresh")))
    (_, since) = (added(sam, id, "cleo"), checkpoint())
    ask(sam, id, "Logo")
    wait(30s)
    expect subjects("cleo", since) == ["Your turn on Brand refresh"]
  })
}
