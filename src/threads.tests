// A step keeps the name that its author had on taking it.
import server/scenarios { kill, set_peer, start, wait }
import ../share/turns { Action }
import ./helpers/accounts { id_of, rename, signed_in }
import ./helpers/asking { act, ask, authors, reply, thread }
import ./helpers/mailbox { mail_to }
import ./helpers/set_up { overview_of, sam_and_cleo }
import ./main { play }
import ./people

with scenarios

test "a history keeps the names that people had, and a list of people has their new ones" {
  play(() => {
    (sam, cleo, id) = sam_and_cleo()
    rename(sam, "Sam")
    rename(cleo, "Cleo")
    ask(sam, id, "Logo")
    reply(cleo, id, 1)
    rename(cleo, "Cleo Marsh")
    reply(cleo, id, 1)
    rename(cleo, "Sam")
    if each(false, true) {
      kill()
      start([])
    }

    for reader in [copy sam, copy cleo] {
      expect authors(reader, id) == ["Sam", "Cleo", "Cleo Marsh"]
      expect overview_of(reader, id).contacts.map(it => it.name) == ["Sam"]
    }
  })
}

test "mail that goes out late has the name that the step's author had" {
  play(() => {
    (sam, cleo, id) = sam_and_cleo()
    ask(sam, id, "Logo")
    mails = mail_to("sam", () => {
      set_peer("smtp", :down)
      reply(cleo, id, 1)
      rename(cleo, "Sam")
      set_peer("smtp", :ok)
      wait(5m)
    })

    expect mails.size == 1 and mails[0].starts_with("cleo has answered")
  })
}

type Event = step | shut_out | restart

test "whoever is renamed and whatever is done next, no step's name changes" (
  events: [(Event, Bool); 8],
) {
  set_time_limit(5m)
  play(() => {
    var (sam, cleo, id) = sam_and_cleo()
    var expected: List<Text> = ["sam"], sams_name: Text = "sam", cleos_name: Text = "cleo"
    ask(sam, id, "Logo")
    for index, (event, is_sams_step) in events {
      if is_sams_step { sams_name = "Name {index}" } else { cleos_name = "Name {index}" }
      rename(sam, sams_name)
      rename(cleo, cleos_name)
      standing = thread(sam, id, 1).standing
      match event {
        :step if is_sams_step => {
          action: Action = match standing.held_up_by() {
            some(:studio) => :reopen
            some(:client) => :resume_work
            none => :stop_work
          }

          act(sam, id, 1, action, message: "Why")
          expected.push(sams_name)
        }
        :step => {
          reply(cleo, id, 1)
          expected.push(cleos_name)
        }
        :shut_out => {
          sam.send(Server.people.set_disabled(id_of(sam, "cleo"), true))
          if standing.held_up_by() == :client { expected.push(sams_name) }

          // Enabling her mails her the latest step again, however old it is.
          mails =
            mail_to("cleo", () => sam.send(Server.people.set_disabled(id_of(sam, "cleo"), false)))
          expect mails.size == if standing.stage == :asked { 1 } else { 0 }
          expect mails.all(it => it.starts_with("{expected[expected.size - 1]} "))
          cleo = signed_in("cleo")
        }
        :restart => {
          kill()
          start([])
        }
      }

      expect authors(sam, id) == expected and authors(cleo, id) == expected
    }
  })
}
