import server/scenarios { checkpoint, wait }
import ./contacts { added, sam_and_cleo }
import ./main { play }
import ./people { id_of }
import ./projects { two_weeks }
import ./requests { act, ask, reply }

// The texts of the mails that `name` gets because of `steps`.
fn mail_to(name: Str, steps: fn()) -> List<Text> {
  wait(30s)
  since = checkpoint()
  steps()
  wait(30s)
  since.outgoing_calls("MAIL {name}@example.com")
    .map(call => Text(call.body.replace("\r", "").trim()))
}

test "each side is mailed when it becomes their turn, and not otherwise" with scenarios {
  play(() => {
    (sam, cleo, id) = sam_and_cleo()
    link = "https://app.example/projects/{id}#request-1"
    expect mail_to("cleo", () => ask(sam, id, "Logo"))
      == ["sam needs something from you, and work has stopped until you answer.\n\nLogo\n\n{link}"]
    expect mail_to("cleo", () => reply(cleo, id, 1)).is_empty()
    expect mail_to("cleo", () => act(sam, id, 1, :reopen, message: "Too small."))[0]
      .contains("Too small.")
    expect mail_to("sam", () => reply(cleo, id, 1))
      == ["cleo has answered, so the studio's clock is running.\n\nLogo\n\nHere you are.\n\n{link}"]
    expect mail_to("cleo", () => act(sam, id, 1, :accept)).is_empty()
  })
}

test "no mail goes to another client, or to someone who has been disabled" with scenarios {
  play(() => {
    (sam, _, id) = sam_and_cleo()
    _ = added(sam, sam.send(Server.projects.create(two_weeks(name: "Menu"))), "otto")
    _ = added(sam, id, "lee")
    sam.send(Server.people.set_disabled(id_of(sam, "lee"), true))
    expect mail_to(each("otto", "lee"), () => ask(sam, id, "Logo")).is_empty()
  })
}
