// The mail that a scene's people have been sent.
import server/scenarios { Checkpoint, becomes_true, checkpoint, wait }

pub data Mail { subject: Text, text: Text }

// Every mail about a project ends with a link to what it's about.
pub fn Mail.link(self) -> Text { @text.lines().last() else "" }

// Oldest first.
pub fn inbox(name: Str, since: Checkpoint) -> List<Mail> {
  since.outgoing_calls("MAIL {name.lower_ascii()}@example.com")
    .map(call => Mail { subject: call.header("subject"), text: call.body.replace("\r", "").trim() })
}

pub fn subjects(name: Str, since: Checkpoint) -> List<Text> {
  inbox(name, since).map(mail => mail.subject)
}

// The texts of the mails that `name` gets because of `steps`.
pub fn mail_to(name: Str, steps: fn()) -> List<Text> {
  wait(30s)
  since = checkpoint()
  steps()
  wait(30s)
  inbox(name, since).map(mail => mail.text)
}

// The code in an invitation, or in a link to reset a password.
pub fn Mail.code(self) -> Text? {
  (try @text.lines().first()).strip_prefix("https://app.example/reset#").map(code => Text(code))
}

// Waits for a code, and returns the newest. Mail about their project may come before it or after.
pub fn mailed_code(name: Str, since: Checkpoint) -> Text {
  expect becomes_true(20s, () => inbox(name, since).any(mail => mail.code() is not none))
  inbox(name, since).filter_map(mail => mail.code()).last() else never
}

pub const not_running = "The client's clock isn't running"

pub fn warnings_to(name: Str, since: Checkpoint) -> List<Mail> {
  inbox(name, since)
    .filter(mail => mail.text.contains(not_running))
    .sorted_by(mail => mail.text[..])
}
