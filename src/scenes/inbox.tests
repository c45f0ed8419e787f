// The emails that a scene's people get.
import server/scenarios { Behavior, checkpoint, last_as_reply, set_peer_behavior, wait }

pub const shift_is_ready = "The offers now cover this whole shift."
pub const part_is_ready = "The offers now cover this whole part."
pub const some_covered = "A manager has approved cover for some of it."

// Who is emailed because of `step`, and the first line of what each is told.
pub fn all_mail_from(step: fn()) -> List<Text> {
  wait(30s)
  since = checkpoint()
  step()
  wait(30s)

  var told = List<Text>()
  for name in ["ann", "bo", "cy", "di", "ed", "max", "mia"] {
    for email in since.outgoing_calls("MAIL {name}@example.com") {
      told.push("{name}: {last_as_reply([email]).body.lines()[0]}")
    }
  }

  told.sorted()
}

// The same, for a step that emails nobody twice.
pub fn mail_from(step: fn()) -> List<Text> {
  told = all_mail_from(step)
  expect Set.of(told.map(line => Text(line.cut(':').0))).size == told.size
  told
}

// The subject and the text of the one email that `step` sends to this person.
pub fn letter_to(name: Str, step: fn()) -> (Text, List<Text>) {
  wait(30s)
  since = checkpoint()
  step()
  wait(30s)
  [email] = since.outgoing_calls("MAIL {name}@example.com") else panic("not just one email")
  (email.header("subject"), email.body.lines()[..3].map(line => Text(line)))
}

// Has the relay answer this person's address with that code. A full mailbox often gets 550.
pub fn refuse_mail_to(name: Str, code: Int) {
  set_peer_behavior("smtp", Behavior { response: :status(code), path: "{name}@example.com" })
}
