// The emails that a scene's people get.
import server/scenarios { Behavior, checkpoint, last_as_reply, set_peer_behavior, wait }

pub const shift_is_ready = "The offers now cover this whole shift."
pub const part_is_ready = "The offers now cover this whole part."
pub const some_covered = "A manager has approved cover for some of it."

// `lines` are the news, a blank line, and the shift's details.
pub data Email { to: Text, subject: Text, lines: List<Text> }

// The emails that are sent because of `step`, in the order of their readers' names.
pub fn emails_from(step: fn()) -> List<Email> {
  wait(30s)
  since = checkpoint()
  step()
  wait(30s)

  var emails = List<Email>()
  for to in ["ann", "bo", "cy", "di", "ed", "max", "mia"] {
    for sent in since.outgoing_calls("MAIL {to}@example.com") {
      lines = last_as_reply([sent]).body.lines()[..3].map(line => Text(line))
      emails.push(Email { to, subject: sent.header("subject"), lines })
    }
  }

  emails
}

// The one that's for this person.
pub fn email_to(name: Str, emails: [Email]) -> Email {
  [email] = emails.filter(it => it.to == name) else panic("not just one email")
  email
}

// Who is emailed because of `step`, and the first line of what each is told.
pub fn all_mail_from(step: fn()) -> List<Text> {
  emails_from(step).map(email => "{email.to}: {email.lines[0]}").sorted()
}

// The same, for a step that emails nobody twice.
pub fn mail_from(step: fn()) -> List<Text> {
  told = all_mail_from(step)
  expect Set.of(told.map(line => Text(line.cut(':').0))).size == told.size
  told
}

// Has the relay answer this person's address with that code. A full mailbox often gets 550.
pub fn refuse_mail_to(name: Str, code: Int) {
  set_peer_behavior("smtp", Behavior { response: :status(code), path: "{name}@example.com" })
}
