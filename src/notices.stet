// Emails about shifts. Each is queued in the change that causes it, so a crash can't lose one.
import error
import json { Json }
import smtp
import server/backend { Tx }
import server/jobs
import server/mail
import server/members { Member }
import server/rate
import ../share/spans { Span, minute_of }
import ./letters { Topic }
import ./mail_settings { Mailer }
import ./roles
import ./state { Shift, database }

// With `hours`, the email still speaks for all of those if the shift is split before it's sent.
data Notice { topic: Topic, shift_id: Text, reader_id: Text, hours: Span? = none }

Notice is Json { is_saved = true }

data Outbox {}

Outbox is jobs.Queue {
  name = "shift-notices"
  Value = Notice
}

// Nobody is told of their own doing.
pub fn tell(edit tx: Tx, reader_ids: [Text], topic: Topic, shift_id: Str, hours: Span? = none) {
  others = reader_ids.filter(id => id != tx.user_id)
  tell_all(edit tx, others, topic, shift_id, hours: hours)
}

// Nobody is told twice.
pub fn tell_all(edit tx: Tx, reader_ids: [Text], topic: Topic, shift_id: Str, hours: Span? = none) {
  for reader_id in Set.of(reader_ids) {
    Outbox {}.add(edit tx, shift_id, Notice { topic, shift_id, reader_id, hours })
  }
}

// Tells a shift's owner, and everyone who has offered, where it now stands.
pub fn tell_of_decision(edit tx: Tx, shift_id: Str, shift: Shift) {
  tell(edit tx, shift.helper_ids() + [shift.owner_id], :decided, shift_id, hours: shift.span)
}

pub fn manager_ids(tx: Tx) -> List<Text> {
  tx.members.list().items.filter(member => roles.is_manager(member.role)).map(member => member.id)
}

// Runs until the server stops. account_mail.stet logs what's wrong with the settings.
pub fn send_all() {
  (mailer, site_url) = (mail_settings.mailer(), mail_settings.site_url()) catch _ { return }
  Outbox {}.run_calls(database, :one_peer, job => send(mailer, site_url, job.value))
}

fn send(mailer: Mailer, site_url: Href, notice: Notice) {
  Notice { topic, shift_id, reader_id, hours } = notice
  reader = database.members().get(reader_id) else return
  if not can_see_board(reader) { return }

  now = minute_of(Clock.now())
  letter = letters.write(database.state(), topic, shift_id, reader_id, now, queued_hours: hours)
    else return
  address =
    smtp.Address.parse_international(reader.name) else fail jobs.give_up(error.other("bad address"))
  link: Href = "{site_url}/shifts/{shift_id}"
  message = smtp.Mail {
    sender: smtp.Mailbox { name: "Cover My Shift", address: mailer.sender },
    to: [smtp.Mailbox { name: "", address }],
    subject: letter.subject,
    text: "{letter.text()}\n\n{link}\n",
  }

  // News of a decision is never dropped.
  source = match topic {
    :decided | :cut | :leg | :moved | :reopened_clash => return insist(mailer, message)
    :ready => shift_id
    :posted | :posted_clash =>
      database.state().shifts.get(shift_id)?.owner_id else panic("no shift is removed")
  }

  // Each topic has its own count, so that a run of new shifts can't crowd out a clash.
  receipt = rate.try_charge(repeats, "{reader_id} {topic.name} {source}", 1) else return
  jobs.require_sent(try_send(mailer, message)) catch failure {
    rate.refund(repeats, take receipt)
    fail failure
  }

  rate.commit(take receipt)
}

// Any worker can post a shift or complete a relay, as often as they like.
const repeats = rate.Rate { name: "repeated-notices", n: 1, per: 1h, burst: 20 }

// A relay may refuse a full mailbox just as it does an address that doesn't exist. So this fails as
// it would in an outage, which has the queue try again for three days.
fn insist(mailer: Mailer, take message: smtp.Mail) {
  verdict = try_send(mailer, message)
  if verdict is :give_up(refusal, _) { fail error.other("{refusal}") }
  jobs.require_sent(verdict)
}

fn try_send(mailer: Mailer, take message: smtp.Mail) -> error.Verdict<Text> {
  with mail.Transport = mailer.relay { mail.try_send("", message) }
}

fn can_see_board(member: Member) -> Bool {
  roles.is_on_team(member.role) and not member.disabled and not member.invited
}
