// Mail that tells someone to come and look. It never has a name or a date in it, since a former
// partner may still be able to read their inbox.
import error
import json { Json }
import smtp
import time { Date }
import server/backend { Tx }
import server/jobs
import server/mail
import server/private_rows
import server/rate
import ./account_mail
import ./mail_settings { Mailer }
import ./roles { Role }
import ./state { database, Plan }

// A case's name is saved with each email that's waiting to go, so none can be renamed.
// `plan_affected` says that an accepted plan has been given the warning.
pub table News  | sentence: Str {
  newcomer      | "Someone is waiting to join your group"
  admitted      | "You've been admitted to the group"
  invited       | "Someone would like to connect"
  connected     | "You have a new connection"
  proposed      | "Someone has proposed a plan"
  answered      | "Your proposal has an answer"
  called_off    | "One of your plans has been called off"
  plan_affected | "A change affects one of your plans"
}

pub News is Json

data Notice { to: Text, news: News }
Notice is Json { is_saved = true }

data Notices {}

Notices is jobs.Queue {
  name = "notices"
  Value = Notice
}

// Notices with the same topic are the same email to the same person.
fn Notice.topic(self) -> Text { "{@to} {@news.name}" }

// Anyone can cause news as often as they like, as by inviting and withdrawing.
const per_topic = rate.Rate { name: "notices", n: 1, per: 1h, burst: 5 }

// The mail is sent only if the change that calls this is saved. If the same mail is still waiting
// to go, that one serves for both.
pub fn tell(edit tx: Tx, id: Str, news: News) {
  notice = Notice { to: id, news }
  topic = notice.topic()
  if Notices {}.count_for(tx, topic) == 0 { Notices {}.add(edit tx, topic, notice) }
}

pub fn tell_leaders(edit tx: Tx, news: News) {
  leaders = tx.members.list().items.filter(member => member.role >= Role.leader.rank())
  for leader in leaders { tell(edit tx, leader.id, news) }
}

// A parting closes old plans too, and nobody needs to hear about those.
pub fn tell_of_call_off(edit tx: Tx, plan: Plan, today: Date) {
  meeting = plan.meeting.read(private_rows.read_as(plan.host_id)) else return
  if meeting.day.date < today { return }
  if plan.host_id != tx.user_id { tell(edit tx, plan.host_id, :called_off) }
  if plan.guest_id != tx.user_id { tell(edit tx, plan.guest_id, :called_off) }
}

// Runs until the server stops. `account_mail.send_links` logs what's wrong with the settings.
pub fn send_all() {
  (mailer, site_url) = account_mail.read_settings() catch _ { return }
  Notices {}.run_calls(database, :one_peer, job => send(mailer, site_url, job))
}

fn send(mailer: Mailer, site_url: Href, job: jobs.Job<Notice>) {
  Notice { to, news } = job.value
  member = database.members().get(to) else return
  if database.state().parents.get(to)?.wants_mail != true { return }

  // Another try after a failure is still the same mail.
  topic = job.value.topic()
  if job.earlier_tries == 0 and not rate.spend(per_topic, topic, 1) {
    fail jobs.again_in(Duration.from_ms(rate.remaining(per_topic, topic).wait_ms))
  }

  address =
    smtp.Address.parse_international(member.name) else fail jobs.give_up(error.other("bad address"))
  message = smtp.Mail {
    sender: smtp.Mailbox { name: "", address: mailer.sender },
    to: [smtp.Mailbox { name: "", address }],
    subject: news.sentence,
    text: "{news.sentence}.\n\nSign in to see more: {site_url}\n\n{how_to_stop}\n",
  }

  jobs.require_sent(mail.try_send_smtp(mailer.relay, job.idempotency_key, message))
}

const how_to_stop = "You can turn these emails off in your account settings."
