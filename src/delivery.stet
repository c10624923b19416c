// Hands the letters that src/notices.stet queues to the mail relay.
import error
import smtp
import server/jobs { Queue }
import server/mail
import server/members { Member }
import server/slots
import ./mail_settings { Mailer }
import ./notices { Letter, Letters }
import ./state { database }

// Sends the letters until the server stops. Without settings for mail, they stay in the queue.
pub fn send_letters() {
  (mailer, site_url) = (mail_settings.mailer(), mail_settings.site_url()) catch _ { return }
  Letters {}.run_calls(database, :one_peer, job => {
    sent = slots.try_run(one_at_a_time, job.value.account_id, () => send(mailer, site_url, job))
    if sent is none { fail jobs.again_in(1s) }
  })
}

// A letter can't be replaced once it's on its way. So the account's next one waits for it, or a
// slow "booked" could arrive after "moved".
const one_at_a_time = slots.Limit { name: "letters", max_per_key: 1 }

// Returns none if letters to this account aren't sent.
pub fn recipient(account_id: Str) -> Member? {
  member = try database.members().get(account_id)
  if member.disabled { none } else { member }
}

fn send(mailer: Mailer, site_url: Href, job: jobs.Job<Letter>) {
  member = recipient(job.value.account_id) else return
  address = smtp.Address.parse_international(member.name)
    else fail jobs.give_up(error.other("the account's address isn't valid"))
  (subject, text) = job.value.worded(database.state())
  message = smtp.Mail {
    sender: smtp.Mailbox { name: "Gas Days", address: mailer.sender },
    to: [smtp.Mailbox { name: "", address }],
    subject,
    text: "{text}{site_url}\n",
  }

  jobs.require_sent(mail.try_send_smtp(mailer.relay, job.idempotency_key, message))
}
