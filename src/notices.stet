// The mail that tells a candidate to look at their result. It never says what the result is.
import error
import json { Json }
import smtp
import server/backend { Tx }
import server/jobs { Queue }
import server/mail
import ./account_mail
import ./mail_settings { Mailer }
import ./state { database }

pub data Notice { to: Text, exam_id: Text, title: Text, is_first: Bool }

pub Notice is Json { is_saved = true }

data Notices {}

Notices is jobs.Queue {
  name = "notices"
  Value = Notice
}

// This is saved with the release, so nothing is sent about one that fails.
pub fn send_later(edit tx: Tx, notice: Notice) {
  Notices {}.add(edit tx, queue_owner(notice.exam_id, notice.to), notice)
}

// Drops any mail about this exam that's still waiting to go to this address.
pub fn cancel(edit tx: Tx, exam_id: Str, address: Str) {
  Notices {}.remove_for(edit tx, queue_owner(exam_id, address))
}

fn queue_owner(exam_id: Str, address: Str) -> Text { "{exam_id} {address}" }

// Runs until the server stops. `account_mail.send_links` logs what's wrong with the settings.
pub fn send_queued() {
  (mailer, site_url) = account_mail.read_settings() catch _ { return }
  Notices {}.run_calls(database, :one_peer, job => send(mailer, site_url, job))
}

fn send(mailer: Mailer, site_url: Href, job: jobs.Job<Notice>) {
  Notice { to, exam_id, title, is_first } = job.value
  address = smtp.Address.parse(to) else fail jobs.give_up(error.other("bad address"))
  news = if is_first { "Your result is out" } else { "The answer key has been corrected" }
  link: Href = "{site_url}/results/{exam_id}"
  message = smtp.Mail {
    sender: smtp.Mailbox { name: "", address: mailer.sender },
    to: [smtp.Mailbox { name: "", address }],
    subject: news,
    text: "{news} for {title}.\n\n{link}\n\nSign in there, or create an account with this address.\n",
  }

  jobs.require_sent(mail.try_send_smtp(mailer.relay, job.idempotency_key, message))
}
