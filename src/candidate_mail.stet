// The mail that tells a candidate to look at their result, or that one was withdrawn. It never says
// what the result is.
import error
import json { Json }
import smtp
import server/backend { Tx }
import server/jobs { Queue }
import server/mail
import ./account_mail
import ./mail_settings { Mailer }
import ./state { MoveKey, database }

// What has happened to a result that the candidate already had.
pub table Update | news: Str {
  corrected      | "The answer key has been corrected"
  amended        | "Your answer sheet has been amended"
  declined       | "A recheck that you requested has been declined"
}

pub data ResultMail {
  to: Text,
  exam_id: Text,
  title: Text,
  is_first: Bool,
  update: Update = :corrected,
}

pub ResultMail is Json { is_saved = true }

data ResultMails {}

ResultMails is jobs.Queue {
  name = "notices"  // Waiting mail is saved under this, so it can't change.
  Value = ResultMail
}

// This is saved with the release, so nothing is sent about one that fails.
pub fn send_later(edit tx: Tx, notice: ResultMail) {
  ResultMails {}.add(edit tx, queue_owner(notice.exam_id, notice.to), notice)
}

// Waiting mail is found by its address, and the id of the exam or the sheet that it's about.
fn queue_owner(id: Str, address: Str) -> Text { "{id} {address}" }

// Runs until the server stops. `account_mail.send_links` logs what's wrong with the settings.
pub fn send_queued() {
  (mailer, site_url) = account_mail.read_settings() catch _ { return }
  ResultMails {}.run_calls(database, :one_peer, job => send_result(mailer, site_url, job))
}

fn send_result(mailer: Mailer, site_url: Href, job: jobs.Job<ResultMail>) {
  ResultMail { to, exam_id, title, is_first, update } = job.value
  news = if is_first { "Your result is out" } else { update.news }
  link: Href = "{site_url}/results/{exam_id}"
  text = "{news} for {title}.\n\n{link}\n\nSign in there, or create an account with this address.\n"
  send(mailer, job.idempotency_key, to, news, text)
}

fn send(mailer: Mailer, idempotency_key: Str, to: Str, subject: Str, text: Str) {
  address = smtp.Address.parse(to) else fail jobs.give_up(error.other("bad address"))
  message = smtp.Mail {
    sender: smtp.Mailbox { name: "", address: mailer.sender },
    to: [smtp.Mailbox { name: "", address }],
    subject,
    text,
  }

  jobs.require_sent(mail.try_send_smtp(mailer.relay, idempotency_key, message))
}

// ## Withdrawals

data WithdrawalMail { to: Text, title: Text }

WithdrawalMail is Json { is_saved = true }

data WithdrawalMails {}

WithdrawalMails is jobs.Queue {
  name = "withdrawals"
  Value = WithdrawalMail
}

// Tells both addresses that a result has moved, and drops any waiting mail that's no longer true.
pub fn tell_of_move(edit tx: Tx, moved: MoveKey, new_address: Str, title: Str) {
  (old_address, exam_id, sheet_id) = moved
  ResultMails {}.remove_for(edit tx, queue_owner(exam_id, old_address))
  send_later(edit tx, ResultMail { to: new_address, exam_id, title, is_first: true })

  WithdrawalMails {}.remove_for(edit tx, queue_owner(sheet_id, new_address))
  if tx.members.by_name(old_address) is not none {
    withdrawal = WithdrawalMail { to: old_address, title }
    WithdrawalMails {}.add(edit tx, queue_owner(sheet_id, old_address), withdrawal)
  }
}

// Runs until the server stops, as `send_queued` does.
pub fn send_queued_withdrawals() {
  (mailer, site_url) = account_mail.read_settings() catch _ { return }
  WithdrawalMails {}.run_calls(database, :one_peer, job => send_withdrawal(mailer, site_url, job))
}

fn send_withdrawal(mailer: Mailer, site_url: Href, job: jobs.Job<WithdrawalMail>) {
  WithdrawalMail { to, title } = job.value
  link: Href = "{site_url}/#withdrawn"
  text = "A result for {title} that was released to this address has been withdrawn.\n\n{link}\n\nSign in there to see the notice.\n"
  send(mailer, job.idempotency_key, to, "A result has been withdrawn", text)
}
