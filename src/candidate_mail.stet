// The mail that tells a candidate to look at their result, or that one was withdrawn. It never says
// what the result is. It's queued by the change that it's about, so none is sent if that fails.
import error
import json { Json }
import smtp
import server/backend { Tx }
import server/jobs { Queue }
import ../share/news { News }
import ./access { Desk }
import ./account_mail
import ./state { database }

pub fn tell(edit tx: Tx, desk: Desk, address: Str, news: News) {
  queued = ResultMail { to: address, exam_id: desk.exam_id, title: desk.exam.details.title, news }
  ResultMails {}.add(edit tx, queue_owner(desk.exam_id, address), queued)
}

// Tells both addresses that a result has moved, and drops any waiting mail that's no longer true.
pub fn tell_of_move(edit tx: Tx, desk: Desk, sheet_id: Str, old_address: Str, new_address: Str) {
  ResultMails {}.remove_for(edit tx, queue_owner(desk.exam_id, old_address))
  tell(edit tx, desk, new_address, :first_result)

  WithdrawalMails {}.remove_for(edit tx, queue_owner(sheet_id, new_address))
  if tx.members.by_name(old_address) is not none {
    queued = WithdrawalMail { to: old_address, title: desk.exam.details.title }
    WithdrawalMails {}.add(edit tx, queue_owner(sheet_id, old_address), queued)
  }
}

// Waiting mail is found by its address, and the id of the exam or the sheet that it's about.
fn queue_owner(id: Str, address: Str) -> Text { "{id} {address}" }

// ## Sending

pub fn add_senders(edit router: backend.Router) {
  router.background(() => send_queued(ResultMails {}, ResultMail.write))
  router.background(() => send_queued(WithdrawalMails {}, WithdrawalMail.write))
}

data Message { to: Text, subject: Text, text: Text }

// Runs until the server stops. `account_mail.send_links` logs what's wrong with the settings.
fn send_queued<Q: Queue>(queue: Q, write: concurrent fn(Q.Value, Href) -> Message) {
  (mailer, site_url) = account_mail.read_settings() catch _ { return }
  queue.run_calls(database, :one_peer, job => {
    Message { to, subject, text } = write(job.value, site_url)
    address = smtp.Address.parse(to) else fail jobs.give_up(error.other("bad address"))
    mailer.send(address, subject, text, idempotency_key: job.idempotency_key)
  })
}

// ## Results

data ResultMail { to: Text, exam_id: Text, title: Text, news: News }

ResultMail is Json {
  is_saved = true
  version = 2

  fn upgrade(take old: ResultMailV1) -> ResultMail {
    ResultMailV1 { to, exam_id, title, is_first, update } = take old
    ResultMail { to, exam_id, title, news: if is_first { :first_result } else { update } }
  }
}

// This is how earlier versions queued it, and some of their mail may still be waiting.
data ResultMailV1 {
  to: Text,
  exam_id: Text,
  title: Text,
  is_first: Bool,
  update: News = :corrected,
}

ResultMailV1 is Json

data ResultMails {}

ResultMails is jobs.Queue {
  name = "notices"  // Waiting mail is saved under this, so it can't change.
  Value = ResultMail
}

fn ResultMail.write(self, site_url: Href) -> Message {
  link: Href = "{site_url}/results/{@exam_id}"
  Message {
    to: @to,
    subject: @news.headline,
    text: "{@news.headline} for {@title}.\n\n{link}\n\nSign in there, or create an account with this address.\n",
  }
}

// ## Withdrawals

data WithdrawalMail { to: Text, title: Text }

WithdrawalMail is Json { is_saved = true }

data WithdrawalMails {}

WithdrawalMails is jobs.Queue {
  name = "withdrawals"
  Value = WithdrawalMail
}

fn WithdrawalMail.write(self, site_url: Href) -> Message {
  link: Href = "{site_url}/#withdrawn"
  Message {
    to: @to,
    subject: "A result has been withdrawn",
    text: "A result for {@title} that was released to this address has been withdrawn.\n\n{link}\n\nSign in there to see the notice.\n",
  }
}
