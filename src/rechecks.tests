import calls { Seen }
import tasks
import server/scenarios { checkpoint, last_as_reply }
import ./amendments
import ./biology {
  Biology, accounts, amending, declining, drafted, mail_counts, released_biology, standing, states,
}
import ./exams
import ./main { play }
import ./people { id_of, invited }
import ./requests

with scenarios

test "only a chief declines a request, not while it has a draft, and for good" {
  play(() => {
    Biology { exam, ann, eve, .. } = released_biology()
    since = checkpoint()
    ann.send(Server.requests.add(exam.id, 9, :a))
    expect eve.send(declining(exam)) fails e
      and e.message == "Only a chief examiner can decline a request."

    eve.send(amending(exam, "Ann", 9, :b))
    expect exam.chief.send(declining(exam)) fails e
      and e.message == "That answer has a draft amendment. Withdraw it first."
    draft = eve.send(Server.amendments.list(exam.id))[0].draft
    eve.send(Server.amendments.withdraw(exam.id, Seen.of(draft)))

    // Drafts for other answers are no obstacle.
    for (name, question) in [("Ann", 8), ("Bo", 9)] { eve.send(amending(exam, name, question, :a)) }
    exam.chief.send(declining(exam))
    expect states(exam, ann) == [:declined("The sheet clearly shows C.")]
    expect mail_counts(since) == [1, 0]
    expect last_as_reply(since.outgoing_calls("MAIL ann@example.com")).body.lines()[..3] == [
      "A recheck that you requested has been declined for Biology.",
      "",
      "https://app.example/results/{exam.id}",
    ]

    overview = eve.send(Server.exams.overview(exam.id))
    expect (overview.release_count, overview.open_request_count) == (1, 0)
    expect ann.send(Server.requests.add(exam.id, 9, :a)) fails e
      and e.message == "You've already asked about question 9."
    expect exam.chief.send(declining(exam)) fails e
      and e.message == "That request is no longer open."
  })
}

test "of two chiefs who decline a request at once, one succeeds and sends one mail" {
  play(() => {
    Biology { exam, ann, .. } = released_biology()
    ann.send(Server.requests.add(exam.id, 9, :a))
    (chiefs, call, since) =
      ([copy exam.chief, invited("fay", :chief).0], declining(exam), checkpoint())
    replies = simulate(only: [], () => tasks.map_index(2, i => chiefs[i].post_call(call)))
    expect replies.map(reply => reply.status()).sorted() == [200, 400]
    expect mail_counts(since) == [1, 0]
  })
}

test "an examiner who sat the exam can only ask, and that leaves a preview up to date" {
  play(() => {
    Biology { exam, ann, bo, eve } = released_biology()
    eve.send(amending(exam, "Ann", 10, :a))
    first_preview = exam.publishing()
    draft = eve.send(Server.amendments.list(exam.id))[0].draft
    eve.send(Server.amendments.withdraw(exam.id, Seen.of(draft)))
    eve.send(amending(exam, "Ann", 10, :d))
    expect exam.chief.send(first_preview) fails e and e.message.contains("nothing was published")

    second_preview = exam.publishing()
    exam.chief.send(Server.people.set_role(id_of(exam.chief, "bo"), each(:examiner, :chief)))
    bo.send(Server.requests.add(exam.id, 9, :a))
    for reply in [
      bo.post_call(Server.rechecks.list(exam.id)),
      bo.post_call(Server.amendments.list(exam.id)),
      bo.post_call(amending(exam, "Bo", 9, :a)),
      bo.post_call(amending(exam, "Ann", 9, :a)),
    ] {
      expect reply.status() == 403 and reply.contains("You sat this exam")
    }

    expect bo.send(declining(exam)) fails e and e.kind is :forbidden
    exam.chief.send(second_preview)
    [latest, _] = accounts(exam, ann) else panic("Ann has two accounts")
    expect latest.lines[9].answer_before == :c and latest.lines[9].answer == :d
    expect standing(latest.outcome) == "7 of 10 70.0% B" and drafted(exam).is_empty()
    expect states(exam, bo) == [:open]
  })
}
