import calls { Edit, Seen }
import tasks
import test_tabs { css }
import server/scenarios { TestClient, checkpoint, kill, last_as_reply, set_peer, start, wait }
import ./account { joined }
import ./amendments
import ./biology { Biology, mail_counts, released_biology }
import ./candidates { Entry }
import ./drafts
import ./exams
import ./main { play }
import ./people { id_of, invited }
import ./publishing
import ./questions
import ./requests
import ./results
import ./scenes {
  accounts, all_sent_to, amending, declining, drafted, moving, standing, states, table_rows,
}

with scenarios

test "only a chief declines a request, not while it has a draft, and for good" {
  play(() => {
    Biology { exam, ann, eve, .. } = released_biology()
    since = checkpoint()
    ann.send(Server.requests.add(exam.id, 9, :a))
    expect eve.send(declining(exam)) fails e
      and e.message == "Only a chief examiner can decline a request."

    eve.send(amending(exam, "Ann", 9, :b))
    expect exam.chief.send(declining(exam)) fails e
      and e.message == "That answer has a draft amendment. Withdraw it first."
    draft = eve.send(Server.amendments.list(exam.id))[0].draft
    eve.send(Server.amendments.withdraw(exam.id, Seen.of(draft)))

    // Drafts for other answers are no obstacle.
    for (name, question) in [("Ann", 8), ("Bo", 9)] { eve.send(amending(exam, name, question, :a)) }
    exam.chief.send(declining(exam))
    expect states(exam, ann) == [:declined("The sheet clearly shows C.")]
    expect mail_counts(since) == [1, 0]
    expect last_as_reply(since.outgoing_calls("MAIL ann@example.com")).body.lines()[..3] == [
      "A recheck that you requested has been declined for Biology.",
      "",
      "https://app.example/results/{exam.id}",
    ]

    overview = eve.send(Server.exams.overview(exam.id))
    expect (overview.release_count, overview.open_request_count) == (1, 0)
    expect ann.send(Server.requests.add(exam.id, 9, :a)) fails e
      and e.message == "You've already asked about question 9."
    expect exam.chief.send(declining(exam)) fails e
      and e.message == "That request is no longer open."
  })
}

test "of two chiefs who decline a request at once, one succeeds and sends one mail" {
  play(() => {
    Biology { exam, ann, .. } = released_biology()
    ann.send(Server.requests.add(exam.id, 9, :a))
    (chiefs, call, since) =
      ([copy exam.chief, invited("fay", :chief).0], declining(exam), checkpoint())
    replies = simulate(only: [], () => tasks.map_index(2, i => chiefs[i].post_call(call)))
    expect replies.map(reply => reply.status()).sorted() == [200, 400]
    expect mail_counts(since) == [1, 0]
  })
}

test "an examiner who sat the exam can only ask" {
  play(() => {
    Biology { exam, bo, .. } = released_biology()
    exam.chief.send(Server.people.set_role(id_of(exam.chief, "bo"), each(:examiner, :chief)))
    bo.send(Server.requests.add(exam.id, 9, :a))
    for reply in [
      bo.post_call(Server.rechecks.list(exam.id)),
      bo.post_call(Server.amendments.list(exam.id)),
      bo.post_call(amending(exam, "Bo", 9, :a)),
      bo.post_call(amending(exam, "Ann", 9, :a)),
    ] {
      expect reply.status() == 403 and reply.contains("You sat this exam")
    }

    expect bo.send(declining(exam)) fails e and e.kind is :forbidden
    expect states(exam, bo) == [:open]
  })
}

// ## Releases and moves

test "a request is answered by an amendment, which is news to nobody else" {
  play(() => {
    Biology { exam, ann, bo, eve } = released_biology()
    (since, bos_before) = (checkpoint(), all_sent_to(bo, exam))
    ann.send(Server.requests.add(exam.id, 8, :d))
    expect eve.send(Server.exams.overview(exam.id)).open_request_count == 1

    anns_before = all_sent_to(ann, exam)
    eve.send(amending(exam, "Ann", 8, :d))
    expect all_sent_to(ann, exam) == anns_before and mail_counts(since) == [0, 0]
    expect eve.send(Server.questions.list(exam.id))[7].right == 50.0
    expect eve.send(Server.publishing.preview(exam.id, [])).regrade.comparisons.map(it => it.effect)
      == [:up, :same]

    exam.publish()
    wait(1m)
    if each(false, true) {
      kill()
      start([])
    }

    [latest, first] = accounts(exam, ann) else panic("Ann has two accounts")
    line = latest.lines[7]
    expect standing(latest.outcome) == "8 of 10 80.0% A"
    expect line.answer_before is none and line.before.earned_by(line.answer_before) == 0
    expect line.answer == :d and line.after.earned_by(line.answer) == 1
    expect latest.amendments[0].reason == "A faint mark." and states(exam, ann) == [:amended]
    expect first == anns_before.1.breakdowns[0]
    expect first.lines[7].answer is none and standing(first.outcome) == "7 of 10 70.0% B"
    expect mail_counts(since) == [1, 0] and all_sent_to(bo, exam) == bos_before
    expect eve.send(Server.questions.list(exam.id))[7].right == 100.0
    expect eve.send(Server.exams.overview(exam.id)).open_request_count == 0
  })
}

test "an amendment closes just its own answer's request, whatever that claimed" {
  play(() => {
    Biology { exam, ann, bo, eve } = released_biology()
    for question in [9, 10] { ann.send(Server.requests.add(exam.id, question, :a)) }
    bo.send(Server.requests.add(exam.id, 9, :a))
    for question in [9, 10] { eve.send(amending(exam, "Ann", question, :d)) }
    unticked = eve.send(Server.amendments.list(exam.id))[1].draft.change.code()
    exam.chief.send(exam.publishing(left_out: [unticked]))

    expect states(exam, ann) == [:amended, :open] and states(exam, bo) == [:open]
    expect ann.send(Server.requests.add(exam.id, 9, :a)) fails e
      and e.message.contains("already asked")
  })
}

test "a drop closes its question's requests, and removes its draft amendments" {
  play(() => {
    Biology { exam, ann, bo, eve } = released_biology()
    ann.send(Server.requests.add(exam.id, 8, :d))
    eve.send(amending(exam, "Ann", 8, :d))
    eve.send(Server.drafts.add(exam.id, 8, :drop, "It was misprinted."))
    expect exam.publish() fails e and e.message.contains("can't both drop question 8")

    unticked = eve.send(Server.amendments.list(exam.id))[0].draft.change.code()
    exam.chief.send(exam.publishing(left_out: [unticked]))
    expect standing(accounts(exam, ann)[0].outcome) == "7 of 9 77.8% B"
    expect standing(accounts(exam, bo)[0].outcome) == "7 of 9 77.8% A held"
    expect eve.send(Server.exams.overview(exam.id)).draft_count == 0
    expect states(exam, ann) == [:question_dropped]

    refusal = "Question 8 has already been dropped."
    expect bo.send(Server.requests.add(exam.id, 8, :a)) fails e and e.message == refusal
    expect eve.send(amending(exam, "Bo", 8, :a)) fails e and e.message == refusal
  })
}

test "a move takes amendments and their drafts along, and lapses the open requests" {
  play(() => {
    Biology { exam, ann, eve, .. } = released_biology()
    ann.send(Server.requests.add(exam.id, 8, :d))
    eve.send(amending(exam, "Ann", 8, :d))
    exam.publish()
    ann.send(Server.requests.add(exam.id, 9, :a))
    eve.send(amending(exam, "Ann", 10, :b))
    _ = exam.chief.send(moving(exam, "ann", "ann.wu"))

    expect eve.send(Server.rechecks.list(exam.id)).map(it => it.recheck.request.state)
      == [:amended, :lapsed]
    expect ann.send(Server.results.mine()).is_empty() and states(exam, ann).is_empty()
    expect ann.send(Server.results.withdrawn()).size == 1
    expect ann.send(Server.requests.add(exam.id, 9, :a)) fails e and e.kind is :not_found

    wu = joined("ann.wu")
    latest = accounts(exam, wu)[0]
    expect latest.outcome.grade.name == "A" and latest.amendments.map(it => it.question) == [8]
    expect states(exam, wu).is_empty()
    wu.send(Server.requests.add(exam.id, 9, :a))
    exam.publish()
    expect standing(accounts(exam, wu)[0].outcome) == "9 of 10 90.0% A"

    // With the sheet back, Ann sees only her own requests, and can repeat only the lapsed one.
    wu.send(Server.requests.add(exam.id, 8, :a))
    _ = exam.chief.send(moving(exam, "ann.wu", "ann"))
    expect ann.send(Server.requests.add(exam.id, 8, :a)) fails e
      and e.message.contains("already asked")
    ann.send(Server.requests.add(exam.id, 9, :a))
    expect states(exam, ann) == [:amended, :lapsed, :open] and states(exam, wu).is_empty()
  })
}

test "a request stays under the name of whoever made it" {
  play(() => {
    Biology { exam, ann, eve, .. } = released_biology()
    ann.send(Server.requests.add(exam.id, 9, :a))
    _ = exam.chief.send(moving(exam, "ann", "wu", new_name: "Wu"))
    joined("wu").send(Server.requests.add(exam.id, 9, :b))
    expect eve.send(Server.rechecks.list(exam.id)).map(it => "{it.name} {it.recheck.address}")
      == ["Wu wu@example.com", "Ann ann@example.com"]
  })
}

test "mending a name lapses no request, and keeps the original answers" {
  play(() => {
    Biology { exam, ann, eve, .. } = released_biology()
    eve.send(amending(exam, "Ann", 8, :d))
    exam.publish()
    ann.send(Server.requests.add(exam.id, 9, :a))
    (before, listed) = (accounts(exam, ann), eve.send(Server.candidates.list(exam.id))[0])
    mended = Edit.of(listed.entry, Entry { ..listed.entry, name: "Ann Lee" })
    _ = exam.chief.send(Server.candidates.update(exam.id, listed.id, mended))
    expect states(exam, ann) == [:open] and accounts(exam, ann) == before
  })
}

test "waiting mail about a declined request is dropped if the sheet moves" {
  play(() => {
    Biology { exam, ann, .. } = released_biology()
    ann.send(Server.requests.add(exam.id, 9, :a))
    set_peer("smtp", :down)
    exam.chief.send(declining(exam))
    _ = exam.chief.send(moving(exam, "ann", "ann.wu"))

    since = checkpoint()
    set_peer("smtp", :ok)
    wait(15m)
    sent = since.outgoing_calls("MAIL")
    expect sent.size == 2 and not sent.any(it => last_as_reply([it]).contains("declined"))
  })
}

// ## Through the page

test "the Rechecks tab has the open requests and then the rest, each oldest first" with test_tabs {
  play(() => {
    Biology { exam, ann, bo, eve } = released_biology()
    tab = eve.open_tab("/exams/{exam.id}/key")
    tab.click("Rechecks (0)")
    expect tab.is_visible("Nobody has asked for a recheck.")

    asked: List<(TestClient, Int, Answer)> = [
      (bo, 9, :a),
      (ann, 8, :d),
      (bo, 2, none),
      (ann, 1, :b),
    ]
    for (candidate, question, claimed) in asked {
      candidate.send(Server.requests.add(exam.id, question, claimed))
      wait(1m)
    }

    tab.reload()
    expect tab.is_visible("Rechecks (4)") and not tab.is_visible("Decline Ann's question 8")
    tab.click("Amend Ann's question 8")
    expect tab.texts(css("dialog [aria-pressed=true]")) == ["D"]
    tab.type("Reason", "A faint mark.")
    tab.click("Save draft")
    expect table_rows(tab)[1].ends_with("8 | blank | D | Open Amendment drafted")

    office = exam.chief.open_tab("/exams/{exam.id}/rechecks")
    office.click("Decline Bo's question 9")
    for reason in ["  ", "é".repeat(501), "The sheet clearly shows C."] {
      office.type("Reason", reason)
      office.click("Decline the request")
    }

    exam.publish()
    tab.reload()
    expect tab.is_visible("Rechecks (2)")
    expect table_rows(tab) == [
      "Bo bo@example.com | Mar 1, 2027, 9:03 AM | 2 | B | blank | Open | Amend",
      "Ann ann@example.com | Mar 1, 2027, 9:04 AM | 1 | A | B | Open | Amend",
      "Bo bo@example.com | Mar 1, 2027, 9:01 AM | 9 | C | A | Declined The sheet clearly shows C.",
      "Ann ann@example.com | Mar 1, 2027, 9:02 AM | 8 | D | D | Amended",
    ]
  })
}
