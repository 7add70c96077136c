// Cancelling a request for a recheck.
import calls { ExportCall }
import tasks
import test_tabs { css }
import server/scenarios { TestClient, checkpoint, kill, start, wait }
import ./account { joined }
import ./biology { Biology, mail_counts, released_biology }
import ./drafts
import ./main { play }
import ./people { id_of }
import ./rechecks
import ./records { RequestState }
import ./requests
import ./scenes {
  TestExam, accounts, all_sent_to, amending, cancelling, declining, drafted, moving, standing,
  states, table_rows,
}

with scenarios

fn is_refused(caller: TestClient, call: ExportCall<()>) -> Bool {
  caller.send(call) catch e {
    return e.message == "That request can no longer be cancelled."
  }

  false
}

// Each request's address and state, as the examiners see them.
fn listed(exam: TestExam) -> List<(Text, RequestState)> {
  exam.chief.send(Server.rechecks.list(exam.id))
    .map(it => (Text(it.recheck.address.cut('@').0), it.recheck.request.state))
}

test "a question can be asked about again, but only one request for it is cancelled" {
  play(() => {
    Biology { exam, ann, eve, .. } = released_biology()
    ann.send(Server.requests.add(exam.id, 8, :c))
    ann.send(cancelling(exam, ann, 0))
    ann.send(Server.requests.add(exam.id, 8, :d))
    expect is_refused(ann, cancelling(exam, ann, each(0, 1)))
    expect ann.send(Server.requests.add(exam.id, 8, :a)) fails e
      and e.message == "You've already asked about question 8."

    eve.send(amending(exam, "Ann", 8, :d))
    exam.publish()
    expect standing(accounts(exam, ann)[0].outcome) == "8 of 10 80.0% A"
    expect states(exam, ann) == [:cancelled, :amended]
  })
}

test "a declined request isn't cancelled, and a cancelled one isn't declined" {
  play(() => {
    Biology { exam, ann, .. } = released_biology()
    since = checkpoint()
    ann.send(Server.requests.add(exam.id, 9, :a))
    ann.send(Server.requests.add(exam.id, 10, :b))
    stale_cancel = cancelling(exam, ann, 0)
    exam.chief.send(declining(exam))
    expect is_refused(ann, stale_cancel)

    stale_decline = declining(exam)
    ann.send(cancelling(exam, ann, 1))
    expect exam.chief.send(stale_decline) fails e and e.message == "That request is no longer open."
    expect states(exam, ann) == [:declined("The sheet clearly shows C."), :cancelled]
    expect mail_counts(since) == [1, 0]
  })
}

test "only its own address cancels a request, even if that's now an examiner's" {
  play(() => {
    Biology { exam, ann, bo, eve } = released_biology()
    ann.send(Server.requests.add(exam.id, 8, :d))
    bo.send(Server.requests.add(exam.id, 9, :a))
    anns = cancelling(exam, ann, 0)
    expect is_refused(bo, anns) and is_refused(eve, anns) and is_refused(exam.chief, anns)

    exam.chief.send(Server.people.set_role(id_of(exam.chief, "bo"), each(:examiner, :chief)))
    expect is_refused(bo, anns)
    bo.send(cancelling(exam, bo, 0))
    expect listed(exam) == [("ann", :open), ("bo", :cancelled)]
  })
}

test "a later drop leaves a request cancelled" {
  play(() => {
    Biology { exam, ann, eve, .. } = released_biology()
    ann.send(Server.requests.add(exam.id, 10, :b))
    ann.send(cancelling(exam, ann, 0))
    eve.send(Server.drafts.add(exam.id, 10, :drop, "It was misprinted."))
    exam.publish()
    expect states(exam, ann) == [:cancelled]
  })
}

test "each address that has a sheet can cancel once for a question, and only while it has it" {
  play(() => {
    Biology { exam, ann, .. } = released_biology()
    ann.send(Server.requests.add(exam.id, 8, :d))
    ann.send(cancelling(exam, ann, 0))
    ann.send(Server.requests.add(exam.id, 9, :a))
    stale_cancel = cancelling(exam, ann, 1)
    _ = exam.chief.send(moving(exam, "ann", "ann.wu"))
    expect is_refused(ann, stale_cancel)
    expect listed(exam) == [("ann", :cancelled), ("ann", :lapsed)]

    wu = joined("ann.wu")
    expect states(exam, wu).is_empty()
    wu.send(Server.requests.add(exam.id, 8, :d))
    wu.send(cancelling(exam, wu, 0))
    expect states(exam, wu) == [:cancelled]

    // With the sheet back, Ann's old screen doesn't cancel a newer request in the lapsed one's
    // place.
    _ = exam.chief.send(moving(exam, "ann.wu", "ann"))
    for question in [8, 9] { ann.send(Server.requests.add(exam.id, question, :a)) }
    expect is_refused(ann, stale_cancel) and is_refused(ann, cancelling(exam, ann, 2))
    ann.send(cancelling(exam, ann, 3))
    expect states(exam, ann) == [:cancelled, :lapsed, :open, :cancelled]
  })
}

test "a draft amendment doesn't stop a cancellation, and can still be published" {
  play(() => {
    Biology { exam, ann, eve, .. } = released_biology()
    ann.send(Server.requests.add(exam.id, 8, :d))
    eve.send(amending(exam, "Ann", 8, :d))
    (drafts_before, previewed) = (drafted(exam), exam.publishing())
    ann.send(cancelling(exam, ann, 0))
    expect drafted(exam) == drafts_before

    exam.chief.send(previewed)
    expect standing(accounts(exam, ann)[0].outcome) == "8 of 10 80.0% A"
    expect states(exam, ann) == [:cancelled]
  })
}

test "of two cancellations and a refusal at once, one closes the request" {
  play(() => {
    Biology { exam, ann, .. } = released_biology()
    ann.send(Server.requests.add(exam.id, 9, :a))
    (cancel, decline, since) = (cancelling(exam, ann, 0), declining(exam), checkpoint())
    replies = simulate(only: [], () => tasks.map_index(3, i => {
      if i == 0 { exam.chief.post_call(decline) } else { ann.post_call(cancel) }
    }))

    expect replies.map(reply => reply.status()).sorted() == [200, 400, 400]
    if replies[0].status() == 200 {
      expect states(exam, ann) is [:declined(_)] and mail_counts(since) == [1, 0]
    } else {
      expect states(exam, ann) == [:cancelled] and mail_counts(since) == [0, 0]
    }
  })
}

// ## Through the page

const cancel_8 = "Cancel your request about question 8"

test "a candidate cancels from their result, once they've confirmed it" with test_tabs {
  play(() => {
    Biology { exam, ann, bo, eve } = released_biology()
    (since, bos_before) = (checkpoint(), all_sent_to(bo, exam))
    ann.send(Server.requests.add(exam.id, 8, :c))
    (tab, desk) = (ann.open_tab("/results/{exam.id}"), eve.open_tab("/exams/{exam.id}/rechecks"))
    expect desk.is_visible("Rechecks (1)")

    tab.click(cancel_8)
    tab.click("Keep it")
    expect states(exam, ann) == [:open]
    expect table_rows(tab, within: ".requests")
      == ["Question 8 | C | Mar 1, 2027, 9:01 AM | Open | Cancel"]

    tab.click(cancel_8)
    tab.click("Cancel the request")
    wait(1m)
    if each(false, true) {
      kill()
      start([])
      tab.reload()
      desk.reload()
    }

    expect table_rows(tab, within: ".requests")
      == ["Question 8 | C | Mar 1, 2027, 9:01 AM | Cancelled"]
    expect tab.texts(css(".verdict h2")) == ["70.0% 7 of 10 marks"]
    expect tab.texts(css(".grade-stamp")) == ["Grade B"]
    expect desk.is_visible("Rechecks (0)")
    expect table_rows(desk)
      == ["Ann ann@example.com | Mar 1, 2027, 9:01 AM | 8 | blank | C | Cancelled"]
    expect mail_counts(since) == [0, 0] and all_sent_to(bo, exam) == bos_before

    tab.click("Request a recheck")
    tab.type("Question number", "8")
    tab.click(css("dialog .changes button", text: "D"))
    tab.click("Send request")
    expect tab.texts(css(".requests .badge")) == ["Cancelled", "Open"]
      and not tab.is_visible(cancel_8)
  })
}

test "a candidate is told if their request was declined while the page was asking" with test_tabs {
  play(() => {
    Biology { exam, ann, .. } = released_biology()
    ann.send(Server.requests.add(exam.id, 8, :c))
    tab = ann.open_tab("/results/{exam.id}")
    tab.click(cancel_8)
    exam.chief.send(declining(exam))
    if each(false, true) {
      tab.click("Cancel the request")
      expect tab.screen().contains("That request can no longer be cancelled.")
    } else {
      wait(20s)
      expect tab.screen().contains("This page changed before you could answer")
    }

    wait(20s)
    expect tab.count(css("dialog, .requests tbody button")) == 0
    expect tab.texts(css(".requests .badge")) == ["Declined"]
  })
}

test "a cancellation whose reply is lost isn't then refused" with test_tabs {
  play(() => {
    Biology { exam, ann, .. } = released_biology()
    ann.send(Server.requests.add(exam.id, 8, :c))
    tab = ann.open_tab("/results/{exam.id}")
    tab.click(cancel_8)
    tab.set_network(:lost_reply(1))
    tab.click("Cancel the request")
    for _ in 0..20 {
      expect not tab.screen().contains("no longer")
      wait(1s)
    }

    expect tab.texts(css(".requests .badge")) == ["Cancelled"]
  })
}
