import tasks
import test_tabs { css }
import server/scenarios { becomes_true }
import ./account { joined }
import ./biology { Biology, released_biology }
import ./candidates
import ./drafts
import ./main { play }
import ./scenes { amending, declining, entry_for, moving, states, table_rows }

with scenarios

test "a request is for another answer that the paper allows, and is made once" {
  play(() => {
    Biology { exam, ann, bo, .. } = released_biology()
    ann.send(Server.requests.add(exam.id, 9, :a))
    cases: List<(Int, Answer, Text)> = [
      (1, :a, "Question 1 is already recorded as A."),
      (8, none, "Question 8 is already recorded as blank."),
      (1, :e, "Question 1 has no choice E."),
      (11, :a, "There's no question 11."),
      (0, :a, "There's no question 0."),
      (9, :b, "You've already asked about question 9."),
    ]
    for (question, claimed, message) in cases {
      expect ann.send(Server.requests.add(exam.id, question, claimed)) fails e
        and e.message == message
    }

    ann.send(Server.requests.add(exam.id, 1, none))
    bo.send(Server.requests.add(exam.id, 9, :b))
    expect ann.send(Server.requests.mine(exam.id))
        .map(it => (it.request.question, it.request.claimed))
      == [(9, some(:a)), (1, none)]
    expect states(exam, bo) == [:open]
  })
}

test "a request has to differ from the amended answer, and not from a draft" {
  play(() => {
    Biology { exam, bo, eve, .. } = released_biology()
    eve.send(amending(exam, "Bo", 1, :b))
    exam.publish()
    eve.send(amending(exam, "Bo", 1, :a))
    expect bo.send(Server.requests.add(exam.id, 1, :b)) fails e
      and e.message == "Question 1 is already recorded as B."
    expect bo.send(Server.requests.add(exam.id, 1, :a)) succeeds
  })
}

test "a late candidate is refused in the words that someone with no sheet gets" {
  play(() => {
    Biology { exam, eve, .. } = released_biology()
    eve.send(Server.candidates.add(exam.id, entry_for("Cy", "AAAAAAAAAA")))
    for caller in [joined("cy"), joined("mal")] {
      for call in [
        Server.requests.add(exam.id, 1, :b),
        Server.requests.add(exam.id, 1, :a),
        Server.requests.add(exam.id, 11, :e),
        Server.requests.add("none", 1, :b),
      ] {
        expect caller.send(call) fails e
          and e.kind is :not_found
          and e.message == "You have no result for that exam."
      }
    }
  })
}

test "of two requests for one question at once, one is accepted" {
  play(() => {
    Biology { exam, ann, .. } = released_biology()
    attempts = [Server.requests.add(exam.id, 8, :c), Server.requests.add(exam.id, 8, :d)]
    replies = simulate(only: [], () => tasks.map_index(2, i => ann.post_call(attempts[i])))
    expect replies.map(reply => reply.status()).sorted() == [200, 400]
    expect states(exam, ann) == [:open]
  })
}

test "a candidate asks from their result, and sees what becomes of each request" with test_tabs {
  play(() => {
    Biology { exam, ann, eve, .. } = released_biology()
    tab = ann.open_tab("/results/{exam.id}")
    for (question, claimed) in [("9", "A"), ("8", "D"), ("10", "B"), ("1", "Blank")] {
      tab.click("Request a recheck")
      tab.type("Question number", question)
      tab.click(css("dialog .changes button", text: claimed))
      tab.click("Send request")
    }

    expect tab.texts(css(".requests .badge")) == ["Open", "Open", "Open", "Open"]
    exam.chief.send(declining(exam))
    expect becomes_true(20s, () => tab.is_visible("Declined The sheet clearly shows C."))

    eve.send(amending(exam, "Ann", 8, :d))
    eve.send(Server.drafts.add(exam.id, 10, :drop, "It was misprinted."))
    exam.publish()
    for (from, to) in [("ann", "spare"), ("spare", "ann")] {
      _ = exam.chief.send(moving(exam, from, to))
    }

    tab.reload()
    expect table_rows(tab, within: ".requests") == [
      "Question 9 | A | Mar 1, 2027, 9:01 AM | Declined The sheet clearly shows C.",
      "Question 8 | D | Mar 1, 2027, 9:01 AM | Amended",
      "Question 10 | B | Mar 1, 2027, 9:01 AM | Question dropped",
      "Question 1 | blank | Mar 1, 2027, 9:01 AM | Lapsed",
    ]

    tab.click("Request a recheck")
    expect tab.texts(css("dialog option"))[8..]
      == ["Question 8, recorded as D", "Question 9, recorded as C"]
  })
}
