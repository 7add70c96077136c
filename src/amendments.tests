import tasks
import server/scenarios
import ./biology { Biology, amending, drafted, released_biology, sheet_of }
import ./candidates
import ./drafts
import ./exams
import ./main { play }
import ./people { invited }
import ./quiz { Quiz, entry_for }

with scenarios

test "an amendment that makes no sense is refused with the reason" {
  play(() => {
    Biology { exam, eve, .. } = released_biology()
    eve.send(Server.drafts.add(exam.id, 10, :drop, "It was misprinted."))
    exam.publish()
    eve.send(amending(exam, "Ann", 2, none))
    cases: List<(Int, Answer, Text)> = [
      (0, :a, "There's no question 0."),
      (11, :a, "There's no question 11."),
      (Int.min_value(), :a, "There's no question {Int.min_value()}."),
      (1, :e, "Question 1 has no choice E."),
      (1, :a, "Question 1 is already recorded as A."),
      (8, none, "Question 8 is already recorded as blank."),
      (10, :b, "Question 10 has already been dropped."),
      (2, :c, "That answer already has a draft amendment."),
    ]
    for (question, answer, message) in cases {
      expect eve.send(amending(exam, "Ann", question, answer)) fails e and e.message == message
    }

    eve.send(amending(exam, "Bo", 2, :c))
    expect drafted(exam) == ["Ann, question 2: B to blank", "Bo, question 2: B to C"]
    expect eve.send(Server.exams.overview(exam.id)).draft_count == 2
  })
}

test "a late sheet is edited and not amended, and a released one the other way round" {
  play(() => {
    Biology { exam, eve, .. } = released_biology()
    Quiz { id, chief } = exam
    eve.send(Server.candidates.add(id, entry_for("Cy", "AAAAAAAAAA")))
    expect eve.send(amending(exam, "Cy", 2, :b)) fails e
      and e.message == "Cy has no result yet, so edit their answers instead."

    edits = eve.send(Server.candidates.list(id)).map(it => {
      Server.candidates.update(id, it.id, Edit.of(it.entry, entry_for(it.entry.name, "ABCDABCDAB")))
    })

    expect eve.send(edits[2]).answers == "ABCDA BCDAB"
    expect chief.send(edits[0]) fails e and e.message.contains("only an amendment can change")
  })
}

test "only its author or a chief can reword or withdraw an amendment, and the list says so" {
  play(() => {
    Biology { exam, eve, .. } = released_biology()
    eve.send(amending(exam, "Ann", 8, :d))
    (caller, may) = match each(0..3) {
      0 => (eve, true)
      1 => (copy exam.chief, true)
      else => (invited("fay", :examiner).0, false)
    }

    (change, status) = (Edit<Reason>.of("A faint mark.", "Better."), if may { 200 } else { 403 })
    rewording = Server.amendments.reword(exam.id, sheet_of(exam, "Ann"), 8, change)
    expect caller.post_call(rewording).status() == status

    listed = caller.send(Server.amendments.list(exam.id))[0]
    expect listed.may_change == may and listed.author == "eve"
    expect (listed.draft.change.amendment.reason == "Better.") == may
    withdrawing = Server.amendments.withdraw(exam.id, Seen.of(listed.draft))
    expect caller.post_call(withdrawing).status() == status
    expect drafted(exam).is_empty() == may
  })
}

test "of two examiners who amend one answer at once, one succeeds" {
  play(() => {
    Biology { exam, eve, .. } = released_biology()
    examiners = [copy exam.chief, eve]
    attempts = [amending(exam, "Ann", 8, :c), amending(exam, "Ann", 8, :d)]
    replies = simulate(only: [], () => tasks.map_index(2, i => examiners[i].post_call(attempts[i])))
    expect replies.map(reply => reply.status()).sorted() == [200, 400]
    expect drafted(exam).size == 1
  })
}
