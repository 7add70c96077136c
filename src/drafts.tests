import server/scenarios
import ./exams
import ./main { play }
import ./people { invited }
import ./quiz { accept_2c, sat_quiz }
import ./scenes { TestExam, drafted }

with scenarios

test "a correction that makes no sense is refused with the reason" {
  play(() => {
    TestExam { id, chief } = sat_quiz()
    chief.send(accept_2c(id))
    cases: List<(Int, Change, Text)> = [
      (0, :drop, "There's no question 0."),
      (6, :drop, "There's no question 6."),
      (Int.min_value(), :drop, "There's no question {Int.min_value()}."),
      (2, :accept(:e), "Question 2 has no choice E."),
      (2, :accept(:b), "Question 2 already accepts B."),
      (2, :accept(:c), "Someone has already drafted that correction."),
    ]
    for (question, change, message) in cases {
      expect chief.send(Server.drafts.add(id, question, change, "Why not?")) fails e
        and e.message == message
    }
  })
}

test "only its author or a chief can reword or withdraw a draft, and the list says so" {
  play(() => {
    TestExam { id, chief } = sat_quiz()
    ((eve, _), (fay, _)) = (invited("eve", :examiner), invited("fay", :examiner))
    eve.send(accept_2c(id))
    (caller, may) = match each(0..3) {
      0 => (eve, true)
      1 => (copy chief, true)
      else => (fay, false)
    }

    listed = caller.send(Server.drafts.list(id))[0]
    expect listed.may_change == may and listed.author == "eve"
    status = if may { 200 } else { 403 }
    rewording = Server.drafts.reword(id, "2c", Edit.of(listed.draft.correction.reason, "Better."))
    expect caller.post_call(rewording).status() == status
    seen = Seen.of(caller.send(Server.drafts.list(id))[0].draft)
    expect caller.post_call(Server.drafts.withdraw(id, seen)).status() == status
    expect chief.send(Server.drafts.list(id)).is_empty() == may
  })
}

test "the key can't be edited from under a draft" {
  play(() => {
    TestExam { id, chief } = sat_quiz()
    chief.send(accept_2c(id))
    saved = chief.send(Server.exams.setup(id)).paper
    var changed = copy saved
    changed.questions[1].answer = :c
    expect chief.send(Server.exams.set_paper(id, Edit.of(saved, changed))) fails e
      and e.message == "Withdraw the draft “Question 2: also accept C” first."
  })
}
