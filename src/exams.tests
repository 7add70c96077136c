import test_tabs
import server/scenarios { anonymous }
import ./account { joined, signed_in }
import ./main { play }
import ./quiz { empty_quiz, quiz_details }

with scenarios

test "only examiners see the list of exams" with test_tabs {
  play(() => {
    expect signed_in("admin").open_tab("/").is_visible("No exams yet")
    expect joined("ann").send(Server.exams.list()) fails e and e.kind is :forbidden
    expect anonymous().send(Server.exams.list()) fails e and e.kind is :signed_out
  })
}

test "a key that can't be read is refused with the reason" {
  play(() => {
    (key, message) = each(
      ("ABE", "Question 3 has “E”, which isn't one of the choices."),
      ("A-C", "Question 2 needs an answer."),
      (" ", "Enter a letter for each of 1 to 500 questions."),
    )
    expect signed_in("admin").send(Server.exams.add(quiz_details(), 4, key)) fails e
      and e.message == message
  })
}

test "a screen that's out of date can't overwrite the key or delete the exam" {
  play(() => {
    quiz.Quiz { id, chief } = empty_quiz()
    (seen, first) =
      (chief.send(Server.exams.overview(id)), chief.send(Server.exams.setup(id)).paper)
    longer = Paper { ..first, questions: first.questions + [Question { answer: :b }] }
    _ = chief.send(Server.exams.set_paper(id, Edit.of(first, longer)))

    late = Edit.of(first, Paper { ..first, choice_count: 5 })
    expect chief.send(Server.exams.set_paper(id, late)) fails e and e.code == "changed_elsewhere"
    expect chief.send(Server.exams.delete(Seen.of(seen))) fails e and e.code == "changed_elsewhere"
    expect chief.send(Server.exams.setup(id)).paper == longer
  })
}
