import test_tabs { css }
import server/scenarios { anonymous }
import ./account { joined, signed_in }
import ./drafts
import ./main { play }
import ./people { invited }
import ./quiz { accept_2c, empty_quiz, quiz_details, released_quiz, sat_quiz, three_grades }
import ./results
import ./scenes { TestExam }

with scenarios

test "only examiners see the list of exams" with test_tabs {
  play(() => {
    expect signed_in("admin").open_tab("/").is_visible("No exams yet")
    expect joined("ann").send(Server.exams.list()) fails e and e.kind is :forbidden
    expect anonymous().send(Server.exams.list()) fails e and e.kind is :signed_out
  })
}

test "a key that can't be read is refused with the reason" {
  play(() => {
    (key, message) = each(
      ("ABE", "Question 3 has “E”, which isn't one of the choices."),
      ("A-C", "Question 2 needs an answer."),
      (" ", "Enter a letter for each of 1 to 500 questions."),
    )
    expect signed_in("admin").send(Server.exams.add(quiz_details(), 4, key)) fails e
      and e.message == message
  })
}

test "a screen that's out of date can't overwrite the key or delete the exam" {
  play(() => {
    TestExam { id, chief } = empty_quiz()
    (seen, first) =
      (chief.send(Server.exams.overview(id)), chief.send(Server.exams.setup(id)).paper)
    longer = Paper { ..first, questions: first.questions + [Question { answer: :b }] }
    _ = chief.send(Server.exams.set_paper(id, Edit.of(first, longer)))

    late = Edit.of(first, Paper { ..first, choice_count: 5 })
    expect chief.send(Server.exams.set_paper(id, late)) fails e and e.code == "changed_elsewhere"
    expect chief.send(Server.exams.delete(Seen.of(seen))) fails e and e.code == "changed_elsewhere"
    expect chief.send(Server.exams.setup(id)).paper == longer
  })
}

test "only a chief can delete an exam, and its sheets and drafts go with it" with test_tabs {
  play(() => {
    TestExam { id, chief } = sat_quiz()
    (eve, _) = invited("eve", :examiner)
    eve.send(accept_2c(id))
    deleting = Server.exams.delete(Seen.of(eve.send(Server.exams.overview(id))))
    expect not eve.open_tab("/exams/{id}/key").is_visible("Delete this exam")
    expect eve.send(deleting) fails e and e.message == "Only a chief examiner can delete an exam."
    chief.send(deleting)
    expect eve.send(Server.drafts.list(id)) fails e and e.kind is :not_found
  })
}

test "from its first release, only a chief changes an exam's title or date" {
  play(() => {
    (exam, ann, (eve, _)) = (released_quiz(), joined("ann"), invited("eve", :examiner))
    saved = quiz_details()
    changed = each(
      Details { ..saved, title: "Quiz (Q3 to be dropped)" },
      Details { ..saved, sat_on: saved.sat_on.plus_days(1) else panic("that's a date") },
    )
    changing = Server.exams.set_details(exam.id, Edit.of(saved, changed))
    expect eve.send(changing) fails e
      and e.message
        == "Only a chief examiner can change the title or date once results have been released."
    expect ann.send(Server.results.mine())[0].details == saved

    expect eve.send(Server.exams.set_details(sat_quiz().id, Edit.of(saved, changed))) == changed
    _ = exam.chief.send(changing)
    expect ann.send(Server.results.mine())[0].details == changed
  })
}

// ## Through the page

test "an examiner adds an exam, edits its key and boundaries, and deletes it" with test_tabs {
  play(() => {
    chief = signed_in("admin")
    tab = chief.open_tab("/")
    tab.click("Add an exam")
    tab.type("Title", "Anatomy")
    tab.type("Sat on", "2027-02-10")
    tab.type("Answer key", "bd a")
    tab.click("Add exam")

    tab.click("2C")
    tab.type("Marks for question 2", "5")
    tab.type("Topic of question 2", "Bones")
    tab.click("Remove the last")
    tab.click("Save key")
    tab.click("Remove grade 2")
    tab.type("Boundary of grade 1", "72.5")
    tab.click("Save boundaries")

    saved = chief.send(Server.exams.setup(chief.send(Server.exams.list())[0].id))
    expect saved.paper.questions
      == [Question { answer: :b }, Question { answer: :c, marks: 5, topic: "Bones" }]
    expect saved.scale.map(it => "{it.name} {it.from}") == ["A 72.5", "C 60.0", "D 50.0", "F 0.0"]

    tab.click("Delete this exam")
    tab.click("Delete")
    expect tab.is_visible("No exams yet")
  })
}

test "boundaries that are out of order, tied, repeated or leave a gap are refused" with test_tabs {
  play(() => {
    TestExam { id, chief } = empty_quiz()
    tab = chief.open_tab("/exams/{id}/key")
    (field, typed) = each(
      ("Boundary of grade 2", "75"),
      ("Boundary of grade 2", "70"),
      ("Boundary of grade 3", "10"),
      ("Name of grade 2", "merit"),
    )
    tab.type(field, typed)
    tab.click("Save boundaries")
    expect tab.screen().contains("from the highest boundary down to one of 0%")
    expect chief.send(Server.exams.setup(id)).scale == three_grades
  })
}

test "after a release, an examiner is told why only a chief has the form for the details"
    with test_tabs {
  play(() => {
    (exam, (eve, _)) = (sat_quiz(), invited("eve", :examiner))
    eves_tab = eve.open_tab("/exams/{exam.id}/key")
    expect eves_tab.is_visible("Save details")
    exam.publish()
    eves_tab.reload()
    expect not eves_tab.is_visible("Save details")
    expect eves_tab.screen()
      .contains("released, so only a chief examiner can change the title or date")

    tab = exam.chief.open_tab("/exams/{exam.id}/key")
    tab.type("Title", "Anatomy")
    tab.click("Save details")
    expect joined("ann").open_tab("/").is_visible("Anatomy")
  })
}

test "all six tabs show whole, on a phone and on wider screens" with test_tabs {
  play(() => {
    exam = released_quiz()
    tab = exam.chief.open_tab("/exams/{exam.id}/key")
    for width in [320, 390, 576, 768] {
      tab.resize(width, 800)
      boxes = tab.bounding_boxes(css("[role=tab]"))
      expect boxes.size == 6 and boxes.all(it => it.x >= 0.0 and it.x + it.width <= F64(width))
      expect not tab.overflows_horizontally(css("[role=tablist], [role=tab]"))
    }
  })
}
