import test_tabs
import server/scenarios
import ../share/paper { Paper }
import ./drafts
import ./exams
import ./history
import ./main { play }
import ./people { invited }
import ./publishing
import ./questions
import ./quiz { accept_2c, drop_4, empty_quiz, sat_quiz }
import ./results
import ./scenes { TestExam, entry_for, table_rows }

with scenarios

test "a sheet that doesn't fit is refused with the reason" {
  play(() => {
    TestExam { id, chief } = sat_quiz()
    for (entry, reason) in [
      (entry_for("Ed", "ABCD"), "needs 5 answers, and this has 4"),
      (entry_for("Ed", "ABCDE"), "Question 5 has “E”"),
      (entry_for("ANN", "ABCDA"), "ann@example.com has already been entered"),
      (entry_for("Admin", "ABCDA"), "is an examiner"),
      (entry_for("E d", "ABCDA"), "Enter an email address"),
    ] {
      expect chief.send(Server.candidates.add(id, entry)) fails e and e.message.contains(reason)
    }

    expect chief.send(Server.candidates.list(id)).size == 4
  })
}

test "a paper can't change so that the sheets no longer fit it" {
  play(() => {
    TestExam { id, chief } = sat_quiz()
    saved = chief.send(Server.exams.setup(id)).paper
    var without_d = copy saved.questions
    without_d[3].answer = :a
    changed = each(
      Paper { ..saved, questions: saved.questions[..4] },
      Paper { choice_count: 3, questions: without_d },
    )
    expect chief.send(Server.exams.set_paper(id, Edit.of(saved, changed))) fails e
      and e.message.starts_with("Ann's answers wouldn't fit")
  })
}

test "a screen that's out of date can't overwrite or remove a sheet" {
  play(() => {
    TestExam { id, chief } = sat_quiz()
    ann = chief.send(Server.candidates.list(id))[0]
    _ = chief.send(
      Server.candidates.update(id, ann.id, Edit.of(ann.entry, entry_for("Ann", "AAAAA")))
    )
    late = Server.candidates.update(id, ann.id, Edit.of(ann.entry, entry_for("Ann", "BBBBB")))
    expect chief.send(late) fails e and e.code == "changed_elsewhere"
    expect chief.send(Server.candidates.remove(id, Seen.of([(ann.id, ann.entry)]))) fails e
      and e.code == "changed_elsewhere"
  })
}

test "a candidate who becomes an examiner can't work on the exam that they sat" {
  play(() => {
    exam = sat_quiz()
    TestExam { id, chief } = exam
    (ann, _) = invited("ann", each(:examiner, :chief))
    expect ann.send(Server.exams.list()).is_empty()
    expect ann.send(Server.candidates.list(id)) fails e
      and e.message == "You sat this exam, so you can't examine it."

    chief.send(drop_4(id))
    (bo, setup) = (chief.send(Server.candidates.list(id))[1], chief.send(Server.exams.setup(id)))
    for reply in [
      ann.post_call(Server.exams.overview(id)),
      ann.post_call(Server.exams.setup(id)),
      ann.post_call(Server.drafts.list(id)),
      ann.post_call(Server.questions.list(id)),
      ann.post_call(Server.questions.try_change(id, 1, :drop)),
      ann.post_call(Server.publishing.preview(id, [])),
      ann.post_call(Server.history.releases(id)),
      ann.post_call(Server.history.moves(id)),
      ann.post_call(Server.history.statement_of(id, bo.id)),
      ann.post_call(Server.history.spreadsheet(id)),
      ann.post_call(Server.exams.set_scale(id, Edit.of(setup.scale, setup.scale[1..]))),
      ann.post_call(Server.candidates.remove(id, Seen.of([(bo.id, bo.entry)]))),
      ann.post_call(accept_2c(id)),
    ] {
      expect reply.status() == 403 and reply.contains("You sat this exam")
    }

    expect ann.send(exam.publishing()) fails refusal and refusal.kind is :forbidden

    // She still gets her own result, and can work on any other exam.
    exam.publish()
    expect ann.send(Server.results.one(id)).name == "Ann"
    expect ann.send(drop_4(empty_quiz().id)) succeeds
  })
}

// ## Through the page

test "an examiner adds, edits and removes candidates, and sees their grades" with test_tabs {
  play(() => {
    TestExam { id, chief } = sat_quiz()
    tab = chief.open_tab("/exams/{id}/key")
    tab.click("Candidates")
    tab.click("Add a candidate")
    tab.type("Name", "Ed")
    tab.type("Email", "Ed@Example.com")
    tab.type("Answers", "ab-d-")
    tab.click("Add")
    tab.click("Done")

    tab.click("Edit Di")
    tab.type("Answers", "ACADB")
    tab.click("Save")

    tab.click("Select Cy")
    tab.click("Remove selected")
    tab.click("Remove")
    expect table_rows(tab) == [
      "Ann | ann@example.com | ABCDA | 10 / 10 | 100.0% | Merit",
      "Bo | bo@example.com | ABCCA | 7 / 10 | 70.0% | Merit",
      "Di | di@example.com | ACADB | 4 / 10 | 40.0% | Fail",
      "Ed | ed@example.com | AB-D- | 5 / 10 | 50.0% | Pass",
    ]
    expect tab.screen().contains("5 questions · 4 candidates")
  })
}
