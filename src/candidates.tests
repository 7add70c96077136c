import test_tabs
import server/scenarios
import ../share/paper { Paper }
import ./exams
import ./main { play }
import ./people { invited }
import ./quiz { Quiz, entry_for, sat_quiz, table_rows }

with scenarios

test "a sheet that doesn't fit is refused with the reason" {
  play(() => {
    Quiz { id, chief } = sat_quiz()
    for (entry, reason) in [
      (entry_for("Ed", "ABCD"), "needs 5 answers, and this has 4"),
      (entry_for("Ed", "ABCDE"), "Question 5 has “E”"),
      (entry_for("ANN", "ABCDA"), "ann@example.com has already been entered"),
      (entry_for("Admin", "ABCDA"), "is an examiner"),
      (entry_for("E d", "ABCDA"), "Enter an email address"),
    ] {
      expect chief.send(Server.candidates.add(id, entry)) fails e and e.message.contains(reason)
    }

    expect chief.send(Server.candidates.list(id)).size == 4
  })
}

test "a paper can't change so that the sheets no longer fit it" {
  play(() => {
    Quiz { id, chief } = sat_quiz()
    saved = chief.send(Server.exams.setup(id)).paper
    var without_d = copy saved.questions
    without_d[3].answer = :a
    changed = each(
      Paper { ..saved, questions: saved.questions[..4] },
      Paper { choice_count: 3, questions: without_d },
    )
    expect chief.send(Server.exams.set_paper(id, Edit.of(saved, changed))) fails e
      and e.message.starts_with("Ann's answers wouldn't fit")
  })
}

test "a screen that's out of date can't overwrite or remove a sheet" {
  play(() => {
    Quiz { id, chief } = sat_quiz()
    ann = chief.send(Server.candidates.list(id))[0]
    _ = chief.send(
      Server.candidates.update(id, ann.id, Edit.of(ann.entry, entry_for("Ann", "AAAAA")))
    )
    late = Server.candidates.update(id, ann.id, Edit.of(ann.entry, entry_for("Ann", "BBBBB")))
    expect chief.send(late) fails e and e.code == "changed_elsewhere"
    expect chief.send(Server.candidates.remove(id, Seen.of([(ann.id, ann.entry)]))) fails e
      and e.code == "changed_elsewhere"
  })
}

test "a candidate who becomes an examiner can't work on the exam that they sat" {
  play(() => {
    Quiz { id, .. } = sat_quiz()
    (ann, _) = invited("ann", each(:examiner, :chief))
    expect ann.send(Server.exams.list()).is_empty()
    expect ann.send(Server.candidates.list(id)) fails e
      and e.message == "You sat this exam, so you can't examine it."
  })
}

// ## Through the page

test "an examiner adds, edits and removes candidates, and sees their grades" with test_tabs {
  play(() => {
    Quiz { id, chief } = sat_quiz()
    tab = chief.open_tab("/exams/{id}/key")
    tab.click("Candidates")
    tab.click("Add a candidate")
    tab.type("Name", "Ed")
    tab.type("Email", "Ed@Example.com")
    tab.type("Answers", "ab-d-")
    tab.click("Add")
    tab.click("Done")

    tab.click("Edit Di")
    tab.type("Answers", "ACADB")
    tab.click("Save")

    tab.click("Select Cy")
    tab.click("Remove selected")
    tab.click("Remove")
    expect table_rows(tab) == [
      "Ann | ann@example.com | ABCDA | 10 / 10 | 100.0% | Merit",
      "Bo | bo@example.com | ABCCA | 7 / 10 | 70.0% | Merit",
      "Di | di@example.com | ACADB | 4 / 10 | 40.0% | Fail",
      "Ed | ed@example.com | AB-D- | 5 / 10 | 50.0% | Pass",
    ]
    expect tab.screen().contains("5 questions · 4 candidates")
  })
}
