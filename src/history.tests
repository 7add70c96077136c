import calls { Edit }
import test_tabs { css }
import server/scenarios
import ./candidates { Entry }
import ./exams
import ./main { play }
import ./people { invited }
import ./quiz { accept_2c, drop_4, empty_quiz, released_quiz, sat_quiz, three_grades }
import ./scenes { TestExam, amending, entry_for, table_rows }

with scenarios, test_tabs

// Cy goes up in release 2 and is held in release 3. Ed is entered after that.
fn corrected_quiz() -> TestExam {
  exam = released_quiz()
  for call in [accept_2c(exam.id), drop_4(exam.id)] {
    exam.chief.send(call)
    exam.publish()
  }

  exam.chief.send(Server.candidates.add(exam.id, entry_for("Ed", "ABCD-")))
  exam
}

test "each release is listed with its corrections and its figures" {
  play(() => {
    TestExam { id, chief } = corrected_quiz()
    tab = chief.open_tab("/exams/{id}/releases")
    expect tab.texts(css("article h2, .errata strong, .stats dd")).join(", ")
      == "Release 3, Question 4 was dropped, 4, 67.9%, 0, 1, "
        + "Release 2, Question 2: C was also accepted, 4, 70.0%, 1, 0, "
        + "Release 1, 4, 65.0%"
  })
}

test "the spreadsheet has only what's been released" {
  play(() => {
    TestExam { id, chief } = corrected_quiz()
    tab = chief.open_tab("/exams/{id}/releases")
    tab.click("Download the results")
    expect csv.rows(tab.downloads()[0].text(), ',')[1..].map(cells => cells.join(",")) == [
      "Ann,ann@example.com,7,7,100.0,Merit,no,3",
      "Bo,bo@example.com,7,7,100.0,Merit,no,3",
      "Cy,cy@example.com,4,7,57.1,Merit,yes,3",
      "Di,di@example.com,1,7,14.3,Fail,no,3",
    ]
  })
}

// Release 4 is only for Ed, and release 5 only for Di. Cy's grade is held throughout.
test "a release that's for one sheet counts everyone's results, and is theirs in the spreadsheet" {
  play(() => {
    exam = corrected_quiz()
    exam.publish()
    exam.chief.send(amending(exam, "Di", 5, :a))
    exam.publish()

    tab = exam.chief.open_tab("/exams/{exam.id}/releases")
    expect tab.texts(css("article h2, .stats dd"))[..10].join(", ")
      == "Release 5, 5, 74.3%, 1, 0, Release 4, 5, 65.7%, 0, 0"
    tab.click("Download the results")
    expect csv.rows(tab.downloads()[0].text(), ',')[1..].map(cells => cells[2..].join(",")) == [
      "7,7,100.0,Merit,no,5",
      "7,7,100.0,Merit,no,5",
      "4,7,57.1,Merit,yes,5",
      "4,7,57.1,Pass,no,5",
      "4,7,57.1,Pass,no,5",
    ]
  })
}

// Excel needs a byte-order mark to read UTF-8, and a ' to leave something like a number alone.
test "the spreadsheet keeps Excel from changing a name or a grade" {
  play(() => {
    exam = empty_quiz()
    TestExam { id, chief } = exam
    (grade, written) =
      each(("2:1", "'2:1"), ("5-4", "'5-4"), ("02", "'02"), ("9", "9"), ("A-", "A-"))
    var scale = copy three_grades
    scale[0].name = grade
    _ = chief.send(Server.exams.set_scale(id, Edit.of(three_grades, scale)))
    chief.send(Server.candidates.add(id, Entry { ..entry_for("Zoe", "ABCDA"), name: "Zoë" }))
    chief.send(Server.candidates.add(id, entry_for("0071", "ABCDA")))
    exam.publish()

    tab = chief.open_tab("/exams/{id}/releases")
    tab.click("Download the results")
    text = tab.downloads()[0].text()
    expect text.starts_with("\u{feff}")
    expect csv.rows(text, ',')[1..].map(cells => "{cells[0]} {cells[4]} {cells[5]}")
      == ["Zoë 100.0 {written}", "'0071 100.0 {written}"]
  })
}

test "after a release, an examiner can read the key and the results but not edit them" {
  play(() => {
    id = corrected_quiz().id
    tab = invited("eve", :examiner).0.open_tab("/exams/{id}/key")
    expect tab.texts(css(".accepted")) == ["A", "B", "C", "C", "A"]
    expect tab.texts(css("tbody td:last-child")) == ["1", "1", "2", "Dropped", "3"]
    expect not tab.is_visible("Save key") and not tab.is_visible("Save boundaries")

    tab.click("Candidates")
    expect table_rows(tab)[4].contains("Not released")
    expect tab.is_visible("Edit Ed") and not tab.is_visible("Edit Cy")
    tab.click(css("a", text: "Cy"))
    expect tab.is_visible("What Cy sees") and tab.is_visible("57.1% 4 of 7 marks")
  })
}

test "the list of exams says how far each has got" {
  play(() => {
    exam = sat_quiz()
    exam.chief.send(drop_4(exam.id))
    tab = exam.chief.open_tab("/")
    expect tab.texts(css(".cards .badge")) == ["Not released", "1 draft"]
    exam.publish()
    tab.reload()
    expect tab.texts(css(".cards .badge")) == ["Release 1 is out"]
  })
}
