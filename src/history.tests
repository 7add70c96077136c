import test_tabs { css }
import server/scenarios
import ./candidates
import ./main { play }
import ./people { invited }
import ./quiz { Quiz, accept_2c, drop_4, entry_for, released_quiz, sat_quiz, table_rows }

with scenarios, test_tabs

// Cy goes up in release 2 and is held in release 3. Ed is entered after that.
fn corrected_quiz() -> Quiz {
  exam = released_quiz()
  for call in [accept_2c(exam.id), drop_4(exam.id)] {
    exam.chief.send(call)
    exam.publish()
  }

  exam.chief.send(Server.candidates.add(exam.id, entry_for("Ed", "ABCD-")))
  exam
}

test "each release is listed with its corrections and its figures" {
  play(() => {
    Quiz { id, chief } = corrected_quiz()
    tab = chief.open_tab("/exams/{id}/releases")
    expect tab.texts(css("article h2, .errata strong, .stats dd")).join(", ")
      == "Release 3, Question 4: drop, 4, 67.9%, 0, 1, "
        + "Release 2, Question 2: also accept C, 4, 70.0%, 1, 0, "
        + "Release 1, 4, 65.0%"
  })
}

test "the spreadsheet has only what's been released" {
  play(() => {
    Quiz { id, chief } = corrected_quiz()
    tab = chief.open_tab("/exams/{id}/releases")
    tab.click("Download the results")
    expect csv.rows(tab.downloads()[0].text(), ',')[1..].map(cells => cells.join(",")) == [
      "Ann,ann@example.com,7,7,100.0,Merit,no,3",
      "Bo,bo@example.com,7,7,100.0,Merit,no,3",
      "Cy,cy@example.com,4,7,57.1,Merit,yes,3",
      "Di,di@example.com,1,7,14.3,Fail,no,3",
    ]
  })
}

test "after a release, an examiner can read the key and the results but not edit them" {
  play(() => {
    id = corrected_quiz().id
    tab = invited("eve", :examiner).0.open_tab("/exams/{id}/key")
    expect tab.texts(css(".accepted")) == ["A", "B", "C", "C", "A"]
    expect tab.texts(css("tbody td:last-child")) == ["1", "1", "2", "Dropped", "3"]
    expect not tab.is_visible("Save key") and not tab.is_visible("Save boundaries")

    tab.click("Candidates")
    expect table_rows(tab)[4].contains("Not released")
    expect tab.is_visible("Edit Ed") and not tab.is_visible("Edit Cy")
    tab.click(css("a", text: "Cy"))
    expect tab.is_visible("What Cy sees") and tab.is_visible("57.1% 4 of 7 marks")
  })
}

test "the list of exams says how far each has got" {
  play(() => {
    exam = sat_quiz()
    exam.chief.send(drop_4(exam.id))
    tab = exam.chief.open_tab("/")
    expect tab.texts(css(".cards .badge")) == ["Not released", "1 draft"]
    exam.publish()
    tab.reload()
    expect tab.texts(css(".cards .badge")) == ["Release 1 is out"]
  })
}
