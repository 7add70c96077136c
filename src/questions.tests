import test_tabs { css }
import server/scenarios
import ../share/letters { read_answers }
import ./main { play }
import ./quiz { empty_quiz, released_quiz }
import ./scenes { TestExam, table_rows }
import ./spreadsheets

fn doubt(given: Str, by_stronger: Str) -> Text? {
  line = KeyLine { accepted: [:a], marks: 1 }
  doubt_about(line, first_choices(4), read_answers(given, 4), read_answers(by_stronger, 4))
}

test "a question is in doubt if fewer are right than by guessing, given enough candidates" {
  expect doubt("AABBB CCCDD", "AA---") == "Fewer were right than would be by guessing."
  expect doubt("AAABB CCCDD", "AAABC") is none
  expect doubt("BBBB", "BB") is none
}

test "a question is in doubt if another choice draws half as many strong candidates as the key" {
  expect doubt("AAAAA ACCBD", "AAAACC") == "Many of the stronger candidates chose C."
  expect doubt("AAAAA ACCBD", "AAAAACC") is none
}

test "a question is flagged if the stronger half prefers another choice" with scenarios, test_tabs {
  play(() => {
    TestExam { id, chief } = empty_quiz()
    rows = List.filled_by(10, i => "P{i},p{i}@example.com,{if i < 5 { "ACCDA" } else { "ABCAB" }}")
    _ = chief.send(Server.spreadsheets.enter(id, rows.join("\n")))
    tab = chief.open_tab("/exams/{id}/questions")
    tab.click("Only flagged questions (1)")
    expect tab.texts(css(".subject")) == ["Question 2"]
    expect (tab.attribute(css(".share:nth-child(3) .bar > span"), "style") else "").contains("50")
    expect tab.texts(css(".doubt")) == ["Many of the stronger candidates chose C."]
  })
}

test "an examiner sees what was chosen, tries corrections and drafts one"
    with scenarios, test_tabs {
  play(() => {
    TestExam { id, chief } = released_quiz()
    tab = chief.open_tab("/exams/{id}/questions")
    expect tab.texts(css(".share .number"))[..8]
      == ["75.0%", "0.0%", "0.0%", "0.0%", "0.0%", "50.0%", "50.0%", "0.0%"]
    expect tab.texts(css(".share .accepted")) == ["A", "B", "C", "D", "A"]
    expect table_rows(tab)[0].ends_with("25.0% | 75.0% | Correct")

    tab.click("Correct question 4")
    expect tab.texts(css("dialog h2")) == ["Correcting question 4"]
    tab.click("Also accept A")
    expect tab.is_visible("Nobody would cross a boundary.")
    tab.click("Drop the question")
    expect tab.texts(css(".trial li")) == ["1 would be held at their released grade: Cy"]
    tab.click("Cancel")

    tab.click("Correct question 2")
    tab.click("Also accept C")
    expect tab.texts(css(".trial li")) == ["1 would go up: Cy"]
    tab.type("Reason", "Both are right.")
    tab.click("Save draft")
    expect tab.texts(css("td .badge")) == ["Draft: also accept C"]
  })
}
