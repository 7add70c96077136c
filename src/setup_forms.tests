// The keyboard and the mouse in the forms under Setup.
import test_tabs { BrowserTab, css }
import server/scenarios
import ./account { joined }
import ./biology { sat_biology, standings }
import ./exams
import ./main { play }
import ./quiz { Quiz }

with scenarios, test_tabs

// Asking about layout moves a test to Chromium. The simulated browser ignores the arrow keys.
fn open_setup(exam: Quiz) -> BrowserTab {
  tab = exam.chief.open_tab("/exams/{exam.id}/key")
  _ = tab.bounding_box("Save key")
  tab
}

fn saved_key(exam: Quiz) -> Text {
  questions = exam.chief.send(Server.exams.setup(exam.id)).paper.questions
  questions.map(it => it.answer.letter()).join("")
}

test "the arrow keys go round one question's choices" {
  play(() => {
    exam = sat_biology()
    tab = open_setup(exam)
    tab.click("2B")
    for _ in 0..2 { tab.press("arrowleft") }
    expect tab.is_checked("2D") and tab.is_checked("1A")

    for _ in 0..2 { tab.press("arrowright") }
    tab.click("Save key")
    exam.publish()
    expect saved_key(exam) == "ABCDABCDAB"
    expect standings([joined("ann"), joined("bo")]) == ["7 of 10 70.0% B", "8 of 10 80.0% A"]
  })
}

test "pressing down as if to scroll stays in the question" {
  play(() => {
    exam = sat_biology()
    tab = open_setup(exam)
    tab.click("1A")
    for _ in 0..15 { tab.press("arrowdown") }
    tab.click("Save key")
    expect saved_key(exam) == "DBCDABCDAB"
  })
}
