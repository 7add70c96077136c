// The keyboard and the mouse in the forms under Setup.
import test_tabs { BrowserTab, css, wait }
import server/scenarios
import ./account { joined, signed_in }
import ./biology { sat_biology }
import ./exams
import ./main { play }
import ./quiz { quiz_details }
import ./scenes { TestExam, standings }

with scenarios, test_tabs

// Asking about layout moves a test to Chromium. The simulated browser ignores the arrow keys.
fn open_setup(exam: TestExam) -> BrowserTab {
  tab = exam.chief.open_tab("/exams/{exam.id}/key")
  _ = tab.bounding_box("Save key")
  tab
}

fn saved_key(exam: TestExam) -> Text {
  questions = exam.chief.send(Server.exams.setup(exam.id)).paper.questions
  questions.map(it => it.answer.letter()).join("")
}

test "the arrow keys go round one question's choices" {
  play(() => {
    exam = sat_biology()
    tab = open_setup(exam)
    tab.click("2B")
    for _ in 0..2 { tab.press("arrowleft") }
    expect tab.is_checked("2D") and tab.is_checked("1A")

    for _ in 0..2 { tab.press("arrowright") }
    tab.click("Save key")
    exam.publish()
    expect saved_key(exam) == "ABCDABCDAB"
    expect standings([joined("ann"), joined("bo")]) == ["7 of 10 70.0% B", "8 of 10 80.0% A"]
  })
}

test "pressing down as if to scroll stays in the question" {
  play(() => {
    exam = sat_biology()
    tab = open_setup(exam)
    tab.click("1A")
    for _ in 0..15 { tab.press("arrowdown") }
    tab.click("Save key")
    expect saved_key(exam) == "DBCDABCDAB"
  })
}

// Each question as the form shows it, with its answer, its topic and its marks.
fn shown_questions(tab: BrowserTab) -> List<Text> {
  answers = tab.texts(css(".bubble:has(:checked)"))
  List.filled_by(answers.size, i => {
    "{answers[i]} {tab.value("Topic of question {i + 1}")} {tab.value("Marks for question {i + 1}")}"
  })
}

test "no key that's pressed in one question changes another" {
  set_time_limit(5m)
  play(() => {
    tab = open_setup(sat_biology())
    tab.click("Add a question")
    number = each(1, 6, 11)
    controls: List<Text> = [
      "{number}B",
      "Topic of question {number}",
      "Marks for question {number}",
    ]
    keys: List<Text> = [
      "arrowleft", "arrowright", "arrowup", "arrowdown", "home", "end", "space", "1",
    ]
    var others = shown_questions(tab)
    _ = others.remove(number - 1)
    for control in controls {
      for key in keys {
        tab.click(control)
        for _ in 0..5 { tab.press(key) }
        var shown = shown_questions(tab)
        _ = shown.remove(number - 1)
        expect (control, key, shown) == (control, key, others)
      }
    }
  })
}

// At the foot of a long page, the button stays under the pointer as the page shortens.
test "a double click removes one question, and so does each press of Enter" {
  play(() => {
    chief = signed_in("admin")
    id = chief.send(Server.exams.add(quiz_details(), 4, "A".repeat(30)))
    tab = open_setup(TestExam { id, chief })
    tab.scroll_by("Save key", 0.0, 9000.0)
    wait(1s)
    tab.double_click("Remove the last")
    expect tab.count(css(".question-fields")) == 29
    for _ in 0..2 { tab.press("enter") }
    expect tab.count(css(".question-fields")) == 27
  })
}

// ## Grades

fn saved_grades(exam: TestExam) -> List<Text> {
  exam.chief.send(Server.exams.setup(exam.id)).scale.map(it => "{it.name} {it.from}")
}

test "a double click on a grade's cross removes only that grade" {
  play(() => {
    exam = sat_biology()
    tab = open_setup(exam)
    tab.double_click("Remove grade 2")
    tab.click("Save boundaries")
    expect saved_grades(exam) == ["A 80.0", "C 60.0", "D 50.0", "F 0.0"]
    exam.publish()
    expect standings([joined("ann")]) == ["7 of 10 70.0% C"]
  })
}

test "two clicks in the same place, two seconds apart, remove two grades" {
  play(() => {
    exam = sat_biology()
    tab = open_setup(exam)
    tab.click("Remove grade 2")
    wait(2s)
    tab.click("Remove grade 2")
    tab.click("Save boundaries")
    expect saved_grades(exam) == ["A 80.0", "D 50.0", "F 0.0"]
  })
}

fn shown_grades(tab: BrowserTab) -> List<Text> {
  List.filled_by(tab.count(css(".grade-fields")), i => {
    "{tab.value("Name of grade {i + 1}")} {tab.value("Boundary of grade {i + 1}")}"
  })
}

type Press = click | double_click | double_tap

// The two blank rows can't be told apart by what's in them.
test "removing any grade, by any kind of press, leaves the others as they were" {
  set_time_limit(5m)
  play(() => {
    tab = open_setup(sat_biology())
    for _ in 0..2 {
      tab.click("Add a grade")
      wait(1s)
    }

    tab.type("Boundary of grade 3", "65")
    var expected = shown_grades(tab)
    press = each(Press.click, Press.double_click, Press.double_tap)
    for place in [5, 1, 0, 3, 0, 0, 0] {
      cross = "Remove grade {place + 1}"
      match press {
        :click => tab.click(cross)
        :double_click => tab.double_click(cross)
        :double_tap => {
          tab.tap(cross)
          if tab.is_visible(cross) { tab.tap(cross) }
        }
      }

      wait(1s)
      _ = expected.remove(place)
      expect shown_grades(tab) == expected
    }
  })
}
