// These read the preview back from the page, and compare it with figures worked out by hand.
import test_tabs { BrowserTab, css }
import server/scenarios { wait }
import ./candidates
import ./main { play }
import ./people { invited }
import ./quiz { accept_2c, drop_4, empty_quiz, released_quiz, sat_quiz }
import ./scenes { TestExam, entry_for, table_rows }

with scenarios, test_tabs

fn open_with_drafts(exam: TestExam) -> BrowserTab {
  for call in [drop_4(exam.id), accept_2c(exam.id)] { exam.chief.send(call) }
  exam.chief.open_tab("/exams/{exam.id}/regrade")
}

fn figures(tab: BrowserTab) -> Text { tab.texts(css(".stats dt, .stats dd")).join(" ") }

test "the preview follows the ticks, and only the ticked drafts are published" {
  play(() => {
    tab = open_with_drafts(released_quiz())
    expect figures(tab) == "Go up 0 Newly held 0 Mean 67.9% from 65.0%"

    tab.click("Question 2: also accept C")
    expect figures(tab) == "Go up 0 Newly held 1 Mean 60.7% from 65.0%"
    expect table_rows(tab).map(row => Text(row.cut('|').1 else ""))
      == [" 6 / 10 60.0% Pass | 3 / 7 42.9% Pass (held) | Held"]

    tab.click("Question 2: also accept C")
    tab.click("Question 4: drop")
    tab.reload()
    expect figures(tab) == "Go up 1 Newly held 0 Mean 70.0% from 65.0%"
    expect tab.texts(css(".person small")) == ["cy@example.com"]
    expect table_rows(tab)[0].ends_with("6 / 10 60.0% Pass | 7 / 10 70.0% Merit | Goes up")
    expect tab.texts(css(".pillars .before")) == ["2", "1", "1"]
    expect tab.texts(css(".pillars .after")) == ["3", "0", "1"]
    expect (tab.attribute(css(".pillars .before", text: "2"), "style") else "").contains("66%")
    expect (tab.attribute(css(".pillars .after", text: "3"), "style") else "").contains("100%")
    tab.click("Show everyone")
    expect table_rows(tab).size == 4

    tab.click("Publish release 2")
    expect tab.has_text(css("dialog"), "go to 4 candidates together")
    expect tab.texts(css("dialog .errata strong")) == ["Question 2: also accept C"]
    tab.set_network(each(:ok, :lost_reply(1)))
    tab.click("Publish")
    wait(45s)
    expect tab.is_disabled("Publish release 3")
    expect tab.texts(css(".draft label")) == ["Question 4: drop"]
  })
}

test "before the first release, the preview shows who would go down" {
  play(() => {
    tab = open_with_drafts(sat_quiz())
    tab.click("Question 2: also accept C")
    expect figures(tab) == "Go up 0 Go down 1 Mean 60.7% from 65.0%"
    expect table_rows(tab)[0].ends_with("3 / 7 42.9% Fail | Goes down")
  })
}

test "an examiner rewords and withdraws their own draft, and can't publish" {
  play(() => {
    exam = sat_quiz()
    (eve, _) = invited("eve", :examiner)
    eve.send(drop_4(exam.id))
    exam.chief.send(accept_2c(exam.id))
    tab = eve.open_tab("/exams/{exam.id}/regrade")
    expect not tab.is_visible("Publish release 1") and tab.count(css(".draft button")) == 2

    tab.click("Reword Question 4: drop")
    tab.type("Reason", "It was misprinted.")
    tab.click("Save")
    expect tab.is_visible("It was misprinted.")
    tab.click("Withdraw Question 4: drop")
    tab.click("Withdraw it")
    expect tab.texts(css(".draft label")) == ["Question 2: also accept C"]
  })
}

test "an exam with no candidates says what's missing" {
  play(() => {
    tab = open_with_drafts(empty_quiz())
    expect tab.is_visible("Enter the candidates' answers first.")
    expect tab.is_disabled("Publish release 1")
  })
}

test "the preview is in order of effect and then of name, with no numbers in its headings" {
  play(() => {
    exam = sat_quiz()
    for (name, answers) in [("Zed", "ACCDB"), ("bea", "ACCDB"), ("Al", "ABCDA")] {
      exam.chief.send(Server.candidates.add(exam.id, entry_for(name, answers)))
    }

    exam.chief.send(accept_2c(exam.id))
    tab = exam.chief.open_tab("/exams/{exam.id}/regrade")
    tab.click("Show everyone")
    expect tab.texts(css("thead th")) == ["Candidate", "Before", "After", "Grade"]
    expect tab.texts(css(".person small")).join(" ").replace("@example.com", "")
      == "bea cy zed al ann bo di"
  })
}
