// What an examiner has entered in a form, and not yet saved.
import test_tabs
import server/scenarios
import ./exams
import ./main { play }
import ./quiz { Quiz, sat_quiz }

with scenarios, test_tabs

test "an edit to the key is still there after a look at the candidates" {
  play(() => {
    Quiz { id, chief } = sat_quiz()
    tab = chief.open_tab("/exams/{id}/key")
    tab.click("2C")
    tab.click("Candidates")
    tab.click("Setup")
    tab.click("Save key")
    expect chief.send(Server.exams.setup(id)).paper.questions[1].answer == :c
  })
}
