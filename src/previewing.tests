// What puts a chief's preview out of date, and what doesn't.
import calls { Edit }
import test_tabs
import time
import server/scenarios { TestClient, checkpoint }
import ../share/letters
import ./account { joined }
import ./biology { Biology, cancelling, mail_counts, released_biology, sat_biology, standings }
import ./candidates { Entry }
import ./exams { Setup }
import ./main { play }
import ./people { invited }
import ./quiz { Quiz, entry_for }
import ./records { Details }
import ./requests
import ./results
import ../share/paper

with scenarios

const out_of_date =
  "The exam has changed since you previewed it, so nothing was published. Check the preview again."

fn edit_details(exam: Quiz, examiner: TestClient, make_edit: fn(edit Details)) {
  saved = examiner.send(Server.exams.overview(exam.id)).details
  var edited = copy saved
  make_edit(edit edited)
  _ = examiner.send(Server.exams.set_details(exam.id, Edit.of(saved, edited)))
}

fn edit_paper(exam: Quiz, examiner: TestClient, make_edit: fn(edit paper.Paper)) {
  saved = examiner.send(Server.exams.setup(exam.id)).paper
  var edited = copy saved
  make_edit(edit edited)
  _ = examiner.send(Server.exams.set_paper(exam.id, Edit.of(saved, edited)))
}

// `place` is the sheet's in the list of candidates.
fn edit_sheet(exam: Quiz, examiner: TestClient, place: Int, make_edit: fn(edit Entry)) {
  saved = examiner.send(Server.candidates.list(exam.id))[place]
  var edited = copy saved.entry
  make_edit(edit edited)
  _ = examiner.send(Server.candidates.update(exam.id, saved.id, Edit.of(saved.entry, edited)))
}

fn next_day(day: time.Date) -> time.Date { day.plus_days(1) else panic("that's a date") }

test "the first release is refused after an edit that changes no total" with test_tabs {
  play(() => {
    (exam, ann, bo, (eve, _)) =
      (sat_biology(), joined("ann"), joined("bo"), invited("eve", :examiner))
    tab = exam.chief.open_tab("/exams/{exam.id}/regrade")
    tab.click("Publish release 1")
    (mark, change) = (checkpoint(), each(0..5))
    match change {
      0 => edit_details(exam, eve, it => { it.title = "Biology (Q3 to be dropped)" })
      1 => edit_details(exam, eve, it => { it.sat_on = next_day(it.sat_on) })
      2 => edit_paper(exam, eve, it => { it.questions[0].topic = "CHECK: key wrong?" })
      3 => edit_paper(exam, eve, it => { it.choice_count = 5 })
      else => edit_sheet(exam, eve, 0, it => { it.answers = "CCDDABCDAB" })
    }

    tab.click("Publish")
    expect tab.screen().contains(out_of_date)
    expect standings([ann, bo]).is_empty() and mail_counts(mark) == [0, 0]

    tab.click("Cancel")
    tab.click("Publish release 1")
    tab.click("Publish")
    expect standings([ann, bo]) == ["7 of 10 70.0% B", "8 of 10 80.0% A"]
    shown = ann.send(Server.results.one(exam.id))
    lines = shown.breakdowns[0].lines
    expect match change {
      0 => shown.details.title == "Biology (Q3 to be dropped)"
      1 => "{shown.details.sat_on}" == "2027-02-11"
      2 => lines[0].topic == "CHECK: key wrong?"
      3 => shown.choice_count == 5
      else => letters.write_answers(lines.map(it => it.answer)) == "CCDDA BCDAB"
    }
  })
}

test "a late sheet's answers put a preview out of date, but a request or a new title doesn't" {
  play(() => {
    Biology { exam, ann, eve, .. } = released_biology()
    eve.send(Server.candidates.add(exam.id, entry_for("Cy", "ABCDABC-CC")))
    first = exam.publishing()
    edit_sheet(exam, eve, 2, it => { it.answers = "CCDDABCDAB" })
    expect exam.chief.send(first) fails e and e.message == out_of_date

    second = exam.publishing()
    ann.send(Server.requests.add(exam.id, 8, :d))
    ann.send(cancelling(exam, ann, 0))
    edit_details(exam, invited("di", :chief).0, it => {
      it.title = "Human biology"
      it.sat_on = next_day(it.sat_on)
    })

    exam.chief.send(second)
    expect standings([joined("cy")]) == ["7 of 10 70.0% B"]
  })
}
