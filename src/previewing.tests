// What puts a chief's preview out of date, and what doesn't.
import calls { Edit, Seen }
import test_tabs
import time
import server/scenarios { TestClient, checkpoint, wait }
import ../share/answer_key { Reason }
import ../share/letters
import ../share/paper
import ./account { joined }
import ./amendments
import ./biology { Biology, mail_counts, released_biology, sat_biology }
import ./candidates { Entry }
import ./drafts
import ./exams { Setup }
import ./main { play }
import ./people { id_of, invited }
import ./publishing
import ./quiz { accept_2c, drop_4, sat_quiz }
import ./records { Details }
import ./requests
import ./results
import ./scenes {
  TestExam, accounts, amending, cancelling, drafted, entry_for, standing, standings, states,
}

with scenarios

const out_of_date =
  "The exam has changed since you previewed it, so nothing was published. Check the preview again."

fn edit_details(exam: TestExam, examiner: TestClient, make_edit: fn(edit Details)) {
  saved = examiner.send(Server.exams.overview(exam.id)).details
  var edited = copy saved
  make_edit(edit edited)
  _ = examiner.send(Server.exams.set_details(exam.id, Edit.of(saved, edited)))
}

fn edit_paper(exam: TestExam, examiner: TestClient, make_edit: fn(edit paper.Paper)) {
  saved = examiner.send(Server.exams.setup(exam.id)).paper
  var edited = copy saved
  make_edit(edit edited)
  _ = examiner.send(Server.exams.set_paper(exam.id, Edit.of(saved, edited)))
}

// `place` is the sheet's in the list of candidates.
fn edit_sheet(exam: TestExam, examiner: TestClient, place: Int, make_edit: fn(edit Entry)) {
  saved = examiner.send(Server.candidates.list(exam.id))[place]
  var edited = copy saved.entry
  make_edit(edit edited)
  _ = examiner.send(Server.candidates.update(exam.id, saved.id, Edit.of(saved.entry, edited)))
}

fn next_day(day: time.Date) -> time.Date { day.plus_days(1) else panic("that's a date") }

test "the chief is stopped if the exam changes during their last look" with test_tabs {
  play(() => {
    exam = sat_quiz()
    for call in [drop_4(exam.id), accept_2c(exam.id)] { exam.chief.send(call) }
    tab = exam.chief.open_tab("/exams/{exam.id}/regrade")
    tab.click("Publish release 1")
    invited("eve", :examiner).0.send(Server.candidates.add(exam.id, entry_for("Ed", "AAAAA")))
    wait(20s)
    tab.click("Publish")
    expect tab.screen().contains(out_of_date)

    tab.click("Cancel")
    tab.click("Publish release 1")
    tab.click("Publish")
    expect tab.is_visible("No drafts")
  })
}

test "the first release is refused after an edit that changes no total" with test_tabs {
  play(() => {
    (exam, ann, bo, (eve, _)) =
      (sat_biology(), joined("ann"), joined("bo"), invited("eve", :examiner))
    tab = exam.chief.open_tab("/exams/{exam.id}/regrade")
    tab.click("Publish release 1")
    (mark, change) = (checkpoint(), each(0..5))
    match change {
      0 => edit_details(exam, eve, it => { it.title = "Biology (Q3 to be dropped)" })
      1 => edit_details(exam, eve, it => { it.sat_on = next_day(it.sat_on) })
      2 => edit_paper(exam, eve, it => { it.questions[0].topic = "CHECK: key wrong?" })
      3 => edit_paper(exam, eve, it => { it.choice_count = 5 })
      else => edit_sheet(exam, eve, 0, it => { it.answers = "CCDDABCDAB" })
    }

    tab.click("Publish")
    expect tab.screen().contains(out_of_date)
    expect standings([ann, bo]).is_empty() and mail_counts(mark) == [0, 0]

    tab.click("Cancel")
    tab.click("Publish release 1")
    tab.click("Publish")
    expect standings([ann, bo]) == ["7 of 10 70.0% B", "8 of 10 80.0% A"]
    shown = ann.send(Server.results.one(exam.id))
    lines = shown.breakdowns[0].lines
    expect match change {
      0 => shown.details.title == "Biology (Q3 to be dropped)"
      1 => "{shown.details.sat_on}" == "2027-02-11"
      2 => lines[0].topic == "CHECK: key wrong?"
      3 => shown.choice_count == 5
      else => letters.write_answers(lines.map(it => it.answer)) == "CCDDA BCDAB"
    }
  })
}

test "a late sheet's answers put a preview out of date, but a request or a new title doesn't" {
  play(() => {
    Biology { exam, ann, eve, .. } = released_biology()
    eve.send(Server.candidates.add(exam.id, entry_for("Cy", "ABCDABC-CC")))
    first = exam.publishing()
    edit_sheet(exam, eve, 2, it => { it.answers = "CCDDABCDAB" })
    expect exam.chief.send(first) fails e and e.message == out_of_date

    second = exam.publishing()
    ann.send(Server.requests.add(exam.id, 8, :d))
    ann.send(cancelling(exam, ann, 0))
    edit_details(exam, invited("di", :chief).0, it => {
      it.title = "Human biology"
      it.sat_on = next_day(it.sat_on)
    })

    exam.chief.send(second)
    expect standings([joined("cy")]) == ["7 of 10 70.0% B"]
  })
}

// The mean and the count of each grade stay as they were.
test "nothing is published if two candidates have swapped answers since the preview" {
  play(() => {
    exam = sat_quiz()
    as_previewed = exam.publishing()
    listed = exam.chief.send(Server.candidates.list(exam.id))
    for (one, other) in [(listed[0], listed[3]), (listed[3], listed[0])] {
      swapped = Edit.of(one.entry, entry_for(one.entry.name, other.entry.answers))
      _ = exam.chief.send(Server.candidates.update(exam.id, one.id, swapped))
    }

    expect exam.chief.send(as_previewed) fails e and e.message == out_of_date
  })
}

test "nothing is published if an answer, a boundary or a draft has changed since the preview" {
  play(() => {
    exam = sat_quiz()
    TestExam { id, chief } = exam
    chief.send(accept_2c(id))
    as_previewed = exam.publishing()
    (scale, draft) =
      (chief.send(Server.exams.setup(id)).scale, chief.send(Server.drafts.list(id))[0].draft)
    di = chief.send(Server.candidates.list(id))[3]
    match each(0..6) {
      0 => chief.send(Server.candidates.add(id, entry_for("Ed", "AAAAA")))
      1 => _ = chief.send(Server.exams.set_scale(id, Edit.of(scale, scale[1..])))
      2 => _ = chief.send(Server.drafts.reword(id, "2c", Edit.of(draft.correction.reason, "Oops.")))
      3 => _ =
        chief.send(Server.candidates.update(id, di.id, Edit.of(di.entry, entry_for("Di", "ACADB"))))
      4 => chief.send(Server.candidates.remove(id, Seen.of([(di.id, di.entry)])))
      else => chief.send(Server.drafts.withdraw(id, Seen.of(draft)))
    }

    expect chief.send(as_previewed) fails e and e.message == out_of_date
    expect chief.send(Server.publishing.preview(id, [])).regrade.release == 1
  })
}

test "nothing is published if a ticked amendment has been reworded, withdrawn or replaced" {
  play(() => {
    Biology { exam, ann, eve, .. } = released_biology()
    eve.send(amending(exam, "Ann", 10, :a))
    (as_previewed, draft) = (exam.publishing(), eve.send(Server.amendments.list(exam.id))[0].draft)
    if each(true, false) {
      change = Edit<Reason>.of("A faint mark.", "A smudge.")
      _ = eve.send(Server.amendments.reword(exam.id, draft.change.sheet_id, 10, change))
    } else {
      eve.send(Server.amendments.withdraw(exam.id, Seen.of(draft)))
      if each(true, false) { eve.send(amending(exam, "Ann", 10, :d)) }
    }

    expect exam.chief.send(as_previewed) fails e and e.message == out_of_date
    expect accounts(exam, ann).size == 1
  })
}

test "a replaced amendment puts a preview out of date, but a new examiner's request doesn't" {
  play(() => {
    Biology { exam, ann, bo, eve } = released_biology()
    eve.send(amending(exam, "Ann", 10, :a))
    first_preview = exam.publishing()
    draft = eve.send(Server.amendments.list(exam.id))[0].draft
    eve.send(Server.amendments.withdraw(exam.id, Seen.of(draft)))
    eve.send(amending(exam, "Ann", 10, :d))
    expect exam.chief.send(first_preview) fails e and e.message == out_of_date

    second_preview = exam.publishing()
    exam.chief.send(Server.people.set_role(id_of(exam.chief, "bo"), each(:examiner, :chief)))
    bo.send(Server.requests.add(exam.id, 9, :a))
    exam.chief.send(second_preview)
    [latest, _] = accounts(exam, ann) else panic("Ann has two accounts")
    expect latest.lines[9].answer_before == :c and latest.lines[9].answer == :d
    expect standing(latest.outcome) == "7 of 10 70.0% B" and drafted(exam).is_empty()
    expect states(exam, bo) == [:open]
  })
}

test "cancelling a request leaves a preview up to date" {
  play(() => {
    Biology { exam, ann, bo, eve } = released_biology()
    ann.send(Server.requests.add(exam.id, 10, :b))
    eve.send(Server.drafts.add(exam.id, 9, :drop, "It was misprinted."))
    previewed = exam.publishing()
    ann.send(cancelling(exam, ann, 0))
    exam.chief.send(previewed)
    expect standing(accounts(exam, ann)[0].outcome) == "7 of 9 77.8% B"
    expect standing(accounts(exam, bo)[0].outcome) == "8 of 9 88.9% A"
    expect states(exam, ann) == [:cancelled]
  })
}

// ## Any edit

type Place = Int where 0 <= it <= 9

// The last three are to the last sheet, which has no result yet.
type Slip =
  | title
  | date
  | choices
  | key(Place)
  | marks_swapped(Place)
  | topic(Place)
  | boundary
  | grade_name
  | name
  | address
  | answer(Place)

fn Slip.make(self, exam: TestExam) {
  chief = exam.chief
  last = chief.send(Server.candidates.list(exam.id)).size - 1
  match self {
    :title => edit_details(exam, chief, it => { it.title = "{it.title}!" })
    :date => edit_details(exam, chief, it => { it.sat_on = next_day(it.sat_on) })
    :choices => edit_paper(exam, chief, it => { it.choice_count = 9 - it.choice_count })
    :key(i) => edit_paper(exam, chief, it => { it.questions[i].answer = :d })
    :marks_swapped(i) => edit_paper(exam, chief, it => {
      (it.questions[0].marks, it.questions[i].marks) =
        (it.questions[i].marks, it.questions[0].marks)
    })
    :topic(i) => edit_paper(exam, chief, it => { it.questions[i].topic = "Cells" })
    :boundary | :grade_name => {
      saved = chief.send(Server.exams.setup(exam.id)).scale
      var edited = copy saved
      if self is :boundary { edited[3].from = 45 } else { edited[4].name = "U" }
      _ = chief.send(Server.exams.set_scale(exam.id, Edit.of(saved, edited)))
    }
    :name => edit_sheet(exam, chief, last, it => { it.name = "Cyd" })
    :address => edit_sheet(exam, chief, last, it => { it.email = "cyd@example.com" })
    :answer(i) =>
      edit_sheet(exam, chief, last, it => { it.answers = "{"-".repeat(i)}D{"-".repeat(9 - i)}" })
  }
}

// All that examiners can read of an exam and its sheets, but for a released exam's title and date.
fn on_the_desk(exam: TestExam) -> (Details?, Setup, List<Entry>) {
  overview = exam.chief.send(Server.exams.overview(exam.id))
  (
    if overview.release_count == 0 { some(overview.details) } else { none },
    exam.chief.send(Server.exams.setup(exam.id)),
    exam.chief.send(Server.candidates.list(exam.id)).map(it => it.entry),
  )
}

test "a preview is published just if the exam and its sheets are as they were" (
  first: Slip,
  second: Slip?,
  is_late: Bool,
) {
  set_time_limit(5m)
  play(() => {
    exam = sat_biology()
    edit_paper(exam, exam.chief, it => { it.questions[0].marks = 2 })
    if is_late { exam.publish() }
    exam.chief.send(Server.candidates.add(exam.id, entry_for("Cy", "----------")))

    (previewed, publishing) = (on_the_desk(exam), exam.publishing())
    for made in [some(first), second] {
      slip = made else continue
      slip.make(exam) catch refusal {
        expect is_late and refusal.message.starts_with("Results have been released")
      }
    }

    if on_the_desk(exam) == previewed {
      exam.chief.send(publishing)
    } else {
      expect exam.chief.send(publishing) fails e and e.message == out_of_date
    }
  })
}
