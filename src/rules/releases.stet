// The rules about what has been released, and what a release has to do.
part of state

fn check_releases(before: State, after: State, edit tx: saved_state.Tx) {
  kept_grades = tx.keeps_rule("a released grade is never lowered", lowers_no_grade(before, after))
  proved require kept_grades

  kept_past = tx.keeps_rule("what's released is never rewritten", keeps_the_past(before, after))
  proved require kept_past

  // These are proved too, but in other words, at the end of `State.rules` and `State.invariants`.
  tx.guard_rule(
    "an answer is only amended by publishing its draft",
    amends_only_as_drafted(before, after),
  )
  tx.guard_rule(
    "the key and the results are released together",
    gives_each_release_its_results(before, after) and gives_results_only_by_release(before, after),
  )
  tx.guard_rule("every sheet fits its paper", sheets_fit_papers(before, after))
  tx.guard_rule("at least one question counts", leaves_a_question(before, after))
}

fn lowers_no_grade(before: State, after: State) -> Bool {
  after.sheets.all_changes(before.sheets, (_, earlier, later) => {
    release_rules.keeps_grade(look_inside(earlier), look_inside(later))
  })
}

fn keeps_the_past(before: State, after: State) -> Bool {
  same_exams = after.exams.all_changes(before.exams, (_, earlier, later) => {
    release_rules.keeps_exams_past(earlier, later)
  })

  same_sheets = after.sheets.all_changes(before.sheets, (_, earlier, later) => {
    release_rules.keeps_sheets_past(look_inside(earlier), look_inside(later))
  })

  same_exams and same_sheets
}

fn amends_only_as_drafted(before: State, after: State) -> Bool {
  after.sheets.all_changes(before.sheets, ((exam_id, id), earlier, later) => {
    sheet = look_inside(later) else return true
    every i in result_count(look_inside(earlier))..sheet.results.size {
      sheet.results[i].amendments.all(
        made => look_inside(before.amendments.get((exam_id, id, made.question))) == made
      )
    }
  })
}

fn gives_each_release_its_results(before: State, after: State) -> Bool {
  after.exams.all_changes(before.exams, (id, earlier, later) => {
    exam = later else return true
    if release_count(later) == release_count(earlier) { return true }
    lines = exam.key()
    after.sheets.all().under(id).keys().all(key => {
      (was, now) = (look_inside(before.sheets.get(key)), look_inside(after.sheets.get(key)))
      release_rules.has_latest_result(was, now, exam, lines)
    })
  })
}

fn gives_results_only_by_release(before: State, after: State) -> Bool {
  after.sheets.all_changes(before.sheets, ((exam_id, _), earlier, later) => {
    result_count(look_inside(later)) == result_count(look_inside(earlier))
      or release_count(after.exams.get(exam_id)) > release_count(before.exams.get(exam_id))
  })
}

fn leaves_a_question(before: State, after: State) -> Bool {
  after.exams.all_changes(before.exams, (_, _, later) => {
    later?.key().any(line => not line.is_dropped) else true
  })
}

fn sheets_fit_papers(before: State, after: State) -> Bool {
  changed_sheets_fit = after.sheets.all_changes(
    before.sheets,
    ((exam_id, _), _, later) => fits(after.exams.get(exam_id), later),
  )
  changed_papers_fit = after.exams.all_changes(before.exams, (id, _, later) => {
    after.sheets.all().under(id).keys().all(key => fits(later, after.sheets.get(key)))
  })

  changed_sheets_fit and changed_papers_fit
}

fn fits(exam: Exam?, stored: Private<Sheet>?) -> Bool {
  sheet = look_inside(stored) else return true
  set_paper = exam?.paper else return true
  release_rules.fits_paper(sheet, set_paper)
}
