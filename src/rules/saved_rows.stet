// What `State.invariants` tests of the saved rows, whichever version saved them.
part of state

fn belong_to_exams(before: State, after: State) -> Bool {
  State { exams, sheets, drafts, .. } = after
  sheets_belong =
    sheets.all_changes(before.sheets, ((exam_id, _), _, row) => row is none or exams.has(exam_id))
  drafts_belong =
    drafts.all_changes(before.drafts, ((exam_id, _), _, row) => row is none or exams.has(exam_id))
  none_left_behind = exams.all_changes(before.exams, (id, _, exam) => {
    exam is not none or (sheets.count_under(id) == 0 and drafts.count_under(id) == 0)
  })

  sheets_belong and drafts_belong and none_left_behind
}

fn all_amendments_fit(db: State) -> Bool {
  claim if result { db.has_fitting_amendments() }

  db.amendments.all().keys().all(key => amendment_fits(db, key))
}

fn amendment_fits(db: State, key: AmendmentKey) -> Bool {
  (exam_id, sheet_id, question) = key
  draft = look_inside(db.amendments.get(key)) else return true
  exam = db.exams.get(exam_id) else return false
  draft.question == question
    and exam.releases.size > 0
    and exam.paper.allows(draft.question, draft.answer)
    and result_count(look_inside(db.sheets.get((exam_id, sheet_id)))) > 0
}

fn has_right_results(db: State) -> Bool {
  claim if result { db.is_rightly_marked() }

  db.sheets.all().keys().all(key => {
    (exam_id, _) = key
    (some(exam), some(sheet)) =
      (db.exams.get(exam_id), look_inside(db.sheets.get(key))) else return false
    release_rules.has_right_results(sheet, exam)
  })
}
