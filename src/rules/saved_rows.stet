// What `State.invariants` tests of the saved rows, whichever version saved them.
part of state

fn all_amendments_fit(db: State) -> Bool {
  claim if result { db.has_fitting_amendments() }

  db.amendments.all().keys().all(key => amendment_fits(db, key))
}

fn amendment_fits(db: State, key: AnswerId) -> Bool {
  draft = look_inside(db.amendments.get(key)) else return true
  exam = db.exams.get(key.0) else return false
  draft.question == key.2
    and exam.releases.size > 0
    and exam.paper.allows(draft.question, draft.answer)
    and result_count(look_inside(db.sheets.get((key.0, key.1)))) > 0
}

fn has_right_results(db: State) -> Bool {
  claim if result { db.is_rightly_marked() }

  db.sheets.all().keys().all(key => {
    (some(exam), some(sheet)) =
      (db.exams.get(key.0), look_inside(db.sheets.get(key))) else return false
    release_rules.has_right_results(sheet, exam)
  })
}
