// What a preview and a release claim, and why a release keeps the store's rules.
part of publishing

// ## What a preview claims

// Whether the fingerprint is of this preview, and of all that the next release would fix.
spec fn has_true_fingerprint(shown: Preview, db: State, exam_id: Text) -> Bool {
  any fixed: Unreleased {
    shown.fingerprint == fingerprint_of(shown.regrade, fixed)
      and covers_unreleased(fixed, db, exam_id)
      and is_saved(fixed, db, exam_id)
  }
}

// Whether this has the exam, until its first release, and every sheet that has no result.
spec fn covers_unreleased(fixed: Unreleased, db: State, exam_id: Text) -> Bool {
  exam = db.exams.row(exam_id) else return false
  (exam.releases.size > 0 or fixed.exam is not none) and every id: Text {
    if sheet_in(db.sheets.row((exam_id, id)))?.results.size == 0 {
      any it in fixed.sheets { it.id == id }
    }
  }
}

spec fn is_saved(fixed: Unreleased, db: State, exam_id: Text) -> Bool {
  exam = db.exams.row(exam_id) else return false
  (fixed.exam is none
      or fixed.exam
        == UnreleasedExam { details: exam.details, paper: exam.paper, scale: exam.scale })
    and every it in fixed.sheets {
      sheet_in(db.sheets.row((exam_id, it.id)))?.original_answers == it.answers
    }
}

// Whether a preview has every draft of this exam that wasn't left out, and nothing else.
spec fn tries_all_but(left_out: [Text], shown: Regrade, db: State, exam_id: Text) -> Bool {
  has_corrections = every it: Correction {
    shown.corrections.has(it)
      == (state.has_draft_correction(db.drafts, exam_id, it) and not left_out.has(it.code()))
  }

  has_corrections and every id: Text {
    every made: Amendment {
      amendments_to(shown.amendments, id).has(made)
        == (state.has_draft_amendment(db.amendments, exam_id, id, made)
          and not left_out.has(code_for(id, made.question)))
    }
  }
}

// Whether each candidate is shown with what the planned key and amendments give their saved sheet.
spec fn marks_saved_sheets(planned: Regrade, sheets: Sheets, exam_id: Text, exam: Exam) -> Bool {
  every it in planned.comparisons {
    sheet_in(sheets.row((exam_id, it.id))) is some(sheet)
      and plain_marking.is_next_outcome(
        it.after,
        sheet,
        planned.new_key,
        exam.scale,
        amendments_to(planned.amendments, it.id),
      )
  }
}

// ## What a release claims

// Whether what's released is a preview with the fingerprint that the chief sent, and so is all that
// the release fixes.
spec fn releases_the_preview(
  fingerprint: Text,
  before: State,
  after: State,
  exam_id: Text,
) -> Bool {
  any shown: Regrade {
    any fixed: Unreleased {
      fingerprint_of(shown, fixed) == fingerprint
        and covers_unreleased(fixed, before, exam_id)
        and is_saved(fixed, after, exam_id)
        and is_carried_out(shown, after, exam_id)
    }
  }
}

// Whether the exam's latest release has this preview's corrections, and left each of its
// candidates, and nobody else, with the outcome and the amendments that it showed.
spec fn is_carried_out(shown: Regrade, db: State, exam_id: Text) -> Bool {
  exam = db.exams.row(exam_id) else return false
  exam.releases.size == shown.release
    and exam.releases.last()?.corrections == shown.corrections
    and every comparison in shown.comparisons {
      amendments = amendments_to(shown.amendments, comparison.id)
      sheet_in(db.sheets.row((exam_id, comparison.id)))?.results.last() is some(given)
        and given.outcome == comparison.after
        and ((given.release == shown.release and given.amendments == amendments)
          or (shown.corrections.is_empty() and amendments.is_empty()))
    }
    and every id: Text {
      db.sheets.row((exam_id, id)) is none
        or any comparison in shown.comparisons { comparison.id == id }
    }
}

// Whether the release has every draft of this exam that the chief ticked, and nothing else.
spec fn releases_just_the_ticked(
  codes: [Text],
  before: State,
  after: State,
  exam_id: Text,
) -> Bool {
  release = after.exams.row(exam_id)?.releases.last() else return false
  has_corrections = every it: Correction {
    release.corrections.has(it)
      == (state.has_draft_correction(before.drafts, exam_id, it) and codes.has(it.code()))
  }

  has_corrections and every id: Text {
    if after.sheets.row((exam_id, id)) is not none {
      every made: Amendment {
        has_gained(before.sheets.row((exam_id, id)), after.sheets.row((exam_id, id)), made)
          == (state.has_draft_amendment(before.amendments, exam_id, id, made)
            and codes.has(code_for(id, made.question)))
      }
    }
  }
}

spec fn has_gained(before: Private<Sheet>?, after: Private<Sheet>?, made: Amendment) -> Bool {
  (some(earlier), some(later)) = (sheet_in(before), sheet_in(after)) else return false
  any i in earlier.results.size..later.results.size { later.results[i].amendments.has(made) }
}

// Whether this is the sheet's first release, or has a correction, or amends the sheet. It
// judges `news_for`, so it mustn't call that.
spec fn has_news_for(id: Text, db: State, exam_id: Text, codes: [Text]) -> Bool {
  opaque

  sheet_in(db.sheets.row((exam_id, id)))?.results.size == 0
    or any it: Correction {
      state.has_draft_correction(db.drafts, exam_id, it) and codes.has(it.code())
    }
    or any made: Amendment {
      state.has_draft_amendment(db.amendments, exam_id, id, made)
        and codes.has(code_for(id, made.question))
    }
}

// Whether only this exam's sheets and drafts changed, and only its open requests were closed.
spec fn keeps_to_its_exam(before: State, after: State, exam_id: Text) -> Bool {
  state.edits_only_corrections_of(before.drafts, after.drafts, exam_id)
    and state.only_removes(before.amendments, after.amendments, exam_id)
    and state.only_closes(before.requests, after.requests, exam_id)
    and every key: SheetKey {
      key.0 == exam_id or identical(after.sheets.row(key), before.sheets.row(key))
    }
}

spec fn keeps_release_rules(before: State, after: State) -> Bool {
  state.leaves_nobody_out(before, after)
    and state.gains_only_drafted(before, after)
    and (if before.has_fitting_amendments() { after.has_fitting_amendments() })
    and (if before.has_questions_left() { after.has_questions_left() })
    and (if before.is_rightly_marked() and before.has_fitting_amendments() {
      after.is_rightly_marked()
    })
}

// ## Why a release does all that

// The preview and the release each mark the sheets, and they can't disagree.
proof fn gives_all_that_was_shown(
  before: Sheets,
  after: Sheets,
  exam_id: Text,
  exam: Exam,
  planned: Regrade,
) {
  require marks_saved_sheets(planned, before, exam_id, exam)
  require have_planned_results(before, after, exam_id, exam, planned)
  claim every it in planned.comparisons {
    sheet_in(after.row((exam_id, it.id)))?.results.last()?.outcome == it.after
  } by {
    gives_what_was_shown(
      before.row((exam_id, it.id)),
      after.row((exam_id, it.id)),
      exam,
      planned,
      it,
    )
  }
}

proof fn gives_what_was_shown(
  before: Private<Sheet>?,
  after: Private<Sheet>?,
  exam: Exam,
  planned: Regrade,
  comparison: regrade.Comparison,
) {
  require has_planned_result(before, after, exam, planned, comparison.id)
  require sheet_in(before) is some(sheet)
    and plain_marking.is_next_outcome(
      comparison.after,
      sheet,
      planned.new_key,
      exam.scale,
      amendments_to(planned.amendments, comparison.id),
    )
  claim sheet_in(after)?.results.last()?.outcome == comparison.after
}

// Whether `next` is this exam with one more release, which has the planned key.
spec fn is_next(next: Exam, exam: Exam, planned: Regrade) -> Bool {
  identical(next.paper, exam.paper)
    and identical(next.scale, exam.scale)
    and next.releases.size == exam.releases.size + 1
    and identical(next.releases[..exam.releases.size], exam.releases)
    and planned.release == next.releases.size
    and next.releases[exam.releases.size].corrections == planned.corrections
    and is_key(planned.new_key, next.paper, next.releases)
}

proof fn release_keeps_rules(
  before: State,
  after: State,
  exam_id: Text,
  exam: Exam,
  next: Exam,
  planned: Regrade,
) {
  require identical(before.exams.row(exam_id), some(exam))
  require identical(after.exams.row(exam_id), some(next)) and is_next(next, exam, planned)
  require after.exams.differs_only_at(before.exams, exam_id)
  require have_planned_results(before.sheets, after.sheets, exam_id, exam, planned)
  require any line in planned.new_key { not line.is_dropped }
  require state.only_removes(before.amendments, after.amendments, exam_id)
  require every id: Text {
    every made in amendments_to(planned.amendments, id) {
      state.has_draft_amendment(before.amendments, exam_id, id, made)
    }
  }

  claim keeps_release_rules(before, after)

  prove every key: SheetKey {
    if key.0 == exam_id
        and before.has_fitting_amendments()
        and is_row_in_step(before.sheets.row(key), exam) {
      is_row_in_step(after.sheets.row(key), next)
    }
  } by {
    stays_in_step(before.sheets.row(key), after.sheets.row(key), exam, next, planned, key.1)
  }
}

spec fn is_row_in_step(row: Private<Sheet>?, exam: Exam) -> Bool {
  if sheet_in(row) is some(sheet) { is_in_step(sheet, exam) }
}

spec fn is_uneventful(row: Private<Sheet>?, planned: Regrade, sheet_id: Text) -> Bool {
  opaque

  sheet_in(row)?.results.size != 0
    and planned.corrections.is_empty()
    and amendments_to(planned.amendments, sheet_id).is_empty()
}

proof fn release_saves_only_news(
  before: State,
  after: State,
  exam_id: Text,
  exam: Exam,
  next: Exam,
  planned: Regrade,
) {
  require identical(before.exams.row(exam_id), some(exam)) and is_next(next, exam, planned)
  require have_planned_results(before.sheets, after.sheets, exam_id, exam, planned)
  claim every id: Text {
    if before.is_rightly_marked() and is_uneventful(before.sheets.row((exam_id, id)), planned, id) {
      identical(after.sheets.row((exam_id, id)), before.sheets.row((exam_id, id)))
    }
  }

  prove every id: Text {
    if is_row_in_step(before.sheets.row((exam_id, id)), exam)
        and is_uneventful(before.sheets.row((exam_id, id)), planned, id) {
      identical(after.sheets.row((exam_id, id)), before.sheets.row((exam_id, id)))
    }
  } by {
    stays_as_it_was(
      before.sheets.row((exam_id, id)),
      after.sheets.row((exam_id, id)),
      exam,
      next,
      planned,
      id,
    )
  }
}

proof fn plans_only_news(db: State, exam_id: Text, codes: [Text], planned: Regrade) {
  require every it in planned.corrections {
    state.has_draft_correction(db.drafts, exam_id, it) and codes.has(it.code())
  }

  require every id: Text {
    every made in amendments_to(planned.amendments, id) {
      state.has_draft_amendment(db.amendments, exam_id, id, made)
        and codes.has(code_for(id, made.question))
    }
  }

  claim every id: Text {
    has_news_for(id, db, exam_id, codes) or is_uneventful(db.sheets.row((exam_id, id)), planned, id)
  }

  prove if planned.corrections.size > 0 {
    it = planned.corrections[0]
    state.has_draft_correction(db.drafts, exam_id, it) and codes.has(it.code())
  }

  prove every id: Text {
    if amendments_to(planned.amendments, id).first() is some(made) {
      state.has_draft_amendment(db.amendments, exam_id, id, made)
        and codes.has(code_for(id, made.question))
    }
  }
}

// The same key gives the same answers the same score, and so the same grade.
proof fn stays_as_it_was(
  before: Private<Sheet>?,
  after: Private<Sheet>?,
  exam: Exam,
  next: Exam,
  planned: Regrade,
  sheet_id: Text,
) {
  require is_row_in_step(before, exam) and is_uneventful(before, planned, sheet_id)
  require has_planned_result(before, after, exam, planned, sheet_id)
    and is_next(next, exam, planned)
  claim identical(after, before)

  if sheet_in(before) is some(sheet) and sheet_in(after)?.results.last() is some(given) {
    prove is_in_step(sheet, next)
    plain_marking.standing_result_is_earned(sheet, next, sheet.results.size - 1, planned.release)
    plain_marking.right_key_gives_right_total(
      given.outcome.score,
      planned.new_key,
      plain_marking.answers_given(sheet.original_answers, sheet.results),
      next.paper,
      next.releases,
    )
  }
}

proof fn stays_in_step(
  before: Private<Sheet>?,
  after: Private<Sheet>?,
  exam: Exam,
  next: Exam,
  planned: Regrade,
  sheet_id: Text,
) {
  require is_row_in_step(before, exam)
  require has_planned_result(before, after, exam, planned, sheet_id)
    and is_next(next, exam, planned)
  require every it in amendments_to(planned.amendments, sheet_id) {
    exam.paper.allows(it.question, it.answer)
  }

  claim is_row_in_step(after, next)

  if sheet_in(after) is some(sheet) and sheet.results.last() is some(given) {
    plain_marking.right_key_gives_right_total(
      given.outcome.score,
      planned.new_key,
      plain_marking.answers_given(sheet.original_answers, sheet.results),
      next.paper,
      next.releases,
    )
  }
}
