// Why a release keeps the store's rules.
part of publishing

// Whether this row has gained just the result that the planned key and amendments give it, or is
// unchanged if that would say nothing new.
spec fn has_planned_result(
  before: Private<Sheet>?,
  after: Private<Sheet>?,
  exam: Exam,
  planned: Regrade,
  sheet_id: Text,
) -> Bool {
  amendments = amendments_to(planned.amendments, sheet_id)
  earlier = sheet_in(before) else return after is none
  later = sheet_in(after) else return false
  given = later.results.last() else return false
  is_repeat = planned.corrections.is_empty()
    and amendments.is_empty()
    and earlier.results.last()?.outcome == given.outcome
  plain_marking.is_next_outcome(given.outcome, earlier, planned.new_key, exam.scale, amendments)
    and if is_repeat {
      identical(after, before)
    } else {
      after?.owner == before?.owner
        and identical(later.original_answers, earlier.original_answers)
        and identical(later.results[..later.results.size - 1], earlier.results[..])
        and given.release == planned.release
        and identical(given.amendments, amendments)
    }
}

// The preview and the release each mark the sheet, and they can't disagree.
proof fn gives_what_was_shown(
  before: Private<Sheet>?,
  after: Private<Sheet>?,
  exam: Exam,
  planned: Regrade,
  comparison: regrade.Comparison,
) {
  require has_planned_result(before, after, exam, planned, comparison.id)
  require sheet_in(before) is some(sheet)
    and plain_marking.is_next_outcome(
      comparison.after,
      sheet,
      planned.new_key,
      exam.scale,
      amendments_to(planned.amendments, comparison.id),
    )
  claim sheet_in(after)?.results.last()?.outcome == comparison.after
}

spec fn have_planned_results(
  before: Sheets,
  after: Sheets,
  exam_id: Text,
  exam: Exam,
  planned: Regrade,
) -> Bool {
  every key: (Text, Text) {
    if key.0 == exam_id {
      has_planned_result(before.row(key), after.row(key), exam, planned, key.1)
    } else {
      identical(after.row(key), before.row(key))
    }
  }
}

// Whether `next` is this exam with one more release, which has the planned key.
spec fn is_next(next: Exam, exam: Exam, planned: Regrade) -> Bool {
  identical(next.paper, exam.paper)
    and identical(next.scale, exam.scale)
    and next.releases.size == exam.releases.size + 1
    and identical(next.releases[..exam.releases.size], exam.releases)
    and planned.release == next.releases.size
    and next.releases[exam.releases.size].corrections == planned.corrections
    and is_key(planned.new_key, next.paper, next.releases)
}

spec fn only_removes(before: Amendments, after: Amendments, exam_id: Text) -> Bool {
  every key: state.AnswerId {
    identical(after.row(key), before.row(key)) or (key.0 == exam_id and after.row(key) is none)
  }
}

proof fn release_keeps_rules(
  before: State,
  after: State,
  exam_id: Text,
  exam: Exam,
  next: Exam,
  planned: Regrade,
) {
  require identical(before.exams.row(exam_id), some(exam))
  require identical(after.exams.row(exam_id), some(next)) and is_next(next, exam, planned)
  require after.exams.differs_only_at(before.exams, exam_id)
  require have_planned_results(before.sheets, after.sheets, exam_id, exam, planned)
  require any line in planned.new_key { not line.is_dropped }
  require only_removes(before.amendments, after.amendments, exam_id)
  require every id: Text {
    every made in amendments_to(planned.amendments, id) {
      state.has_draft_amendment(before.amendments, exam_id, id, made)
    }
  }

  claim state.leaves_nobody_out(before, after)
  claim state.gains_only_drafted(before, after)
  claim if before.has_fitting_amendments() { after.has_fitting_amendments() }
  claim if before.has_questions_left() { after.has_questions_left() }
  claim if before.is_rightly_marked() and before.has_fitting_amendments() {
    after.is_rightly_marked()
  }

  claim every id: Text {
    if before.is_rightly_marked() and is_uneventful(before.sheets.row((exam_id, id)), planned, id) {
      identical(after.sheets.row((exam_id, id)), before.sheets.row((exam_id, id)))
    }
  }

  prove every id: Text {
    if is_row_in_step(before.sheets.row((exam_id, id)), exam)
        and is_uneventful(before.sheets.row((exam_id, id)), planned, id) {
      identical(after.sheets.row((exam_id, id)), before.sheets.row((exam_id, id)))
    }
  } by {
    stays_as_it_was(
      before.sheets.row((exam_id, id)),
      after.sheets.row((exam_id, id)),
      exam,
      next,
      planned,
      id,
    )
  }

  prove every key: (Text, Text) {
    if key.0 == exam_id
        and before.has_fitting_amendments()
        and is_row_in_step(before.sheets.row(key), exam) {
      is_row_in_step(after.sheets.row(key), next)
    }
  } by {
    stays_in_step(before.sheets.row(key), after.sheets.row(key), exam, next, planned, key.1)
  }
}

spec fn is_row_in_step(row: Private<Sheet>?, exam: Exam) -> Bool {
  if sheet_in(row) is some(sheet) { is_in_step(sheet, exam) }
}

spec fn is_uneventful(row: Private<Sheet>?, planned: Regrade, sheet_id: Text) -> Bool {
  sheet_in(row)?.results.size != 0
    and planned.corrections.is_empty()
    and amendments_to(planned.amendments, sheet_id).is_empty()
}

proof fn plans_only_news(db: State, exam_id: Text, codes: [Text], planned: Regrade) {
  require every it in planned.corrections {
    state.has_draft_correction(db.drafts, exam_id, it) and codes.has(it.code())
  }

  require every id: Text {
    every made in amendments_to(planned.amendments, id) {
      state.has_draft_amendment(db.amendments, exam_id, id, made)
        and codes.has(code_for(id, made.question))
    }
  }

  claim every id: Text {
    has_news_for(id, db, exam_id, codes) or is_uneventful(db.sheets.row((exam_id, id)), planned, id)
  }

  prove if planned.corrections.size > 0 {
    it = planned.corrections[0]
    state.has_draft_correction(db.drafts, exam_id, it) and codes.has(it.code())
  }

  prove every id: Text {
    if amendments_to(planned.amendments, id).first() is some(made) {
      state.has_draft_amendment(db.amendments, exam_id, id, made)
        and codes.has(code_for(id, made.question))
    }
  }
}

// The same key gives the same answers the same score, and so the same grade.
proof fn stays_as_it_was(
  before: Private<Sheet>?,
  after: Private<Sheet>?,
  exam: Exam,
  next: Exam,
  planned: Regrade,
  sheet_id: Text,
) {
  require is_row_in_step(before, exam) and is_uneventful(before, planned, sheet_id)
  require has_planned_result(before, after, exam, planned, sheet_id)
    and is_next(next, exam, planned)
  claim identical(after, before)

  if sheet_in(before) is some(sheet) and sheet_in(after)?.results.last() is some(given) {
    prove is_in_step(sheet, next)
    plain_marking.standing_result_is_earned(sheet, next, sheet.results.size - 1, planned.release)
    plain_marking.right_key_gives_right_total(
      given.outcome.score,
      planned.new_key,
      plain_marking.answers_given(sheet.original_answers, sheet.results),
      next.paper,
      next.releases,
    )
  }
}

proof fn stays_in_step(
  before: Private<Sheet>?,
  after: Private<Sheet>?,
  exam: Exam,
  next: Exam,
  planned: Regrade,
  sheet_id: Text,
) {
  require is_row_in_step(before, exam)
  require has_planned_result(before, after, exam, planned, sheet_id)
    and is_next(next, exam, planned)
  require every it in amendments_to(planned.amendments, sheet_id) {
    exam.paper.allows(it.question, it.answer)
  }

  claim is_row_in_step(after, next)

  if sheet_in(after) is some(sheet) and sheet.results.last() is some(given) {
    plain_marking.right_key_gives_right_total(
      given.outcome.score,
      planned.new_key,
      plain_marking.answers_given(sheet.original_answers, sheet.results),
      next.paper,
      next.releases,
    )
  }
}
