// Why a release keeps the store's rules.
part of publishing

// Whether this row has gained just the result that the planned key and amendments give it.
spec fn is_marked(
  before: Private<Sheet>?,
  after: Private<Sheet>?,
  exam: Exam,
  planned: Regrade,
  sheet_id: Text,
) -> Bool {
  amendments = amendments_to(planned.amendments, sheet_id)
  earlier = sheet_in(before) else return after is none
  later = sheet_in(after) else return false
  after?.owner == before?.owner
    and later.original_answers == earlier.original_answers
    and earlier.original_answers.size == planned.new_key.size
    and later.results
      == earlier.results + [
        Result {
          release: planned.release,
          outcome: earlier.outcome_under(planned.new_key, exam.scale, amendments),
          amendments,
        },
      ]
}

spec fn are_marked(
  before: Sheets,
  after: Sheets,
  exam_id: Text,
  exam: Exam,
  planned: Regrade,
) -> Bool {
  every key: (Text, Text) {
    if key.0 == exam_id {
      is_marked(before.row(key), after.row(key), exam, planned, key.1)
    } else {
      identical(after.row(key), before.row(key))
    }
  }
}

// Whether `next` is this exam with one more release, which has the planned key.
spec fn is_next(next: Exam, exam: Exam, planned: Regrade) -> Bool {
  identical(next.paper, exam.paper)
    and identical(next.scale, exam.scale)
    and next.releases.size == exam.releases.size + 1
    and identical(next.releases[..exam.releases.size], exam.releases)
    and planned.release == next.releases.size
    and is_key(planned.new_key, next.paper, next.releases)
}

proof fn release_keeps_rules(
  before: State,
  after: State,
  exam_id: Text,
  exam: Exam,
  next: Exam,
  planned: Regrade,
) {
  require identical(before.exams.row(exam_id), some(exam))
  require identical(after.exams.row(exam_id), some(next)) and is_next(next, exam, planned)
  require after.exams.differs_only_at(before.exams, exam_id)
  require are_marked(before.sheets, after.sheets, exam_id, exam, planned)
  require any line in planned.new_key { not line.is_dropped }
  claim state.leaves_nobody_out(before, after)
  claim if before.has_questions_left() { after.has_questions_left() }
  claim if before.is_rightly_marked() { after.is_rightly_marked() }

  prove every key: (Text, Text) {
    if key.0 == exam_id and is_row_in_step(before.sheets.row(key), exam) {
      is_row_in_step(after.sheets.row(key), next)
    }
  } by {
    stays_in_step(before.sheets.row(key), after.sheets.row(key), exam, next, planned, key.1)
  }
}

spec fn is_row_in_step(row: Private<Sheet>?, exam: Exam) -> Bool {
  if sheet_in(row) is some(sheet) { is_in_step(sheet, exam) }
}

proof fn stays_in_step(
  before: Private<Sheet>?,
  after: Private<Sheet>?,
  exam: Exam,
  next: Exam,
  planned: Regrade,
  sheet_id: Text,
) {
  require is_row_in_step(before, exam)
  require is_marked(before, after, exam, planned, sheet_id) and is_next(next, exam, planned)
  claim is_row_in_step(after, next)

  if sheet_in(after) is some(sheet) {
    plain_marking.right_key_gives_right_score(
      planned.new_key,
      sheet.answers(),
      next.paper,
      next.releases,
    )
  }
}
