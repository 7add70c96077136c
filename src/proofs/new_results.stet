// What `give_results` claims.
part of new_results

// Whether this row has gained just the result that the planned key and amendments give it, or is
// unchanged if that would say nothing new.
pub spec fn has_planned_result(
  before: Private<Sheet>?,
  after: Private<Sheet>?,
  exam: Exam,
  planned: Regrade,
  sheet_id: Text,
) -> Bool {
  amendments = amendments_to(planned.amendments, sheet_id)
  earlier = sheet_in(before) else return after is none
  later = sheet_in(after) else return false
  given = later.results.last() else return false
  is_repeat = planned.corrections.is_empty()
    and amendments.is_empty()
    and earlier.results.last()?.outcome == given.outcome
  plain_marking.is_next_outcome(given.outcome, earlier, planned.new_key, exam.scale, amendments)
    and if is_repeat {
      identical(after, before)
    } else {
      after?.owner == before?.owner
        and identical(later.original_answers, earlier.original_answers)
        and identical(later.results[..later.results.size - 1], earlier.results[..])
        and given.release == planned.release
        and identical(given.amendments, amendments)
    }
}

pub spec fn have_planned_results(
  before: Sheets,
  after: Sheets,
  exam_id: Text,
  exam: Exam,
  planned: Regrade,
) -> Bool {
  every key: SheetKey {
    if key.0 == exam_id {
      has_planned_result(before.row(key), after.row(key), exam, planned, key.1)
    } else {
      identical(after.row(key), before.row(key))
    }
  }
}
