// Clearing up the drafts and the requests that a release has settled.
import ../share/amendment { amendments_to }
import ./access { Desk }
import ./rechecks
import ./records { Exam }
import ./regrade { Regrade }
import ./state { Amendments, Requests, State }

// `exam` has the new release.
pub fn clear_up(edit db: State, desk: Desk, exam: Exam, planned: Regrade) {
  claim state.edits_only_corrections_of(old db.drafts, db.drafts, desk.exam_id)
  claim state.only_removes(old db.amendments, db.amendments, desk.exam_id)
  claim state.only_closes(old db.requests, db.requests, desk.exam_id)

  remove_settled_corrections(edit db, desk, exam)
  remove_settled_amendments(edit db.amendments, desk.exam_id, planned)
  close_settled_requests(edit db.requests, desk, planned)
}

// Those are the ones that were published, and any others about a question that was dropped.
fn remove_settled_corrections(edit db: State, desk: Desk, exam: Exam) {
  claim state.edits_only_corrections_of(old db.drafts, db.drafts, desk.exam_id)

  for draft in desk.draft_corrections(db) {
    if exam.objection_to(draft.correction.question, draft.correction.change) is not none {
      db.drafts.remove((desk.exam_id, draft.correction.code()))
    }
  }
}

fn remove_settled_amendments(edit drafts: Amendments, exam_id: Str, planned: Regrade) {
  claim state.only_removes(old drafts, drafts, exam_id)

  for it in planned.amendments { drafts.remove((exam_id, it.sheet_id, it.amendment.question)) }
  for key in drafts.all().under(exam_id).keys() {
    (_, _, question) = key
    if planned.new_key[question - 1].is_dropped { drafts.remove(key) }
  }
}

fn close_settled_requests(edit requests: Requests, desk: Desk, planned: Regrade) {
  claim state.only_closes(old requests, requests, desk.exam_id)

  for comparison in planned.comparisons {
    amendments = amendments_to(planned.amendments, comparison.id)
    rechecks.close_open(edit requests, desk, comparison.id, question => {
      if planned.new_key[question - 1].is_dropped { return :question_dropped }
      if amendments.any(it => it.question == question) { :amended } else { :open }
    })
  }
}
