// The words in which the store's rules, and the mutations that keep them, are proved. None of this
// runs. In each key here, `key.0` is the exam.
part of state

pub spec fn edits_only_corrections_of(
  before: Corrections,
  after: Corrections,
  exam_id: Text,
) -> Bool {
  every key: CorrectionKey {
    key.0 == exam_id or identical(after.row(key), before.row(key))
  }
}

pub spec fn has_draft_correction(
  drafts: Corrections,
  exam_id: Text,
  correction: Correction,
) -> Bool {
  any code: Text {
    drafts.row((exam_id, code)) is some(draft)
      and draft.read(private_rows.read_as(draft.owner)) == correction
  }
}

pub spec fn has_draft_amendment(
  drafts: Amendments,
  exam_id: Text,
  sheet_id: Text,
  made: Amendment,
) -> Bool {
  any question: Int {
    look_inside(drafts.row((exam_id, sheet_id, question))) == made
  }
}

pub spec fn sheet_in(stored: Private<Sheet>?) -> Sheet? { look_inside(stored) }

pub spec fn request_in(stored: Private<Request>?) -> Request? { look_inside(stored) }

// Whether each request that changed is this exam's, was open, and differs only in its state, which
// isn't cancelled.
pub spec fn only_closes(before: Requests, after: Requests, exam_id: Text) -> Bool {
  every key: RequestKey {
    identical(after.row(key), before.row(key))
      or (key.0 == exam_id
        and after.row(key)?.owner == before.row(key)?.owner
        and look_inside(after.row(key)) is some(closed)
        and closed.state is not :cancelled
        and look_inside(before.row(key)) == Request { ..closed, state: :open })
  }
}

// Whether each draft amendment that changed was this exam's, and has gone.
pub spec fn only_removes(before: Amendments, after: Amendments, exam_id: Text) -> Bool {
  every key: AmendmentKey {
    identical(after.row(key), before.row(key)) or (key.0 == exam_id and after.row(key) is none)
  }
}

// Whether each sheet that was added, edited or removed is this exam's, and has no result.
pub spec fn edits_only_unreleased(before: Sheets, after: Sheets, exam_id: Text) -> Bool {
  every key: SheetKey {
    identical(after.row(key), before.row(key))
      or (key.0 == exam_id
        and result_count(look_inside(before.row(key))) == 0
        and result_count(look_inside(after.row(key))) == 0)
  }
}

// Whether every sheet fits its exam's paper, and has just the results that the releases earned it.
pub spec fn State.is_rightly_marked(self) -> Bool {
  opaque

  every key: SheetKey {
    if look_inside(@sheets.row(key)) is some(sheet) {
      @exams.row(key.0) is some(exam) and is_in_step(sheet, exam)
    }
  }
}

// Whether every draft amendment is filed under its question, and fits a released paper.
pub spec fn State.has_fitting_amendments(self) -> Bool {
  opaque

  every key: AmendmentKey { is_fitting(self, key) }
}

spec fn is_fitting(db: State, key: AmendmentKey) -> Bool {
  draft = look_inside(db.amendments.row(key)) else return true
  exam = db.exams.row(key.0) else return false
  draft.question == key.2
    and exam.releases.size > 0
    and exam.paper.allows(draft.question, draft.answer)
}

pub spec fn State.has_questions_left(self) -> Bool {
  opaque

  every id: Text {
    if @exams.row(id) is some(exam) and exam.releases.size > 0 {
      has_question_left(exam.paper, exam.releases)
    }
  }
}

pub proof fn new_state_is_valid() {
  claim State {}.is_rightly_marked() and State {}.has_questions_left()
  claim State {}.has_fitting_amendments()
}

// Whether a release has left no sheet without a result, and each new result is from a new release.
pub spec fn leaves_nobody_out(before: State, after: State) -> Bool {
  opaque

  every key: SheetKey {
    if look_inside(after.sheets.row(key)) is some(sheet) {
      (was, now) = (release_count(before.exams.row(key.0)), release_count(after.exams.row(key.0)))
      (now == was or sheet.results.size > 0)
        and every i in result_count(look_inside(before.sheets.row(key)))..sheet.results.size {
          was < sheet.results[i].release <= now
        }
    }
  }
}

// Whether each amendment that a sheet has gained was a draft for that sheet.
pub spec fn gains_only_drafted(before: State, after: State) -> Bool {
  opaque

  every key: SheetKey {
    if look_inside(after.sheets.row(key)) is some(sheet) {
      every i in result_count(look_inside(before.sheets.row(key)))..sheet.results.size {
        every made in sheet.results[i].amendments {
          has_draft_amendment(before.amendments, key.0, key.1, made)
        }
      }
    }
  }
}
