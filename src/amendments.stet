// Drafting amendments to released answers. Like any draft, one changes nothing until it's
// published.
import calls { Edit, Seen }
import server/backend { Staff, Tx }
import server/private_rows { Private }
import ../share/amendment { Amendment }
import ../share/answer_key { Reason }
import ../share/paper { Answer }
import ./access { DraftedAmendment }
import ./account
import ./state { AmendmentKey, State }

pub data ListedAmendment { draft: DraftedAmendment, author: Text, may_change: Bool }

export query list(staff: Staff, db: State, exam_id: Text) -> List<ListedAmendment> {
  access.desk(db, staff, exam_id).draft_amendments(db).map(draft => ListedAmendment {
    draft,
    author: account.name_of(db, draft.author_id),
    may_change: access.may_change_draft(staff.id, staff.role, draft.author_id),
  })
}

export mutation add(
  staff: Staff,
  edit db: State,
  edit tx: Tx,
  exam_id: Text,
  sheet_id: Text,
  question: Int,
  answer: Answer,
  reason: Reason,
) {
  desk = access.desk_to_edit(db, staff, tx, exam_id)
  sheet = desk.candidate(db, sheet_id).sheet
  if not sheet.is_released() {
    fail calls.invalid("{sheet.name} has no result yet, so edit their answers instead.")
  }

  if desk.exam.objection_to_answer(sheet, question, answer) is some(objection) {
    fail calls.invalid(objection)
  }

  key: AmendmentKey = (exam_id, sheet_id, question)
  if db.amendments.has(key) {
    fail calls.invalid("That answer already has a draft amendment.")
  }

  db.amendments.insert(key, Private(tx.user_id, Amendment { question, answer, reason }))
}

export mutation reword(
  staff: Staff,
  edit db: State,
  edit tx: Tx,
  exam_id: Text,
  sheet_id: Text,
  question: Int,
  change: Edit<Reason>,
) -> Reason {
  desk = access.desk_to_edit(db, staff, tx, exam_id)
  saved = desk.amendment_to_change(db, tx, sheet_id, question)
  reason = change.over(saved.change.amendment.reason)
  reworded = Amendment { ..saved.change.amendment, reason }
  db.amendments.put((exam_id, sheet_id, question), Private(saved.author_id, reworded))
  reason
}

// allow(mass-assignment): The draft that's sent is only compared.
export mutation withdraw(
  staff: Staff,
  edit db: State,
  edit tx: Tx,
  exam_id: Text,
  seen: Seen<DraftedAmendment>,
) {
  desk = access.desk_to_edit(db, staff, tx, exam_id)
  (sheet_id, question) = (seen.value.change.sheet_id, seen.value.change.amendment.question)
  seen.check_unchanged(desk.amendment_to_change(db, tx, sheet_id, question))
  db.amendments.remove((exam_id, sheet_id, question))
}
