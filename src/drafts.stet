// Drafting corrections. Only examiners see a draft, and it changes no result until it's published.
import calls { Edit, Seen }
import server/backend { Staff, Tx }
import server/private_rows { Private }
import ../share/answer_key { Change, Correction, Reason }
import ./access { DraftedCorrection }
import ./account
import ./state { CorrectionKey, State }

pub data ListedCorrection { draft: DraftedCorrection, author: Text, may_change: Bool }

export query list(staff: Staff, db: State, exam_id: Text) -> List<ListedCorrection> {
  access.desk(db, staff, exam_id).draft_corrections(db).map(draft => ListedCorrection {
    draft,
    author: account.name_of(db, draft.author_id),
    may_change: access.may_change_draft(staff.id, staff.role, draft.author_id),
  })
}

export mutation add(
  staff: Staff,
  edit db: State,
  edit tx: Tx,
  exam_id: Text,
  question: Int,
  change: Change,
  reason: Reason,
) {
  desk = access.desk_to_edit(db, staff, tx, exam_id)
  if desk.exam.objection_to(question, change) is some(objection) { fail calls.invalid(objection) }

  correction = Correction { question, change, reason }
  key: CorrectionKey = (exam_id, correction.code())
  if db.drafts.has(key) {
    fail calls.invalid("Someone has already drafted that correction.")
  }

  db.drafts.insert(key, Private(tx.user_id, correction))
}

export mutation reword(
  staff: Staff,
  edit db: State,
  edit tx: Tx,
  exam_id: Text,
  code: Text,
  change: Edit<Reason>,
) -> Reason {
  saved = access.desk_to_edit(db, staff, tx, exam_id).correction_to_change(db, tx, code)
  reason = change.over(saved.correction.reason)
  db.drafts.put((exam_id, code), Private(saved.author_id, Correction {
    ..saved.correction,
    reason,
  }))

  reason
}

// allow(mass-assignment): The draft that's sent is only compared.
export mutation withdraw(
  staff: Staff,
  edit db: State,
  edit tx: Tx,
  exam_id: Text,
  seen: Seen<DraftedCorrection>,
) {
  code = seen.value.correction.code()
  seen.check_unchanged(
    access.desk_to_edit(db, staff, tx, exam_id).correction_to_change(db, tx, code)
  )
  db.drafts.remove((exam_id, code))
}
