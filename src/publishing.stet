// Previewing corrections, and publishing them with everyone's results.
import calls { Seen }
import codec
import json
import sha256
import server/backend { Staff, Tx }
import server/private_rows { Private }
import ./access { Desk }
import ./notices { Notice }
import ./records { Exam, Release, Result }
import ./regrade { Regrade }
import ./state { State }

// The page sends `fingerprint` back to publish, which shows what the chief was looking at.
pub data Preview { regrade: Regrade, obstacle: Text?, fingerprint: Text }

// Tries every draft together, apart from those whose codes are in `left_out`.
export query preview(staff: Staff, db: State, exam_id: Text, left_out: List<Text>) -> Preview {
  planned = plan(db, access.desk(db, staff, exam_id), code => not left_out.has(code))
  Preview { obstacle: planned.obstacle(), fingerprint: fingerprint_of(planned), regrade: planned }
}

const out_of_date =
  "The exam has changed since you previewed it, so nothing was published. Check the preview again."

export mutation publish(
  staff: Staff,
  edit db: State,
  edit tx: Tx,
  exam_id: Text,
  codes: List<Text>,
  fingerprint: Seen<Text>,
) {
  access.check_is_chief(tx, "publish")
  desk = access.desk(db, staff, exam_id)
  planned = plan(db, desk, code => codes.has(code))
  fingerprint.check_unchanged(fingerprint_of(planned), message: out_of_date)
  if planned.obstacle() is some(obstacle) { fail calls.invalid(obstacle) }

  var exam = copy desk.exam
  exam.releases.push(Release {
    corrections: planned.corrections,
    published_at: tx.now,
    chief_id: tx.user_id,
  })

  tell_candidates(db, edit tx, desk, planned)
  give_results(edit db, desk, exam)
  remove_settled_drafts(edit db, desk, exam)
  db.exams.put(exam_id, exam)
}

fn plan(db: State, desk: Desk, is_chosen: fn(Str) -> Bool) -> Regrade {
  drafted = desk.drafts(db).map(draft => draft.correction)
  Regrade(desk.exam, desk.candidates(db), drafted.filter(it => is_chosen(it.code())))
}

fn fingerprint_of(planned: Regrade) -> Text { codec.hex(sha256.sha256(json.encode(planned))) }

fn tell_candidates(db: State, edit tx: Tx, desk: Desk, planned: Regrade) {
  for candidate in desk.candidates(db) {
    is_first = not candidate.sheet.is_released()
    if not is_first and planned.corrections.is_empty() { continue }
    title = desk.exam.details.title
    notices.send_later(edit tx, Notice {
      to: candidate.email,
      exam_id: desk.exam_id,
      title,
      is_first,
    })
  }
}

fn give_results(edit db: State, desk: Desk, exam: Exam) {
  new_key = exam.key()
  for key in db.sheets.all().under(desk.exam_id).keys() {
    invariant state.keeps_results(old db.sheets, db.sheets)

    stored = db.sheets.get(key) else panic("its key has just been listed")
    var sheet = desk.open(key, stored)
    outcome = sheet.outcome_under(new_key, exam.scale)
    sheet.results.push(Result { release: exam.releases.size, outcome })
    db.sheets.put(key, Private(stored.owner, sheet))
  }
}

// Those are the ones that were published, and any others about a question that was dropped.
fn remove_settled_drafts(edit db: State, desk: Desk, exam: Exam) {
  for draft in desk.drafts(db) {
    if exam.objection_to(draft.correction.question, draft.correction.change) is not none {
      db.drafts.remove((desk.exam_id, draft.correction.code()))
    }
  }
}
