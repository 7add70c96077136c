// Previewing drafts, and publishing them with everyone's results.
part proofs/publishing

import calls { Seen }
import server/backend { Staff, Tx }
import server/private_rows { Private }
import ../share/amendment { Amendment, amendments_to, code_for }
import ../share/answer_key { Correction }
import ./access { Desk }
import ./fingerprints { Unreleased, UnreleasedExam, fingerprint_of, unreleased }
import ./new_results { give_results, has_planned_result, have_planned_results }
import ./plain_marking { is_in_step, is_key }
import ./records { Exam, Release, Sheet }
import ./regrade { Regrade }
import ./settling
import ./state { SheetKey, Sheets, State, sheet_in }

// The page sends `fingerprint` back to publish, which shows what the chief was looking at.
pub data Preview { regrade: Regrade, obstacle: Text?, fingerprint: Text }

// Tries every draft together, apart from those whose codes are in `left_out`.
export query preview(staff: Staff, db: State, exam_id: Text, left_out: List<Text>) -> Preview {
  claim if succeeds { has_true_fingerprint(result, db, exam_id) }
  claim if succeeds { tries_all_but(left_out, result.regrade, db, exam_id) }

  desk = access.desk(db, staff, exam_id)
  planned = plan(db, desk, code => not left_out.has(code))
  fingerprint = fingerprint_of(planned, unreleased(db, desk))
  Preview { obstacle: planned.obstacle(), fingerprint, regrade: planned }
}

const out_of_date =
  "The exam has changed since you previewed it, so nothing was published. Check the preview again."

export mutation publish(
  staff: Staff,
  edit db: State,
  edit tx: Tx,
  exam_id: Text,
  codes: List<Text>,
  fingerprint: Seen<Text>,
) {
  claim if succeeds { releases_the_preview(fingerprint.value, old db, db, exam_id) }
  claim if succeeds { releases_just_the_ticked(codes, old db, db, exam_id) }

  // No sheet grows with releases that are only for others.
  claim if succeeds and (old db).is_rightly_marked() {
    every id: Text {
      if not has_news_for(id, old db, exam_id, codes) {
        identical(db.sheets.row((exam_id, id)), (old db).sheets.row((exam_id, id)))
      }
    }
  }

  // These are for the proofs of the store's rules.
  claim keeps_to_its_exam(old db, db, exam_id)
  claim if succeeds { keeps_release_rules(old db, db) }

  access.check_is_chief(tx, "publish")
  desk = access.desk_to_edit(db, staff, tx, exam_id)
  planned = plan(db, desk, code => codes.has(code))
  proof plans_only_news(db, exam_id, codes, planned)
  fixed = unreleased(db, desk)
  prove covers_unreleased(fixed, db, exam_id)
  fingerprint.check_unchanged(fingerprint_of(planned, fixed), message: out_of_date)
  if planned.obstacle() is some(obstacle) { fail calls.invalid(obstacle) }

  var exam = copy desk.exam
  exam.releases.push(Release {
    corrections: planned.corrections,
    published_at: tx.now,
    chief_id: tx.user_id,
  })

  spec published = exam
  give_results(edit db.sheets, edit tx, desk, planned)
  proof gives_all_that_was_shown((old db).sheets, db.sheets, exam_id, desk.exam, planned)
  settling.clear_up(edit db, desk, exam, planned)
  db.exams.put(exam_id, exam)
  prove is_carried_out(planned, db, exam_id) and is_saved(fixed, db, exam_id)
  proof release_saves_only_news(old db, db, exam_id, desk.exam, published, planned)
  proof release_keeps_rules(old db, db, exam_id, desk.exam, published, planned)
}

// What the next release would do, if it had the drafts whose codes are chosen.
fn plan(db: State, desk: Desk, is_chosen: fn(Str) -> Bool) -> Regrade {
  claim every it: Correction {
    result.corrections.has(it)
      == (state.has_draft_correction(db.drafts, desk.exam_id, it) and is_chosen(it.code()))
  }

  claim every id: Text {
    every made: Amendment {
      amendments_to(result.amendments, id).has(made)
        == (state.has_draft_amendment(db.amendments, desk.exam_id, id, made)
          and is_chosen(code_for(id, made.question)))
    }
  }

  claim marks_saved_sheets(result, db.sheets, desk.exam_id, desk.exam)

  drafted = desk.draft_corrections(db).map(draft => draft.correction)
  amendments =
    desk.draft_amendments(db).map(draft => draft.change).filter(it => is_chosen(it.code()))
  Regrade(desk.exam, desk.candidates(db), drafted.filter(it => is_chosen(it.code())), amendments)
}
