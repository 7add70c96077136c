// Previewing drafts, and publishing them with everyone's results.
part proofs/publishing

import calls { Seen }
import server/backend { Staff, Tx }
import server/private_rows { Private }
import ../share/amendment { Amendment, amendments_to, code_for }
import ../share/answer_key { Correction }
import ./access { Desk }
import ./fingerprints { Unreleased, UnreleasedExam, fingerprint_of, unreleased }
import ./new_results { give_results, has_planned_result, have_planned_results }
import ./plain_marking { is_in_step, is_key }
import ./records { Exam, Release, Sheet }
import ./regrade { Regrade }
import ./settling
import ./state { State, sheet_in }

// The page sends `fingerprint` back to publish, which shows what the chief was looking at.
pub data Preview { regrade: Regrade, obstacle: Text?, fingerprint: Text }

// Tries every draft together, apart from those whose codes are in `left_out`.
export query preview(staff: Staff, db: State, exam_id: Text, left_out: List<Text>) -> Preview {
  claim if succeeds {
    any fixed: Unreleased {
      result.fingerprint == fingerprint_of(result.regrade, fixed)
        and covers_unreleased(fixed, db, exam_id)
        and is_saved(fixed, db, exam_id)
    }
  }

  claim if succeeds {
    every it: Correction {
      result.regrade.corrections.has(it)
        == (state.has_draft_correction(db.drafts, exam_id, it) and not left_out.has(it.code()))
    }
  }

  claim if succeeds {
    every id: Text {
      every made: Amendment {
        amendments_to(result.regrade.amendments, id).has(made)
          == (state.has_draft_amendment(db.amendments, exam_id, id, made)
            and not left_out.has(code_for(id, made.question)))
      }
    }
  }

  desk = access.desk(db, staff, exam_id)
  planned = plan(db, desk, code => not left_out.has(code))
  fingerprint = fingerprint_of(planned, unreleased(db, desk))
  Preview { obstacle: planned.obstacle(), fingerprint, regrade: planned }
}

const out_of_date =
  "The exam has changed since you previewed it, so nothing was published. Check the preview again."

export mutation publish(
  staff: Staff,
  edit db: State,
  edit tx: Tx,
  exam_id: Text,
  codes: List<Text>,
  fingerprint: Seen<Text>,
) {
  // What's released is a preview with the fingerprint that the chief sent, and so is all that the
  // release fixes.
  claim if succeeds {
    any shown: Regrade {
      any fixed: Unreleased {
        fingerprint_of(shown, fixed) == fingerprint.value
          and covers_unreleased(fixed, old db, exam_id)
          and is_saved(fixed, db, exam_id)
          and is_carried_out(shown, db, exam_id)
      }
    }
  }

  // It has every draft of this exam that the chief ticked, and nothing else.
  claim if succeeds {
    db.exams.row(exam_id)?.releases.last() is some(release) and every it: Correction {
      release.corrections.has(it)
        == (state.has_draft_correction(old db.drafts, exam_id, it) and codes.has(it.code()))
    }
  }

  claim if succeeds {
    every id: Text {
      if db.sheets.row((exam_id, id)) is not none {
        every made: Amendment {
          has_gained((old db).sheets.row((exam_id, id)), db.sheets.row((exam_id, id)), made)
            == (state.has_draft_amendment(old db.amendments, exam_id, id, made)
              and codes.has(code_for(id, made.question)))
        }
      }
    }
  }

  // It saves nothing on a sheet that it has no news for, so no sheet grows with others' releases.
  claim if succeeds and (old db).is_rightly_marked() {
    every id: Text {
      if not has_news_for(id, old db, exam_id, codes) {
        identical(db.sheets.row((exam_id, id)), (old db).sheets.row((exam_id, id)))
      }
    }
  }

  // These are for the proofs of the store's rules.
  claim state.edits_only_corrections_of(old db.drafts, db.drafts, exam_id)
  claim state.only_removes(old db.amendments, db.amendments, exam_id)
  claim state.only_closes(old db.requests, db.requests, exam_id)
  claim every key: (Text, Text) {
    key.0 == exam_id or identical(db.sheets.row(key), (old db).sheets.row(key))
  }

  claim if succeeds { state.leaves_nobody_out(old db, db) }
  claim if succeeds { state.gains_only_drafted(old db, db) }
  claim if succeeds and (old db).has_fitting_amendments() { db.has_fitting_amendments() }
  claim if succeeds and (old db).is_rightly_marked() and (old db).has_fitting_amendments() {
    db.is_rightly_marked()
  }

  claim if succeeds and (old db).has_questions_left() { db.has_questions_left() }

  access.check_is_chief(tx, "publish")
  desk = access.desk_to_edit(db, staff, tx, exam_id)
  planned = plan(db, desk, code => codes.has(code))
  proof plans_only_news(db, exam_id, codes, planned)
  fixed = unreleased(db, desk)
  prove covers_unreleased(fixed, db, exam_id)
  fingerprint.check_unchanged(fingerprint_of(planned, fixed), message: out_of_date)
  if planned.obstacle() is some(obstacle) { fail calls.invalid(obstacle) }

  var exam = copy desk.exam
  exam.releases.push(Release {
    corrections: planned.corrections,
    published_at: tx.now,
    chief_id: tx.user_id,
  })

  spec published = exam
  give_results(edit db.sheets, edit tx, desk, planned)
  prove every comparison in planned.comparisons {
    sheet_in(db.sheets.row((exam_id, comparison.id)))?.results.last()?.outcome == comparison.after
  } by {
    gives_what_was_shown(
      (old db).sheets.row((exam_id, comparison.id)),
      db.sheets.row((exam_id, comparison.id)),
      desk.exam,
      planned,
      comparison,
    )
  }

  settling.clear_up(edit db, desk, exam, planned)
  db.exams.put(exam_id, exam)
  prove is_carried_out(planned, db, exam_id) and is_saved(fixed, db, exam_id)
  proof release_keeps_rules(old db, db, exam_id, desk.exam, published, planned)
}

fn plan(db: State, desk: Desk, is_chosen: fn(Str) -> Bool) -> Regrade {
  claim every it: Correction {
    result.corrections.has(it)
      == (state.has_draft_correction(db.drafts, desk.exam_id, it) and is_chosen(it.code()))
  }

  claim every id: Text {
    every made: Amendment {
      amendments_to(result.amendments, id).has(made)
        == (state.has_draft_amendment(db.amendments, desk.exam_id, id, made)
          and is_chosen(code_for(id, made.question)))
    }
  }

  claim every comparison in result.comparisons {
    sheet_in(db.sheets.row((desk.exam_id, comparison.id))) is some(sheet)
      and plain_marking.is_next_outcome(
        comparison.after,
        sheet,
        result.new_key,
        desk.exam.scale,
        amendments_to(result.amendments, comparison.id),
      )
  }

  drafted = desk.draft_corrections(db).map(draft => draft.correction)
  amendments =
    desk.draft_amendments(db).map(draft => draft.change).filter(it => is_chosen(it.code()))
  Regrade(desk.exam, desk.candidates(db), drafted.filter(it => is_chosen(it.code())), amendments)
}
