// Previewing drafts, and publishing them with everyone's results.
part proofs/publishing

import calls { Seen }
import codec
import json { Json }
import sha256
import server/backend { Staff, Tx }
import server/private_rows { Private }
import ../share/amendment { Amendment, amendments_to, code_for }
import ../share/answer_key { Correction }
import ../share/grading { Scale }
import ../share/news { news_for }
import ../share/paper { Answer, Paper }
import ./access { Desk }
import ./candidate_mail
import ./plain_marking { is_in_step, is_key }
import ./rechecks
import ./records { Details, Exam, Release, Result, Sheet }
import ./regrade { Regrade }
import ./state { Amendments, Requests, Sheets, State, sheet_in }

// The page sends `fingerprint` back to publish, which shows what the chief was looking at.
pub data Preview { regrade: Regrade, obstacle: Text?, fingerprint: Text }

// What the next release would fix for good, whether or not it changes a figure in the preview.
// `exam` is none after the first release, and `sheets` are those that have no result.
data Unreleased { exam: UnreleasedExam?, sheets: List<UnreleasedSheet> }
data UnreleasedExam { details: Details, paper: Paper, scale: Scale }
data UnreleasedSheet { id: Text, answers: List<Answer> }

UnreleasedExam is Json
UnreleasedSheet is Json

// Tries every draft together, apart from those whose codes are in `left_out`.
export query preview(staff: Staff, db: State, exam_id: Text, left_out: List<Text>) -> Preview {
  claim if succeeds {
    any fixed: Unreleased {
      result.fingerprint == fingerprint_of(result.regrade, fixed)
        and covers_unreleased(fixed, db, exam_id)
        and is_saved(fixed, db, exam_id)
    }
  }

  claim if succeeds {
    every it: Correction {
      result.regrade.corrections.has(it)
        == (state.has_draft_correction(db.drafts, exam_id, it) and not left_out.has(it.code()))
    }
  }

  claim if succeeds {
    every id: Text {
      every made: Amendment {
        amendments_to(result.regrade.amendments, id).has(made)
          == (state.has_draft_amendment(db.amendments, exam_id, id, made)
            and not left_out.has(code_for(id, made.question)))
      }
    }
  }

  desk = access.desk(db, staff, exam_id)
  planned = plan(db, desk, code => not left_out.has(code))
  fingerprint = fingerprint_of(planned, unreleased(db, desk))
  Preview { obstacle: planned.obstacle(), fingerprint, regrade: planned }
}

const out_of_date =
  "The exam has changed since you previewed it, so nothing was published. Check the preview again."

export mutation publish(
  staff: Staff,
  edit db: State,
  edit tx: Tx,
  exam_id: Text,
  codes: List<Text>,
  fingerprint: Seen<Text>,
) {
  // What's released is a preview with the fingerprint that the chief sent, and so is all that the
  // release fixes.
  claim if succeeds {
    any shown: Regrade {
      any fixed: Unreleased {
        fingerprint_of(shown, fixed) == fingerprint.value
          and covers_unreleased(fixed, old db, exam_id)
          and is_saved(fixed, db, exam_id)
          and is_carried_out(shown, db, exam_id)
      }
    }
  }

  // It has every draft of this exam that the chief ticked, and nothing else.
  claim if succeeds {
    db.exams.row(exam_id)?.releases.last() is some(release) and every it: Correction {
      release.corrections.has(it)
        == (state.has_draft_correction(old db.drafts, exam_id, it) and codes.has(it.code()))
    }
  }

  claim if succeeds {
    every id: Text {
      if db.sheets.row((exam_id, id)) is not none {
        every made: Amendment {
          has_gained((old db).sheets.row((exam_id, id)), db.sheets.row((exam_id, id)), made)
            == (state.has_draft_amendment(old db.amendments, exam_id, id, made)
              and codes.has(code_for(id, made.question)))
        }
      }
    }
  }

  // It saves nothing on a sheet that it has no news for, so no sheet grows with others' releases.
  claim if succeeds and (old db).is_rightly_marked() {
    every id: Text {
      if not has_news_for(id, old db, exam_id, codes) {
        identical(db.sheets.row((exam_id, id)), (old db).sheets.row((exam_id, id)))
      }
    }
  }

  // These are for the proofs of the store's rules.
  claim state.edits_only_corrections_of(old db.drafts, db.drafts, exam_id)
  claim only_removes(old db.amendments, db.amendments, exam_id)
  claim state.only_closes(old db.requests, db.requests, exam_id)
  claim every key: (Text, Text) {
    key.0 == exam_id or identical(db.sheets.row(key), (old db).sheets.row(key))
  }

  claim if succeeds { state.leaves_nobody_out(old db, db) }
  claim if succeeds { state.gains_only_drafted(old db, db) }
  claim if succeeds and (old db).has_fitting_amendments() { db.has_fitting_amendments() }
  claim if succeeds and (old db).is_rightly_marked() and (old db).has_fitting_amendments() {
    db.is_rightly_marked()
  }

  claim if succeeds and (old db).has_questions_left() { db.has_questions_left() }

  access.check_is_chief(tx, "publish")
  desk = access.desk_to_edit(db, staff, tx, exam_id)
  planned = plan(db, desk, code => codes.has(code))
  proof plans_only_news(db, exam_id, codes, planned)
  fixed = unreleased(db, desk)
  prove covers_unreleased(fixed, db, exam_id)
  fingerprint.check_unchanged(fingerprint_of(planned, fixed), message: out_of_date)
  if planned.obstacle() is some(obstacle) { fail calls.invalid(obstacle) }

  var exam = copy desk.exam
  exam.releases.push(Release {
    corrections: planned.corrections,
    published_at: tx.now,
    chief_id: tx.user_id,
  })

  spec published = exam
  give_results(edit db.sheets, edit tx, desk, planned)
  prove every comparison in planned.comparisons {
    sheet_in(db.sheets.row((exam_id, comparison.id)))?.results.last()?.outcome == comparison.after
  } by {
    gives_what_was_shown(
      (old db).sheets.row((exam_id, comparison.id)),
      db.sheets.row((exam_id, comparison.id)),
      desk.exam,
      planned,
      comparison,
    )
  }

  remove_settled_corrections(edit db, desk, exam)
  remove_settled_amendments(edit db.amendments, exam_id, planned)
  close_settled_requests(edit db.requests, desk, planned)
  db.exams.put(exam_id, exam)
  prove is_carried_out(planned, db, exam_id) and is_saved(fixed, db, exam_id)
  proof release_keeps_rules(old db, db, exam_id, desk.exam, published, planned)
}

fn plan(db: State, desk: Desk, is_chosen: fn(Str) -> Bool) -> Regrade {
  claim every it: Correction {
    result.corrections.has(it)
      == (state.has_draft_correction(db.drafts, desk.exam_id, it) and is_chosen(it.code()))
  }

  claim every id: Text {
    every made: Amendment {
      amendments_to(result.amendments, id).has(made)
        == (state.has_draft_amendment(db.amendments, desk.exam_id, id, made)
          and is_chosen(code_for(id, made.question)))
    }
  }

  claim every comparison in result.comparisons {
    sheet_in(db.sheets.row((desk.exam_id, comparison.id))) is some(sheet)
      and plain_marking.is_next_outcome(
        comparison.after,
        sheet,
        result.new_key,
        desk.exam.scale,
        amendments_to(result.amendments, comparison.id),
      )
  }

  drafted = desk.draft_corrections(db).map(draft => draft.correction)
  amendments =
    desk.draft_amendments(db).map(draft => draft.change).filter(it => is_chosen(it.code()))
  Regrade(desk.exam, desk.candidates(db), drafted.filter(it => is_chosen(it.code())), amendments)
}

fn unreleased(db: State, desk: Desk) -> Unreleased {
  // A new field won't compile until it's listed here.
  Exam { details, paper: set_paper, scale, releases } = desk.exam
  waiting = desk.candidates(db).filter(it => not it.sheet.is_released())
  Unreleased {
    exam: if releases.is_empty() {
      UnreleasedExam { details, paper: set_paper, scale }
    } else {
      none
    },
    sheets: waiting.map(it => UnreleasedSheet { id: it.id, answers: it.sheet.original_answers }),
  }
}

// The sheets are hashed one at a time, since their JSON is several times their size.
fn fingerprint_of(planned: Regrade, fixed: Unreleased) -> Text {
  digest_of((digest_of(planned), digest_of(fixed.exam), fixed.sheets.map(it => digest_of(it))))
}

fn digest_of<T: Json>(value: T) -> Text { codec.hex(sha256.sha256(json.encode(value))) }

// Saves a result on each sheet that the release has news for, and mails its candidate. This marks
// by the very key that the preview did.
fn give_results(edit sheets: Sheets, edit tx: Tx, desk: Desk, planned: Regrade) {
  claim have_planned_results(old sheets, sheets, desk.exam_id, desk.exam, planned)

  corrects_key = not planned.corrections.is_empty()
  keys = sheets.all().under(desk.exam_id).keys()
  for done, key in keys {
    invariant every other: (Text, Text) {
      if keys[..done].has(other) {
        has_planned_result((old sheets).row(other), sheets.row(other), desk.exam, planned, other.1)
      } else {
        identical(sheets.row(other), (old sheets).row(other))
      }
    }

    stored = sheets.get(key) else panic("its key has just been listed")
    var sheet = desk.open(key, stored)
    prove identical(sheet_in((old sheets).row(key)), some(sheet))
    amendments = amendments_to(planned.amendments, key.1)
    outcome = sheet.outcome_under(planned.new_key, desk.exam.scale, amendments)
    news = news_for(not sheet.is_released(), not amendments.is_empty(), corrects_key)
    if news is some(it) { candidate_mail.tell(edit tx, desk, stored.owner, it) }

    // With no news, a rightly marked sheet already has this outcome, and saving it again would make
    // every sheet grow with every release. Comparing lets the claim hold for any sheet at all.
    if news is not none or sheet.results.last()?.outcome != outcome {
      sheet.results.reserve_exact(1)  // Every sheet is held until the change is saved.
      sheet.results.push(Result { release: planned.release, outcome, amendments })
      sheets.put(key, Private(stored.owner, sheet))
    }

    prove has_planned_result((old sheets).row(key), sheets.row(key), desk.exam, planned, key.1)
  }
}

// Those are the ones that were published, and any others about a question that was dropped.
fn remove_settled_corrections(edit db: State, desk: Desk, exam: Exam) {
  claim state.edits_only_corrections_of(old db.drafts, db.drafts, desk.exam_id)

  for draft in desk.draft_corrections(db) {
    if exam.objection_to(draft.correction.question, draft.correction.change) is not none {
      db.drafts.remove((desk.exam_id, draft.correction.code()))
    }
  }
}

fn remove_settled_amendments(edit drafts: Amendments, exam_id: Str, planned: Regrade) {
  claim only_removes(old drafts, drafts, exam_id)

  for it in planned.amendments { drafts.remove((exam_id, it.sheet_id, it.amendment.question)) }
  for key in drafts.all().under(exam_id).keys() {
    if planned.new_key[key.2 - 1].is_dropped { drafts.remove(key) }
  }
}

fn close_settled_requests(edit requests: Requests, desk: Desk, planned: Regrade) {
  claim state.only_closes(old requests, requests, desk.exam_id)

  for comparison in planned.comparisons {
    amendments = amendments_to(planned.amendments, comparison.id)
    rechecks.close_open(edit requests, desk, comparison.id, question => {
      if planned.new_key[question - 1].is_dropped { return :question_dropped }
      if amendments.any(it => it.question == question) { :amended } else { :open }
    })
  }
}

// Whether the exam's latest release has this preview's corrections, and left each of its
// candidates, and nobody else, with the outcome and the amendments that it showed.
spec fn is_carried_out(shown: Regrade, db: State, exam_id: Text) -> Bool {
  exam = db.exams.row(exam_id) else return false
  exam.releases.size == shown.release
    and exam.releases.last()?.corrections == shown.corrections
    and every comparison in shown.comparisons {
      amendments = amendments_to(shown.amendments, comparison.id)
      sheet_in(db.sheets.row((exam_id, comparison.id)))?.results.last() is some(given)
        and given.outcome == comparison.after
        and ((given.release == shown.release and given.amendments == amendments)
          or (shown.corrections.is_empty() and amendments.is_empty()))
    }
    and every id: Text {
      db.sheets.row((exam_id, id)) is none
        or any comparison in shown.comparisons { comparison.id == id }
    }
}

// Whether this is the sheet's first release, or has a correction, or amends the sheet.
spec fn has_news_for(id: Text, db: State, exam_id: Text, codes: [Text]) -> Bool {
  sheet_in(db.sheets.row((exam_id, id)))?.results.size == 0
    or any it: Correction {
      state.has_draft_correction(db.drafts, exam_id, it) and codes.has(it.code())
    }
    or any made: Amendment {
      state.has_draft_amendment(db.amendments, exam_id, id, made)
        and codes.has(code_for(id, made.question))
    }
}

spec fn has_gained(before: Private<Sheet>?, after: Private<Sheet>?, made: Amendment) -> Bool {
  (some(earlier), some(later)) = (sheet_in(before), sheet_in(after)) else return false
  any i in earlier.results.size..later.results.size { later.results[i].amendments.has(made) }
}

// Whether this has the exam, until its first release, and every sheet that has no result.
spec fn covers_unreleased(fixed: Unreleased, db: State, exam_id: Text) -> Bool {
  exam = db.exams.row(exam_id) else return false
  (exam.releases.size > 0 or fixed.exam is not none) and every id: Text {
    if sheet_in(db.sheets.row((exam_id, id)))?.results.size == 0 {
      any it in fixed.sheets { it.id == id }
    }
  }
}

spec fn is_saved(fixed: Unreleased, db: State, exam_id: Text) -> Bool {
  exam = db.exams.row(exam_id) else return false
  (fixed.exam is none
      or fixed.exam
        == UnreleasedExam { details: exam.details, paper: exam.paper, scale: exam.scale })
    and every it in fixed.sheets {
      sheet_in(db.sheets.row((exam_id, it.id)))?.original_answers == it.answers
    }
}
