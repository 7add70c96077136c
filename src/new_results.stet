// The results that a release gives.
part proofs/new_results

import server/backend { Tx }
import server/private_rows { Private }
import ../share/amendment { amendments_to }
import ../share/news { news_for }
import ./access { Desk }
import ./candidate_mail
import ./plain_marking
import ./records { Exam, Result, Sheet }
import ./regrade { Regrade }
import ./state { SheetKey, Sheets, sheet_in }

// Saves a result on each sheet that the release has news for, and mails its candidate. This marks
// by the very key that the preview did.
pub fn give_results(edit sheets: Sheets, edit tx: Tx, desk: Desk, planned: Regrade) {
  claim have_planned_results(old sheets, sheets, desk.exam_id, desk.exam, planned)

  corrects_key = not planned.corrections.is_empty()
  keys = sheets.all().under(desk.exam_id).keys()
  for done, key in keys {
    invariant every other: SheetKey {
      (_, other_id) = other
      if keys[..done].has(other) {
        has_planned_result((old sheets).row(other), sheets.row(other), desk.exam, planned, other_id)
      } else {
        identical(sheets.row(other), (old sheets).row(other))
      }
    }

    (exam_id, sheet_id) = key
    stored = sheets.get(key) else panic("its key has just been listed")
    var sheet = desk.open(exam_id, stored)
    prove identical(sheet_in((old sheets).row(key)), some(sheet))
    amendments = amendments_to(planned.amendments, sheet_id)
    outcome = sheet.outcome_under(planned.new_key, desk.exam.scale, amendments)
    news = news_for(not sheet.is_released(), not amendments.is_empty(), corrects_key)
    prove (news is none) == (sheet.results.size > 0 and amendments.is_empty() and not corrects_key)
    if news is some(it) { candidate_mail.tell(edit tx, desk, stored.owner, it) }

    // With no news, a rightly marked sheet already has this outcome, and saving it again would make
    // every sheet grow with every release. Comparing lets the claim hold for any sheet at all.
    if news is not none or sheet.results.last()?.outcome != outcome {
      sheet.results.reserve_exact(1)  // Every sheet is held until the change is saved.
      sheet.results.push(Result { release: planned.release, outcome, amendments })
      sheets.put(key, Private(stored.owner, sheet))
    }

    prove has_planned_result((old sheets).row(key), sheets.row(key), desk.exam, planned, sheet_id)
  }
}
