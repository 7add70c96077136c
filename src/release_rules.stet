// What the rules ask of an exam or a sheet that has changed. A row is none before it's added, and
// after it's removed. These don't call `is_released`, so that they'd catch a mistake in it.
import ../share/answer_key { KeyLine }
import ../share/grading { Grade, Outcome }
import ../share/paper { Answer, Paper }
import ./plain_marking { is_in_step }
import ./records { Exam, Sheet }

pub fn release_count(exam: Exam?) -> Int { exam?.releases.size else 0 }

pub fn result_count(sheet: Sheet?) -> Int { sheet?.results.size else 0 }

pub fn keeps_grade(before: Sheet?, after: Sheet?) -> Bool {
  released = before?.released_grade() else return true
  after?.released_grade() is some(grade) and grade.from >= released.from
}

pub fn keeps_exams_past(before: Exam?, after: Exam?) -> Bool {
  earlier = before else return true
  if earlier.releases.is_empty() { return true }

  later = after else return false
  later.paper == earlier.paper
    and later.scale == earlier.scale
    and later.releases.size >= earlier.releases.size
    and later.releases[..earlier.releases.size] == earlier.releases
}

pub fn keeps_sheets_past(before: Sheet?, after: Sheet?) -> Bool {
  earlier = before else return true
  if earlier.results.is_empty() { return true }

  later = after else return false
  later.original_answers == earlier.original_answers
    and later.results.size >= earlier.results.size
    and later.results[..earlier.results.size] == earlier.results
}

pub fn fits_paper(sheet: Sheet, set_paper: Paper) -> Bool {
  set_paper.fits(sheet.original_answers)
    and sheet.results.all(
      given => given.amendments.all(it => set_paper.allows(it.question, it.answer))
    )
}

// Whether a sheet now has the result that `key`, the exam's latest, gives it, and has gained no
// other.
pub fn has_latest_result(before: Sheet?, after: Sheet?, exam: Exam, key: [KeyLine]) -> Bool {
  (some(earlier), some(later)) = (before, after) else return false
  latest = later.results.last() else return false
  if not fits_paper(later, exam.paper) { return false }
  outcome =
    grading.outcome(exam.scale, grading.score(key, later.answers()), earlier.released_grade())
  if latest.outcome != outcome { return false }
  if latest.release == exam.releases.size {
    later.results[..later.results.size - 1] == earlier.results
  } else {
    later.results == earlier.results and exam.releases.last()?.corrections.size == 0
  }
}

pub fn has_right_results(sheet: Sheet, exam: Exam) -> Bool {
  claim if result { is_in_step(sheet, exam) }

  if sheet.results.size > exam.releases.size or not fits_paper(sheet, exam.paper) { return false }
  every i, given in sheet.results {
    next = sheet.results.get(i + 1)?.release else exam.releases.size + 1
    1 <= given.release < next <= exam.releases.size + 1
      and exam.releases[given.release..next - 1].all(it => it.corrections.is_empty())
      and given.outcome == outcome_at(
        exam,
        given.release,
        sheet.answers_after(i + 1),
        sheet.results[..i].last()?.outcome.grade,
      )
  }
}

fn outcome_at(exam: Exam, release: Int, answers: [Answer], released: Grade?) -> Outcome {
  claim plain_marking.is_score(result.score, answers, exam.paper, exam.releases[..release])
  claim result == grading.outcome(exam.scale, result.score, released)

  key = exam.key_at(release)
  proof plain_marking.right_key_gives_right_score(
    key,
    answers,
    exam.paper,
    exam.releases[..release],
  )
  grading.outcome(exam.scale, grading.score(key, answers), released)
}
