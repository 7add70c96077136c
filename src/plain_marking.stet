// The key, the answers and the scores that a paper, a sheet and their releases call for. The claims
// judge the marking by this, so it must never call the code that builds any of those.
import ../share/amendment { Amendment }
import ../share/answer_key { Change, KeyLine, makes }
import ../share/grading { Outcome, Scale, Score }
import ../share/paper { Answer, Choice, Paper }
import ./records { Exam, Release, Result, Sheet }

// In this file, `i` is a question's position, so it's one less than its number.
pub spec fn is_published(releases: [Release], i: Size, change: Change) -> Bool {
  any release in releases { makes(release.corrections, i + 1, change) }
}

spec fn accepts(set_paper: Paper, releases: [Release], i: Size, choice: Choice) -> Bool {
  require i < set_paper.questions.size

  set_paper.questions[i].answer == choice or is_published(releases, i, :accept(choice))
}

pub spec fn is_key(key: [KeyLine], set_paper: Paper, releases: [Release]) -> Bool {
  key.size == set_paper.questions.size and every i, line in key {
    line.marks == set_paper.questions[i].marks
      and line.is_dropped == is_published(releases, i, :drop)
      and every choice: Choice {
        line.accepted.has(choice) == accepts(set_paper, releases, i, choice)
      }
  }
}

pub spec fn has_question_left(set_paper: Paper, releases: [Release]) -> Bool {
  any i in 0..set_paper.questions.size { not is_published(releases, i, :drop) }
}

// The original answers, with those that these results amended.
pub spec fn answers_given(original: [Answer], results: [Result]) -> [Answer] {
  claim result.size == original.size

  latest = results.last() else return original
  with_amendments(answers_given(original, results[..results.size - 1]), latest.amendments)
}

pub spec fn with_amendments(answers: [Answer], amendments: [Amendment]) -> [Answer] {
  claim result.size == answers.size

  latest = amendments.last() else return answers
  earlier = with_amendments(answers, amendments[..amendments.size - 1])
  range_list(0, earlier.size)
    .map(i => if latest.question == i + 1 { latest.answer } else { earlier[i] })
}

spec fn worth(set_paper: Paper, releases: [Release], i: Size) -> Int {
  require i < set_paper.questions.size

  if is_published(releases, i, :drop) { 0 } else { set_paper.questions[i].marks }
}

spec fn earned(set_paper: Paper, releases: [Release], i: Size, answer: Answer) -> Int {
  require i < set_paper.questions.size

  is_right = answer is some(choice) and accepts(set_paper, releases, i, choice)
  if is_right { worth(set_paper, releases, i) } else { 0 }
}

pub spec fn is_score(
  score: Score,
  answers: [Answer],
  set_paper: Paper,
  releases: [Release],
) -> Bool {
  opaque

  answers.size == set_paper.questions.size
    and score.marks
      == range_list(0, answers.size).sum(i => earned(set_paper, releases, i, answers[i]))
    and score.out_of == range_list(0, answers.size).sum(i => worth(set_paper, releases, i))
}

pub proof fn right_key_gives_right_score(
  key: [KeyLine],
  answers: [Answer],
  set_paper: Paper,
  releases: [Release],
) {
  require is_key(key, set_paper, releases)
  claim if answers.size == key.size {
    is_score(grading.score(key, answers), answers, set_paper, releases)
  }
}

// Whether this outcome is what a key gives a sheet that has these amendments too.
pub spec fn is_next_outcome(
  outcome: Outcome,
  sheet: Sheet,
  key: [KeyLine],
  scale: Scale,
  amendments: [Amendment],
) -> Bool {
  opaque

  answers = with_amendments(answers_given(sheet.original_answers, sheet.results), amendments)
  is_total(outcome.score, key, answers)
    and outcome == grading.outcome(scale, outcome.score, sheet.released_grade())
}

pub spec fn is_total(score: Score, key: [KeyLine], answers: [Answer]) -> Bool {
  opaque

  answers.size == key.size
    and score.marks == range_list(0, key.size).sum(i => key[i].earned_by(answers[i]))
    and score.out_of == key.sum(line => line.worth())
}

pub proof fn right_key_gives_right_total(
  score: Score,
  key: [KeyLine],
  answers: [Answer],
  set_paper: Paper,
  releases: [Release],
) {
  require is_key(key, set_paper, releases) and is_total(score, key, answers)
  claim is_score(score, answers, set_paper, releases)
}

// The release that gave a sheet the result after this one, or else the exam's next.
pub spec fn replaced_at(sheet: Sheet, exam: Exam, i: Size) -> Int {
  sheet.results.get(i + 1)?.release else exam.releases.size + 1
}

// Whether a sheet fits the paper, and each of its results is what that release earned it, and was
// replaced no later than the key was next corrected. One that's waiting for its first has none.
pub spec fn is_in_step(sheet: Sheet, exam: Exam) -> Bool {
  opaque

  has_room = sheet.results.size <= exam.releases.size
  exam.paper.fits(sheet.original_answers) and has_room and every i, given in sheet.results {
    answers = answers_given(sheet.original_answers, sheet.results[..i + 1])
    next = replaced_at(sheet, exam, i)
    1 <= given.release < next <= exam.releases.size + 1
      and every r in given.release..next - 1 { exam.releases[r].corrections.is_empty() }
      and given.amendments.all(it => exam.paper.allows(it.question, it.answer))
      and is_score(given.outcome.score, answers, exam.paper, exam.releases[..given.release])
      and given.outcome == grading.outcome(
        exam.scale,
        given.outcome.score,
        sheet.results[..i].last()?.outcome.grade,
      )
  }
}

// A sheet's name makes no difference, and nor do its answers until it has a result.
pub proof fn edit_stays_in_step(before: Sheet, after: Sheet, exam: Exam) {
  require identical(after.results, before.results)
  require identical(after.original_answers, before.original_answers)
    or (after.results.is_empty() and exam.paper.fits(after.original_answers))
  claim if is_in_step(before, exam) { is_in_step(after, exam) }
}

// For as long as a result stands, it's what every release's key gives the sheet.
pub proof fn standing_result_is_earned(sheet: Sheet, exam: Exam, i: Size, release: Int) {
  require is_in_step(sheet, exam) and i < sheet.results.size
  require sheet.results[i].release <= release < replaced_at(sheet, exam, i)

  spec given = sheet.results[i]
  spec answers = answers_given(sheet.original_answers, sheet.results[..i + 1])
  claim is_score(given.outcome.score, answers, exam.paper, exam.releases[..release])

  same_corrections_give_same_score(
    given.outcome.score,
    answers,
    exam.paper,
    exam.releases[..given.release],
    exam.releases[..release],
  )
}

pub proof fn no_correction_changes_no_outcome(sheet: Sheet, exam: Exam, i: Size) {
  require 1 <= i < sheet.results.size

  spec earlier = sheet.results[i - 1]
  spec later = sheet.results[i]
  spec is_uncorrected = is_in_step(sheet, exam)
    and exam.releases[later.release - 1].corrections.is_empty()
    and later.amendments.is_empty()
  claim if is_uncorrected { later.outcome == earlier.outcome }

  if is_uncorrected {
    same_corrections_give_same_score(
      later.outcome.score,
      answers_given(sheet.original_answers, sheet.results[..i]),
      exam.paper,
      exam.releases[..later.release],
      exam.releases[..earlier.release],
    )
  }
}

proof fn same_corrections_give_same_score(
  score: Score,
  answers: [Answer],
  set_paper: Paper,
  these: [Release],
  those: [Release],
) {
  require is_score(score, answers, set_paper, these)
  require every i: Size {
    every change: Change {
      is_published(these, i, change) == is_published(those, i, change)
    }
  }

  claim is_score(score, answers, set_paper, those)

  sum_same(
    range_list(0, answers.size),
    i => earned(set_paper, these, i, answers[i]),
    i => earned(set_paper, those, i, answers[i]),
  )
  sum_same(
    range_list(0, answers.size),
    i => worth(set_paper, these, i),
    i => worth(set_paper, those, i),
  )
}
