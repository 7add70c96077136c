// What a candidate is told about one exam. It's made only from what has been released.
import fields
import ../share/answer_key { Correction, KeyLine }
import ../share/grading { Grade, Outcome, Scale, Score }
import ../share/paper { Answer }
import ./records { Details, Exam, Result, Sheet }

// One question, with what the key said before a release and after it.
pub data Line { key number: Int, topic: Text, answer: Answer, before: KeyLine, after: KeyLine }

pub Line is fields.Fields

// How one release changed a candidate's score. Their first is compared with the paper's own key,
// and has no grade before it.
pub data Breakdown {
  key release: Int,
  published_at: Moment,
  corrections: List<Correction>,
  score_before: Score,
  grade_before: Grade?,
  outcome: Outcome,
  lines: List<Line>,
}

// The newest breakdown comes first.
pub data Statement {
  details: Details,
  name: Text,
  scale: Scale,
  choice_count: Int,
  breakdowns: List<Breakdown>,
} where not breakdowns.is_empty()

// Returns none until the candidate has a result.
pub fn statement_for(exam: Exam, sheet: Sheet) -> Statement? {
  claim if sheet.results.is_empty() { result is none }

  first = try sheet.results.first()
  var breakdowns: List<Breakdown> = [break_down(exam, sheet.answers, none, first)]
  for i in 1..sheet.results.size {
    next = break_down(exam, sheet.answers, sheet.results[i - 1], sheet.results[i])

    // A later release with no corrections was only for candidates who were entered late.
    if not next.corrections.is_empty() { breakdowns.insert(0, next) }
  }

  Statement {
    details: exam.details,
    name: sheet.name,
    scale: exam.scale,
    choice_count: exam.paper.choice_count,
    breakdowns,
  }
}

fn break_down(exam: Exam, answers: [Answer], previous: Result?, current: Result) -> Breakdown {
  since = previous?.release else 0
  (before, after) = (exam.key_at(since), exam.key_at(current.release))
  Breakdown {
    release: current.release,
    published_at: exam.releases[current.release - 1].published_at,
    corrections: exam.releases[since..current.release].flat_map(it => it.corrections),
    score_before: grading.score(before, answers),
    grade_before: previous?.outcome.grade,
    outcome: current.outcome,
    lines: List.filled_by(answers.size, i => Line {
      number: i + 1,
      topic: exam.paper.questions[i].topic,
      answer: answers[i],
      before: before[i],
      after: after[i],
    }),
  }
}
