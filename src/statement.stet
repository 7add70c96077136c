// What a candidate is told about one exam. It's made only from what has been released.
import ../share/amendment { Amendment }
import ../share/answer_key { Change, makes }
import ../share/breakdown { Breakdown, Line }
import ../share/grading { Scale }
import ../share/paper { Answer }
import ./plain_marking {
  answers_given, is_in_step, is_key, is_published, is_score, right_key_gives_right_score,
  with_amendments,
}
import ./records { Details, Exam, Result, Sheet, amended, corrections_in }

// The newest breakdown comes first.
pub data Statement {
  details: Details,
  name: Text,
  scale: Scale,
  choice_count: Int,
  breakdowns: List<Breakdown>,
} where not breakdowns.is_empty()

// Returns none until the candidate has a result.
pub fn statement_for(exam: Exam, sheet: Sheet) -> Statement? {
  claim (result is none) == sheet.results.is_empty()

  // Each breakdown has the candidate's own answers and the key as its release left them, with that
  // release's amendments and the answers before those.
  claim if result is some(shown) {
    every it in shown.breakdowns {
      any i, given in sheet.results {
        earlier = answers_given(sheet.original_answers, sheet.results[..i])
        it.release == given.release and shows_answers_and_key(it, earlier, given.amendments, exam)
      }
    }
  }

  // Its marks add up to its two scores, which are the one that was given then and the one before.
  claim if result is some(shown) and is_in_step(sheet, exam) {
    every it in shown.breakdowns { adds_up(it) and shows_what_was_given(it, sheet, exam) }
  }

  // It compares that key with the one that they last had, and lists the corrections in between,
  // with their reasons.
  claim if result is some(shown) {
    every it in shown.breakdowns {
      any i, given in sheet.results {
        it.release == given.release
          and shows_changes_since(it, if i == 0 { 0 } else { sheet.results[i - 1].release }, exam)
      }
    }
  }

  // The first breakdown has the outcome that stands now.
  claim if result is some(shown) and is_in_step(sheet, exam) {
    sheet.results.last()?.outcome == shown.breakdowns[0].outcome
  }

  // No release that corrected or amended their result is left out.
  claim if result is some(shown) and is_in_step(sheet, exam) {
    every given in sheet.results { is_accounted_for(given, shown.breakdowns, exam) }
  }

  claim if result is some(shown) and is_in_step(sheet, exam) {
    shows_corrections(shown.breakdowns, exam, sheet.results[0].release, exam.releases.size)
  }

  // A release that was only for other sheets leaves no trace.
  claim if result is some(shown) {
    every it in shown.breakdowns {
      it.release == sheet.results[0].release or it.corrections.size + it.amendments.size > 0
    }
  }

  first = try sheet.results.first()
  var breakdowns: List<Breakdown> = [break_down(exam, sheet.original_answers, none, first)]
  for i in 1..sheet.results.size {
    // A release that's left out changed nothing, so the newest breakdown is still up to date.
    invariant if is_in_step(sheet, exam) { breakdowns[0].outcome == sheet.results[i - 1].outcome }
    invariant if is_in_step(sheet, exam) {
      every j in 0..i { is_accounted_for(sheet.results[j], breakdowns, exam) }
    }

    invariant if is_in_step(sheet, exam) {
      shows_corrections(breakdowns, exam, first.release, sheet.results[i - 1].release)
    }

    next = break_down(exam, sheet.answers_after(i), sheet.results[i - 1], sheet.results[i])
    proof plain_marking.no_correction_changes_no_outcome(sheet, exam, i)

    // Earlier versions also saved a result when a release was only for other sheets.
    if next.has_changes() { breakdowns.insert(0, next) }
  }

  Statement {
    details: exam.details,
    name: sheet.name,
    scale: exam.scale,
    choice_count: exam.paper.choice_count,
    breakdowns,
  }
}

// `earlier` has the answers as they were before this result's amendments.
fn break_down(exam: Exam, earlier: [Answer], previous: Result?, current: Result) -> Breakdown {
  claim result.release == current.release and result.outcome == current.outcome
  claim result.amendments == current.amendments
  claim shows_answers_and_key(result, earlier, current.amendments, exam)
  claim shows_changes_since(result, previous?.release else 0, exam)
  claim result.corrections.is_empty() == every r in (previous?.release else 0)..current.release {
    exam.releases[r].corrections.is_empty()
  }

  // Straight after the previous release, it has exactly its own release's corrections, with their
  // reasons.
  claim if previous?.release == current.release - 1 {
    result.corrections == exam.releases[current.release - 1].corrections
  }

  claim result.grade_before == previous?.outcome.grade
  claim is_score(
    result.score_before,
    earlier,
    exam.paper,
    exam.releases[..previous?.release else 0],
  )
  spec later = with_amendments(earlier, current.amendments)
  claim if is_score(current.outcome.score, later, exam.paper, exam.releases[..current.release]) {
    adds_up(result)
  }

  since = previous?.release else 0
  (before, after) = (exam.key_at(since), exam.key_at(current.release))
  answers = amended(earlier, current.amendments)
  proof right_key_gives_right_score(before, earlier, exam.paper, exam.releases[..since])
  proof right_key_gives_right_score(after, answers, exam.paper, exam.releases[..current.release])
  Breakdown {
    release: current.release,
    published_at: exam.releases[current.release - 1].published_at,
    corrections: corrections_in(exam.releases[since..current.release]),
    amendments: current.amendments,
    score_before: grading.score(before, earlier),
    grade_before: previous?.outcome.grade,
    outcome: current.outcome,
    lines: List.filled_by(answers.size, i => Line {
      number: i + 1,
      topic: exam.paper.questions[i].topic,
      answer_before: earlier[i],
      answer: answers[i],
      before: before[i],
      after: after[i],
    }),
  }
}

spec fn shows_answers_and_key(
  shown: Breakdown,
  earlier: [Answer],
  amendments: [Amendment],
  exam: Exam,
) -> Bool {
  opaque

  answers = with_amendments(earlier, amendments)
  1 <= shown.release <= exam.releases.size
    and shown.amendments == amendments
    and shown.lines.size == answers.size
    and is_key(shown.lines.map(line => line.after), exam.paper, exam.releases[..shown.release])
    and every i, line in shown.lines {
      line.number == i + 1 and line.answer_before == earlier[i] and line.answer == answers[i]
    }
}

spec fn shows_changes_since(shown: Breakdown, since: Int, exam: Exam) -> Bool {
  opaque

  0 <= since <= shown.release <= exam.releases.size
    and is_key(shown.lines.map(line => line.before), exam.paper, exam.releases[..since])
    and shown.corrections == exam.releases[since..shown.release].flat_map(it => it.corrections)
    and every i: Size {
      every change: Change {
        makes(shown.corrections, i + 1, change)
          == is_published(exam.releases[since..shown.release], i, change)
      }
    }
}

spec fn adds_up(shown: Breakdown) -> Bool {
  opaque

  shown.lines.sum(line => line.before.earned_by(line.answer_before)) == shown.score_before.marks
    and shown.lines.sum(line => line.before.worth()) == shown.score_before.out_of
    and shown.lines.sum(line => line.after.earned_by(line.answer)) == shown.outcome.score.marks
    and shown.lines.sum(line => line.after.worth()) == shown.outcome.score.out_of
}

spec fn shows_what_was_given(shown: Breakdown, sheet: Sheet, exam: Exam) -> Bool {
  any i, given in sheet.results {
    shown.release == given.release
      and shown.outcome == given.outcome
      and if i == 0 {
        shown.grade_before is none
          and is_score(shown.score_before, sheet.original_answers, exam.paper, [])
      } else {
        shown.score_before == sheet.results[i - 1].outcome.score
          and shown.grade_before == sheet.results[i - 1].outcome.grade
      }
  }
}

spec fn is_accounted_for(given: Result, breakdowns: [Breakdown], exam: Exam) -> Bool {
  (exam.releases.get(given.release - 1)?.corrections.size == 0 and given.amendments.is_empty())
    or breakdowns.count(it => it.release == given.release) > 0
}

// Whether each release that corrected the key, after `since` and up to `until`, has a breakdown.
spec fn shows_corrections(breakdowns: [Breakdown], exam: Exam, since: Int, until: Int) -> Bool {
  every r in since..until {
    exam.releases.get(r)?.corrections.size == 0 or breakdowns.count(it => it.release == r + 1) > 0
  }
}
