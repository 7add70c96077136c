// What a set of corrections and amendments would do to each candidate. Nothing here is saved.
import fields
import json { Json }
import ../share/amendment { SheetAmendment, amendments_to }
import ../share/answer_key { Correction, Key }
import ../share/grading { Grade, Outcome, Percent, Score }
import ./access { Candidate }
import ./plain_marking { is_key }
import ./records { Exam, Release }

// `held` is for someone who would fall below a grade that they've been given, and so keeps it.
pub type Effect = down | held | up | same

pub fn effect(before: Outcome, after: Outcome) -> Effect {
  if after.grade.from > before.grade.from { return :up }
  if after.grade.from < before.grade.from { return :down }
  if after.is_held and not before.is_held { :held } else { :same }
}

// One candidate's standing, before the release and after it.
pub data Comparison {
  key id: Text,
  name: Text,
  email: Text,
  before: Outcome,
  after: Outcome,
  effect: Effect,
}

pub Comparison is fields.Fields

// How many candidates have a grade.
pub data GradeCount { grade: Grade, before: Int, after: Int }

pub data Regrade {
  release: Int,
  corrections: List<Correction>,
  amendments: List<SheetAmendment>,
  new_key: Key,
  comparisons: List<Comparison>,
  grades: List<GradeCount>,
  mean_before: Percent,
  mean_after: Percent,
  first_result_count: Int,
}

// The old name is kept in replies, so that a page that's already open can still read them.
pub Regrade is Json { comparisons as "moves" }

pub fn Regrade.new(
  exam: Exam,
  candidates: [Candidate],
  corrections: [Correction],
  amendments: [SheetAmendment] = [],
) -> Regrade {
  claim result.release == exam.releases.size + 1 and result.corrections == corrections
  claim identical(result.amendments[..], amendments)

  // The new key is the one that the exam will have once these corrections are released.
  claim every next: Release {
    if next.corrections == corrections {
      is_key(result.new_key, exam.paper, exam.releases + [next])
    }
  }

  // Each candidate is shown with what that key would give their amended answers.
  claim result.comparisons.size == candidates.size
  claim every i, comparison in result.comparisons {
    comparison.id == candidates[i].id
      and comparison.after == candidates[i].sheet.outcome_under(
        result.new_key,
        exam.scale,
        amendments_to(amendments, comparison.id),
      )
  }

  claim every i, comparison in result.comparisons {
    plain_marking.is_next_outcome(
      comparison.after,
      candidates[i].sheet,
      result.new_key,
      exam.scale,
      amendments_to(result.amendments, comparison.id),
    )
  }

  // They're shown as going up or down just when that differs from what the present key gives them.
  claim every i, comparison in result.comparisons {
    comparison.before == candidates[i].sheet.outcome_under(exam.key(), exam.scale)
      and (comparison.effect is :up) == (comparison.after.grade.from > comparison.before.grade.from)
      and (comparison.effect is :down)
        == (comparison.after.grade.from < comparison.before.grade.from)
  }

  old_key = exam.key()
  new_key = answer_key.corrected(old_key, corrections)
  comparisons = candidates.map(candidate => {
    Candidate { id, email, sheet } = candidate
    before = sheet.outcome_under(old_key, exam.scale)
    after = sheet.outcome_under(new_key, exam.scale, amendments_to(amendments, id))
    Comparison { id, name: sheet.name, email, before, after, effect: effect(before, after) }
  })

  Regrade {
    release: exam.releases.size + 1,
    corrections,
    amendments,
    new_key,
    grades: exam.scale.map(grade => count_with(grade, comparisons)),
    mean_before: mean(comparisons.map(it => it.before.score)),
    mean_after: mean(comparisons.map(it => it.after.score)),
    first_result_count: candidates.count(candidate => not candidate.sheet.is_released()),
    comparisons,
  }
}

fn count_with(grade: Grade, comparisons: [Comparison]) -> GradeCount {
  GradeCount {
    grade,
    before: comparisons.count(it => it.before.grade == grade),
    after: comparisons.count(it => it.after.grade == grade),
  }
}

// This goes back to the marks, since a mean of rounded percentages would be rounded twice.
pub fn mean(scores: [Score]) -> Percent {
  grading.percent(scores.sum(score => score.marks), scores.sum(score => score.out_of))
}

// The mean of 0.0% and 66.7% would be 33.4%.
expect mean([Score { marks: 0, out_of: 3 }, Score { marks: 2, out_of: 3 }]) == 33.3

// Says why this can't be published, or returns none if it can.
pub fn Regrade.obstacle(self) -> Text? {
  claim if result is none {
    any line in @new_key { not line.is_dropped }
  }

  if @comparisons.is_empty() { return "Enter the candidates' answers first." }
  if @corrections.is_empty() and @amendments.is_empty() and @first_result_count == 0 {
    return "There's nothing new to publish."
  }

  if @new_key.all(line => line.is_dropped) { return "At least one question has to count." }

  if @amendments.first_where(it => @new_key[it.amendment.question - 1].is_dropped) is some(moot) {
    return "One release can't both drop question {moot.amendment.question} and amend {moot.name}'s answer to it. Untick one."
  }

  clash = try @corrections.first_where(
    it => it.change is not :drop and @new_key[it.question - 1].is_dropped
  )
  "Question {clash.question} can't both be dropped and accept another choice. Untick one."
}
