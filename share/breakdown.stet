// The question-by-question account that a candidate gets of one release.
import fields
import ./amendment { Amendment }
import ./answer_key { Correction, KeyLine }
import ./grading { Grade, Outcome, Score }
import ./paper { Answer }

// One question, with the answer and what the key said, before a release and after it.
pub data Line {
  key number: Int,
  topic: Text,
  answer_before: Answer,
  answer: Answer,
  before: KeyLine,
  after: KeyLine,
}

pub Line is fields.Fields

// How one release changed a candidate's score. Their first is compared with the paper's own key,
// and has no grade before it.
pub data Breakdown {
  key release: Int,
  published_at: Moment,
  corrections: List<Correction>,
  amendments: List<Amendment>,
  score_before: Score,
  grade_before: Grade?,
  outcome: Outcome,
  lines: List<Line>,
}

pub fn Breakdown.has_changes(self) -> Bool {
  not (@corrections.is_empty() and @amendments.is_empty())
}
