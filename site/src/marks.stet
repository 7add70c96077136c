// The small views that show scores and grades.
import ../../share/grading { Outcome, Score }

pub fn marks_text(score: Score) -> Text { "{score.marks} / {score.out_of}" }

pub view GradeBadge(outcome: Outcome) {
  if outcome.is_held {
    <span class="badge warning">"{outcome.grade.name} (held)"</span>
  } else {
    <span class="badge">{outcome.grade.name}</span>
  }
}
