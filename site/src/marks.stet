// The small views that show choices, scores and grades.
import ../../share/grading { Outcome, Score }
import ../../share/paper { Choice }

pub fn marks_text(score: Score) -> Text { "{score.marks} / {score.out_of}" }

pub view GradeBadge(outcome: Outcome) {
  if outcome.is_held {
    <span class="badge warning">"{outcome.grade.name} (held)"</span>
  } else {
    <span class="badge">{outcome.grade.name}</span>
  }
}

pub view Bubble(choice: Choice, is_accepted: Bool) {
  <span
    class="bubble"
    class.accepted={is_accepted}
    role="img"
    aria-label="{choice.letter()}{if is_accepted { ", accepted" } else { "" }}"
  >
    {choice.letter()}
  </span>
}
