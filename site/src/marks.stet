// The small views that show choices, scores, grades and corrections.
import ../../share/answer_key { Correction }
import ../../share/grading { Outcome, Score }
import ../../share/paper { Choice }

pub fn marks_text(score: Score) -> Text { "{score.marks} / {score.out_of}" }

pub view GradeBadge(outcome: Outcome) {
  if outcome.is_held {
    <span class="badge warning">"{outcome.grade.name} (held)"</span>
  } else {
    <span class="badge">{outcome.grade.name}</span>
  }
}

pub view Bubble(choice: Choice, is_accepted: Bool) {
  <span
    class="bubble"
    class.accepted={is_accepted}
    role="img"
    aria-label="{choice.letter()}{if is_accepted { ", accepted" } else { "" }}"
  >
    {choice.letter()}
  </span>
}

pub view Errata(corrections: List<Correction>) {
  if corrections.is_empty() { return }
  <ul class="errata">
    for correction in corrections key correction.code() {
      <li><strong>{correction.title()}</strong><p>{correction.reason}</p></li>
    }
  </ul>
}
