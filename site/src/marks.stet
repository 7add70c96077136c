// The small views that show choices, scores, grades and corrections.
import ../../share/answer_key { Correction, KeyLine }
import ../../share/grading { Grade, Outcome, Scale, Score }
import ../../share/paper { Answer, Choice, answer_text, first_choices }
import ../../src/records { RequestState }

pub fn marks_text(score: Score) -> Text { "{score.marks} / {score.out_of}" }

pub view GradeBadge(outcome: Outcome) {
  if outcome.is_held {
    <span class="badge warning">"{outcome.grade.name} (held)"</span>
  } else {
    <span class="badge">{outcome.grade.name}</span>
  }
}

pub view QuestionName(number: Int, topic: Str) {
  <span>
    if topic.is_blank() { "Question {number}" } else { <strong>"{number}. "</strong>{topic} }
  </span>
}

pub view Bubble(choice: Choice, is_accepted: Bool) {
  <span
    class="bubble"
    class.accepted={is_accepted}
    role="img"
    aria-label="{choice.letter()}{if is_accepted { ", accepted" } else { "" }}"
  >
    {choice.letter()}
  </span>
}

pub view Errata(corrections: List<Correction>, are_drafts: Bool = false) {
  if corrections.is_empty() { return }
  <ul class="errata">
    for correction in corrections key correction.code() {
      title = if are_drafts { correction.title() } else { correction.published_title() }
      <li><strong>{title}</strong><p>{correction.reason}</p></li>
    }
  </ul>
}

pub view AnswerChange(was: Answer, now: Answer) {
  <span><del>{answer_text(was)}</del>" → "<strong>{answer_text(now)}</strong></span>
}

pub view RequestStatus(state: RequestState) {
  <span>
    match state {
      :open => <span class="badge primary">"Open"</span>
      :amended => <span class="badge success">"Amended"</span>
      :declined(_) => <span class="badge danger">"Declined"</span>
      :question_dropped => <span class="badge warning">"Question dropped"</span>
      :lapsed => <span class="badge">"Lapsed"</span>
      :cancelled => <span class="badge">"Cancelled"</span>
    }
    if state is :declined(reason) { " {reason}" }
  </span>
}

pub view KeyBubbles(line: KeyLine, choice_count: Int) {
  <span class="bubbles" class.dropped={line.is_dropped}>
    for choice in first_choices(choice_count) {
      <Bubble choice={choice} is_accepted={line.earned_by(choice) > 0}/>
    }
  </span>
}

pub view Boundaries(scale: Scale, reached: Grade? = none) {
  <ol class="boundaries" aria-label="Grade boundaries">
    for grade in scale key grade.name {
      <li aria-current={if reached == grade { "true" }}>
        <strong>{grade.name}</strong>" from {grade.from}%"
      </li>
    }
  </ol>
}
