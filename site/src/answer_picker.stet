// Picking one of a released sheet's questions, and another answer to it.
import ../../share/paper { Answer, answer_text, first_choices }
import ../../src/statement { Statement }

pub data Picked { question: Int, answer: Answer }

pub view AnswerPicker(sheet: Statement, prompt: Str, edit picked: Picked?) {
  var question: Int? = @picked?.question
  live lines = sheet.breakdowns[0].lines.filter(line => not line.after.is_dropped)
  live answers: List<Answer> =
    first_choices(sheet.choice_count).map(choice => some(choice)) + [none]

  <label>
    "Question"
    <select aria-label="Question number" value={edit @question} on.change={@picked = none}>
      <option value="">"Choose a question"</option>
      for line in @lines {
        <option value="{line.number}">
          "Question {line.number}, recorded as {answer_text(line.answer)}"
        </option>
      }
    </select>
  </label>

  line = @lines.first_where(it => it.number == @question) else return

  <div class="row changes" role="group" aria-label={prompt}>
    <span>{prompt}</span>
    for answer in @answers key answer_text(answer) {
      option = Picked { question: line.number, answer }
      <button
        type="button"
        disabled={answer == line.answer}
        aria-pressed={@picked == option}
        on.click={@picked = option}
      >
        {answer?.letter() else "Blank"}
      </button>
    }
  </div>
}
