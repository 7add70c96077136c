// The forms that edit an exam's title, key and grade boundaries.
import drafts { Autosave }
import editing { Draft }
import icons { Icon }
import widgets/toasts
import ../../share/grading { Scale }
import ../../share/paper { Paper, Question, first_choices }
import ../../src/exams { Overview }
import ./layout { Field }
import ./new_exam_screen { ChoiceCountOptions }

pub view DetailsForm(exam: Overview) {
  var draft = Draft.of(exam.details)

  <form
    class="card"
    edits={edit @draft}
    key={exam.id}
    on.submit={
      await Server.exams.set_details(exam.id, form)
      toasts.show("The details are saved.", kind: :success)
    }
  >
    <h2>"Details"</h2>
    <Autosave name="details"/>
    <Field label="Title" value={edit @draft.title} required/>
    <Field label="Sat on" type="date" value={edit @draft.sat_on} required/>
    <footer><button>"Save details"</button></footer>
  </form>
}

// Questions come and go only at the end, so that none changes its number.
pub view PaperForm(exam_id: Text, saved: Paper) {
  var draft = Draft.of(saved)
  live choice_count = @draft.choice_count.value() else saved.choice_count

  <form
    class="card"
    edits={edit @draft}
    key={exam_id}
    on.submit={
      await Server.exams.set_paper(exam_id, form)
      toasts.show("The key is saved.", kind: :success)
    }
  >
    <div class="row">
      <h2>"Answer key"</h2>
      <select class="end fitted" aria-label="Choices" value={edit @draft.choice_count}>
        <ChoiceCountOptions/>
      </select>
    </div>
    <Autosave name="answer key"/>
    <div class="stack tight">
      for i in 0..@draft.questions.size {
        <QuestionFields
          number={i + 1}
          choice_count={@choice_count}
          question={edit @draft.questions[i]}
        />
      }
    </div>
    <footer>
      <button
        type="button"
        class="ghost"
        on.click={@draft.questions.push(Draft.of(Question { answer: :a }))}
      >
        <Icon name={icons.plus}/>"Add a question"
      </button>
      // At the foot of a long paper this stays under the pointer, so a double click would remove
      // two questions. A new `key` would stop that too, but would take the focus from a keyboard.
      <button
        type="button"
        class="ghost"
        disabled={@draft.questions.size <= 1}
        on.click={if event.click_count <= 1 { _ = @draft.questions.pop() }}
      >
        <Icon name={icons.minus}/>"Remove the last"
      </button>
      <button class="primary end">"Save key"</button>
    </footer>
  </form>
}

// A browser groups radio buttons by their name, and not their role, to say where the arrow keys go.
view QuestionFields(number: Int, choice_count: Int, edit question: Draft<Question>) {
  <div class="question-fields">
    <strong class="number">"{number}"</strong>
    <div class="bubbles" role="radiogroup" aria-label="Answer to question {number}">
      for choice in first_choices(choice_count) {
        <label class="bubble">
          <input
            type="radio"
            name="answer-{number}"
            aria-label="{number}{choice.letter()}"
            value={choice}
            checked={edit @question.answer}
          />
          {choice.letter()}
        </label>
      }
    </div>
    <div class="topic">
      <input
        aria-label="Topic of question {number}"
        placeholder="Topic (optional)"
        value={edit @question.topic}
      />
    </div>
    <div class="amount">
      <div class="input">
        <input
          aria-label="Marks for question {number}"
          inputmode="numeric"
          value={edit @question.marks}
        />
        <span>
          if @question.marks.value() == 1 { "mark" } else { "marks" }
        </span>
      </div>
    </div>
  </div>
}

pub view ScaleForm(exam_id: Text, saved: Scale) {
  var draft = Draft.of(saved)

  <form
    class="card"
    edits={edit @draft}
    key={exam_id}
    on.submit={
      await Server.exams.set_scale(exam_id, form)
      toasts.show("The boundaries are saved.", kind: :success)
    }
  >
    <hgroup>
      <h2>"Grade boundaries"</h2>
      <p>"The least percentage for each grade, from the best down to 0%."</p>
    </hgroup>
    <Autosave name="grade boundaries"/>
    <div class="stack tight" tabindex="-1">
      for i in 0..@draft.size {
        <div class="grade-fields">
          <div><input aria-label="Name of grade {i + 1}" value={edit @draft[i].name}/></div>
          <div class="amount">
            <div class="input">
              <input
                aria-label="Boundary of grade {i + 1}"
                inputmode="decimal"
                value={edit @draft[i].from}
              />
              <span>"%"</span>
            </div>
          </div>
          // When a row goes, the next takes its place. The key makes this a new button then, so the
          // page drops the rest of a double click.
          <button
            key={@draft.size}
            type="button"
            class="ghost icon"
            aria-label="Remove grade {i + 1}"
            on.click={_ = @draft.remove(i)}
          >
            <Icon name={icons.x}/>
          </button>
        </div>
      }
    </div>
    <footer>
      <button type="button" class="ghost" on.click={_ = @draft.add()}>
        <Icon name={icons.plus}/>"Add a grade"
      </button>
      <button class="end">"Save boundaries"</button>
    </footer>
  </form>
}
