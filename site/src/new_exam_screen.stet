// The form that adds an exam.
import router
import ../../share/paper { Choice }
import ../../src/exams
import ./layout { Field, Shell }

view NewExam() at "/new-exam" in Shell {
  <title>"Add an exam"</title>
  <h1>"Add an exam"</h1>
  <form
    class="card short-form"
    on.submit={
      exam_id = await Server.exams.add(form)
      router.push("/exams/{exam_id}/key")
    }
  >
    <Field label="Title" name="title" required autofocus/>
    <Field label="Sat on" name="sat_on" type="date" required/>
    <label>"Choices" <select name="choice_count" value="4"><ChoiceCountOptions/></select></label>
    <div>
      <label>
        "Answer key"
        <textarea
          name="key"
          aria-label="Answer key"
          class="letters"
          placeholder="BDACB CADBA"
          spellcheck="false"
          required
        ></textarea>
        <small>
          "The right letter for each question, in order. You can set marks and grade boundaries next."
        </small>
      </label>
    </div>
    <footer>
      <button type="button" on.click={router.push("/")}>"Cancel"</button>
      <button class="primary">"Add exam"</button>
    </footer>
  </form>
}

pub view ChoiceCountOptions() {
  for count in 2..=Choice.all.size {
    <option value="{count}">"A to {Choice.all[count - 1].letter()}"</option>
  }
}
