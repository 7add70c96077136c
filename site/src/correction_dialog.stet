// Trying a correction to one question, and saving it as a draft.
import widgets/dialog
import widgets/toasts
import ../../share/answer_key { Change, Reason }
import ../../src/drafts
import ../../src/questions { QuestionReport }
import ../../src/regrade { Comparison }

pub view CorrectionDialog(exam_id: Text, report: QuestionReport, on.close) {
  live others = report.shares.filter(share => not report.line.accepted.has(share.choice))
  var change: Change? = none

  fn save(reason: Reason) {
    chosen = @change else return
    await Server.drafts.add(exam_id, report.number, chosen, reason)
    toasts.show("Drafted. Candidates see nothing until it's published.", kind: :success)
    await on.close()
  }

  <dialog.Dialog class="roomy" aria-label="Draft a correction" on.close={on.close()}>
    // allow(unchecked-edit): This only adds. The key keeps a reason with its own question.
    <form key={report.number} on.submit={await save(form)}>
      <hgroup>
        <h2>"Correcting question {report.number}"</h2>
        <p>{report.topic}</p>
      </hgroup>
      <div class="row changes" role="group" aria-label="Correction">
        for share in @others key share.choice {
          <button
            type="button"
            aria-pressed={@change == Change.accept(share.choice)}
            on.click={@change = :accept(share.choice)}
          >
            "Also accept {share.choice.letter()}"
          </button>
        }
        <button type="button" aria-pressed={@change == Change.drop} on.click={@change = :drop}>
          "Drop the question"
        </button>
      </div>
      <div class="trial" role="status">
        if @change is some(change) {
          <Trial exam_id={exam_id} question={report.number} change={change}/>
        } else {
          <p class="muted">"Choose a correction to see whose grade it would move by itself."</p>
        }
      </div>
      <div>
        <label>
          "Reason"
          <textarea name="reason" aria-label="Reason" required></textarea>
          <small>"Candidates will read this once it's published."</small>
        </label>
      </div>
      <footer>
        <button type="button" on.click={on.close()}>"Cancel"</button>
        <button class="primary" disabled={@change is none}>"Save draft"</button>
      </footer>
    </form>
  </dialog.Dialog>
}

view Trial(exam_id: Text, question: Int, change: Change) {
  live found = Server.questions.try_change(exam_id, question, change)

  comparisons = @found else return

  if comparisons.is_empty() { <p>"Nobody would cross a boundary."</p> }
  <ul>
    <WhoWould fate="go up" comparisons={comparisons.filter(it => it.effect is :up)}/>
    <WhoWould
      fate="be held at their released grade"
      comparisons={comparisons.filter(it => it.effect is :held)}
    />
    <WhoWould fate="go down" comparisons={comparisons.filter(it => it.effect is :down)}/>
  </ul>
}

const most_names_shown = 4

view WhoWould(fate: Str, comparisons: List<Comparison>) {
  if comparisons.is_empty() { return }

  named = comparisons[..min(comparisons.size, most_names_shown)]

  <li>
    <strong>"{comparisons.size} would {fate}: "</strong>
    {named.map(it => it.name).join(", ")}
    if comparisons.size > named.size { " and {comparisons.size - named.size} more" }
  </li>
}
