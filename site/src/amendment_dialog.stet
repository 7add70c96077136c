// Drafting an amendment to one answer on a released sheet.
import widgets/dialog
import widgets/toasts
import ../../share/answer_key { Reason }
import ../../src/amendments
import ../../src/history
import ./answer_picker { AnswerPicker, Picked }

pub view AmendmentDialog(
  exam_id: Text,
  sheet_id: Text,
  name: Text,
  requested: Picked? = none,
  on.close,
) {
  live found = Server.history.statement_of(exam_id, sheet_id)
  var picked: Picked? = requested

  fn save(reason: Reason) {
    Picked { question, answer } = @picked else return
    await Server.amendments.add(exam_id, sheet_id, question, answer, reason)
    toasts.show("Drafted. The candidate sees nothing until it's published.", kind: :success)
    await on.close()
  }

  <dialog.Dialog class="roomy" aria-label="Draft an amendment" on.close={on.close()}>
    // allow(unchecked-edit): This only adds. The key keeps a reason with its own sheet.
    <form key={sheet_id} on.submit={await save(form)}>
      <h2>"Amending {name}'s sheet"</h2>
      if @found is some(some(sheet)) {
        <AnswerPicker sheet={sheet} prompt="Change it to" picked={edit @picked}/>
      }
      <div>
        <label>
          "Reason"
          <textarea name="reason" aria-label="Reason" required></textarea>
          <small>"The candidate will read this once it's published."</small>
        </label>
      </div>
      <footer>
        <button type="button" on.click={on.close()}>"Cancel"</button>
        <button class="primary" disabled={@picked is none}>"Save draft"</button>
      </footer>
    </form>
  </dialog.Dialog>
}
