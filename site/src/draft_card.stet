// One draft correction, which can be ticked, reworded or withdrawn.
import calls
import drafts as unsaved_edits
import editing { Draft }
import widgets/dialog
import ../../share/answer_key { Correction }
import ../../src/drafts { ListedDraft }

pub view DraftCard(exam_id: Text, listed: ListedDraft, is_ticked: Bool, on.tick: Bool) {
  live correction = listed.draft.correction
  live title = @correction.title()
  live decision = calls.deciding_on(listed.draft)
  var is_rewording = false

  fn withdraw() {
    if await dialog.confirm("Withdraw “{@title}”?", accept: "Withdraw it", is_destructive: true) {
      await Server.drafts.withdraw(exam_id, @decision.seen)
    }
  }

  <div class="draft stack tight">
    <label>
      <input type="checkbox" checked={is_ticked} on.change={on.tick(checked)}/>
      <strong>{@title}</strong>
    </label>
    if @is_rewording {
      <ReasonForm exam_id={exam_id} correction={@correction} on.close={@is_rewording = false}/>
    } else {
      <p>{@correction.reason}</p>
      <div class="row">
        <small class="muted">{listed.author}</small>
        if listed.may_change {
          <button
            class="link small end"
            aria-label="Reword {@title}"
            on.click={@is_rewording = true}
          >
            "Reword"
          </button>
          <button class="link small" aria-label="Withdraw {@title}" on.click={await withdraw()}>
            "Withdraw"
          </button>
        }
      </div>
    }
  </div>
}

view ReasonForm(exam_id: Text, correction: Correction, on.close) {
  var draft = Draft.of(correction.reason)

  <form
    edits={edit @draft}
    key={correction.code()}
    on.submit={
      await Server.drafts.reword(exam_id, correction.code(), form)
      on.close()
    }
  >
    <div><textarea aria-label="Reason" value={edit @draft} required autofocus></textarea></div>
    <unsaved_edits.Autosave name="reason {correction.code()}"/>
    <footer>
      <button
        type="button"
        class="small"
        on.click={
          form.reset()
          on.close()
        }
      >
        "Cancel"
      </button>
      <button class="small">"Save"</button>
    </footer>
  </form>
}
