// The forms that enter one candidate's answers, and edit them.
import editing { Draft }
import widgets/dialog
import widgets/toasts
import ../../src/candidates { Listed }
import ./layout { Field }

const answers_hint = "Type a letter for each question, and a hyphen for a blank."

// This stays open, since answer sheets come in piles.
pub view AddCandidate(exam_id: Text, on.close) {
  <dialog.Dialog aria-label="New candidate" on.close={on.close()}>
    <form
      on.submit={
        await Server.candidates.add(exam_id, form)
        form.reset()
        toasts.show("Added. You can enter the next one.", kind: :success)
        Window.focus("candidate-name")
      }
    >
      <h2>"New candidate"</h2>
      <Field label="Name" id="candidate-name" name="name" required autofocus autocomplete="off"/>
      <Field label="Email" name="email" type="email" required autocomplete="off"/>
      <Field
        label="Answers"
        name="answers"
        class="letters"
        required
        autocomplete="off"
        spellcheck="false"
      />
      <small class="muted">{answers_hint}</small>
      <footer>
        <button type="button" on.click={on.close()}>"Done"</button>
        <button class="primary">"Add"</button>
      </footer>
    </form>
  </dialog.Dialog>
}

pub view EditCandidate(exam_id: Text, candidate: Listed, on.close) {
  var draft = Draft.of(candidate.entry)

  <dialog.Dialog aria-label="Edit candidate" on.close={on.close()}>
    <form
      edits={edit @draft}
      key={candidate.id}
      on.submit={
        await Server.candidates.update(exam_id, candidate.id, form)
        on.close()
      }
    >
      <h2>"Edit candidate"</h2>
      <Field label="Name" value={edit @draft.name} required/>
      <Field label="Email" type="email" value={edit @draft.email} required/>
      <Field
        label="Answers"
        class="letters"
        value={edit @draft.answers}
        required
        spellcheck="false"
      />
      <small class="muted">{answers_hint}</small>
      <footer>
        <button type="button" on.click={on.close()}>"Cancel"</button>
        <button class="primary">"Save"</button>
      </footer>
    </form>
  </dialog.Dialog>
}
