// The forms that enter candidates' answers, and edit them.
import calls
import editing { Draft }
import uploads
import widgets/dialog
import widgets/toasts
import ../../src/candidates { Listed }
import ../../src/spreadsheets
import ./layout { Field }

const answers_hint = "Type a letter for each question, and a hyphen for a blank."

// This stays open, since answer sheets come in piles.
pub view AddCandidate(exam_id: Text, on.close) {
  <dialog.Dialog class="roomy" aria-label="New candidate" on.close={on.close()}>
    <form
      on.submit={
        await Server.candidates.add(exam_id, form)
        form.reset()
        toasts.show("Added. You can enter the next one.", kind: :success)
        Window.focus("candidate-name")
      }
    >
      <h2>"New candidate"</h2>
      <Field label="Name" id="candidate-name" name="name" required autofocus autocomplete="off"/>
      <Field label="Email" name="email" type="email" required autocomplete="off"/>
      <Field
        label="Answers"
        name="answers"
        class="letters"
        required
        autocomplete="off"
        spellcheck="false"
      />
      <small class="muted">{answers_hint}</small>
      <footer>
        <button type="button" on.click={on.close()}>"Done"</button>
        <button class="primary">"Add"</button>
      </footer>
    </form>
  </dialog.Dialog>
}

pub view EditCandidate(exam_id: Text, candidate: Listed, on.close) {
  var draft = Draft.of(candidate.entry)
  live is_moving =
    candidate.is_released and @draft.email.text().trim().lower_ascii() != candidate.entry.email

  <dialog.Dialog class="roomy" aria-label="Edit candidate" on.close={on.close()}>
    <form
      edits={edit @draft}
      key={candidate.id}
      on.submit={
        await Server.candidates.update(exam_id, candidate.id, form)
        on.close()
      }
    >
      <h2>"Edit candidate"</h2>
      <Field label="Name" value={edit @draft.name} required/>
      <Field label="Email" type="email" value={edit @draft.email} required/>
      <Field
        label="Answers"
        class="letters"
        value={edit @draft.answers}
        readonly={candidate.is_released}
        required
        spellcheck="false"
      />
      <small class="muted">
        if candidate.is_released {
          "Their result is out, so only an amendment can change an answer. Changing the address moves the result to it."
        } else {
          {answers_hint}
        }
      </small>
      if @is_moving {
        <Field label="Reason for the move" name="reason" required autocomplete="off"/>
        <small class="muted">
          "The move and its reason are kept for good. Only examiners see the reason."
        </small>
      }
      <footer>
        <button type="button" on.click={on.close()}>"Cancel"</button>
        <button class="primary">"Save"</button>
      </footer>
    </form>
  </dialog.Dialog>
}

pub view ImportCandidates(exam_id: Text, on.close) {
  var rows = ""

  fn load(files: [File]) {
    file = files.first() else return
    @rows = await Files.read_text(file)
      else fail calls.invalid("That file can't be read. Save it as CSV in UTF-8.")
  }

  <dialog.Dialog class="roomy" aria-label="Import candidates" on.close={on.close()}>
    <form
      on.submit={
        count = await Server.spreadsheets.enter(exam_id, @rows)
        toasts.show("Entered {count.with_noun("candidate", "candidates")}.", kind: :success)
        on.close()
      }
    >
      <h2>"Import candidates"</h2>
      <p class="muted">
        "Paste rows from a spreadsheet, or open a CSV file. Each row has a name, an email address, and then the answers, in one cell or in a cell each."
      </p>
      <div>
        <textarea
          name="rows"
          aria-label="Rows"
          class="letters pasted"
          placeholder="Ann Lee, ann@example.com, BDAC-CADBA"
          spellcheck="false"
          value={edit @rows}
        ></textarea>
      </div>
      <footer>
        <uploads.FileButton accept=".csv,.tsv,.txt" multiple={false} on.files={await load(value)}>
          "Open a file"
        </uploads.FileButton>
        <button type="button" class="end" on.click={on.close()}>"Cancel"</button>
        <button class="primary">"Import"</button>
      </footer>
    </form>
  </dialog.Dialog>
}
