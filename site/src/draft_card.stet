// One draft correction or amendment, which can be ticked, reworded or withdrawn.
import calls
import drafts as unsaved_edits
import editing { Draft }
import widgets/dialog
import ../../share/amendment { SheetAmendment }
import ../../share/answer_key { Correction, Reason }
import ../../src/amendments { ListedAmendment }
import ../../src/drafts { ListedCorrection }

pub view CorrectionCard(exam_id: Text, listed: ListedCorrection, is_ticked: Bool, on.tick: Bool) {
  live decision = calls.deciding_on(listed.draft)

  <DraftCard
    exam_id={exam_id}
    proposal={:correction(listed.draft.correction)}
    author={listed.author}
    may_change={listed.may_change}
    is_ticked={is_ticked}
    on.tick={on.tick(value)}
    on.withdraw={await Server.drafts.withdraw(exam_id, @decision.seen)}
  />
}

pub view AmendmentCard(exam_id: Text, listed: ListedAmendment, is_ticked: Bool, on.tick: Bool) {
  live decision = calls.deciding_on(listed.draft)

  <DraftCard
    exam_id={exam_id}
    proposal={:amendment(listed.draft.change)}
    author={listed.author}
    may_change={listed.may_change}
    is_ticked={is_ticked}
    on.tick={on.tick(value)}
    on.withdraw={await Server.amendments.withdraw(exam_id, @decision.seen)}
  />
}

type Proposal = correction(Correction) | amendment(SheetAmendment)

fn Proposal.code(self) -> Text {
  match self {
    :correction(it) => it.code()
    :amendment(it) => it.code()
  }
}

fn Proposal.title(self) -> Text {
  match self {
    :correction(it) => it.title()
    :amendment(it) => it.title()
  }
}

fn Proposal.reason(self) -> Reason {
  match self {
    :correction(it) => it.reason
    :amendment(it) => it.amendment.reason
  }
}

view DraftCard(
  exam_id: Text,
  proposal: Proposal,
  author: Text,
  may_change: Bool,
  is_ticked: Bool,
  on.tick: Bool,
  on.withdraw,
) {
  live title = proposal.title()
  var is_rewording = false

  fn withdraw() {
    if await dialog.confirm("Withdraw “{@title}”?", accept: "Withdraw it", is_destructive: true) {
      await on.withdraw()
    }
  }

  <div class="draft stack tight">
    <label>
      <input type="checkbox" checked={is_ticked} on.change={on.tick(checked)}/>
      <strong>{@title}</strong>
    </label>
    // Two candidates may have the same name.
    if proposal is :amendment(change) { <div><small class="muted">{change.email}</small></div> }
    if @is_rewording {
      <ReasonForm exam_id={exam_id} proposal={proposal} on.close={@is_rewording = false}/>
    } else {
      <p>{proposal.reason()}</p>
      <div class="row">
        <small class="muted">{author}</small>
        if may_change {
          <button
            class="link small end"
            aria-label="Reword {@title}"
            on.click={@is_rewording = true}
          >
            "Reword"
          </button>
          <button class="link small" aria-label="Withdraw {@title}" on.click={await withdraw()}>
            "Withdraw"
          </button>
        }
      </div>
    }
  </div>
}

view ReasonForm(exam_id: Text, proposal: Proposal, on.close) {
  var draft = Draft.of(proposal.reason())

  <form
    edits={edit @draft}
    key={proposal.code()}
    on.submit={
      match proposal {
        :correction(it) => await Server.drafts.reword(exam_id, it.code(), form)
        :amendment(it) =>
          await Server.amendments.reword(exam_id, it.sheet_id, it.amendment.question, form)
      }
      on.close()
    }
  >
    <div><textarea aria-label="Reason" value={edit @draft} required autofocus></textarea></div>
    <unsaved_edits.Autosave name="reason {proposal.code()}"/>
    <footer>
      <button
        type="button"
        class="small"
        on.click={
          form.reset()
          on.close()
        }
      >
        "Cancel"
      </button>
      <button class="small">"Save"</button>
    </footer>
  </form>
}
