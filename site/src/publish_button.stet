// The chief's button, and the last look that they get before a release.
import calls { Seen }
import icons { Icon }
import widgets/dialog
import widgets/toasts
import ../../share/amendment { SheetAmendment, codes_of }
import ../../share/news { news_for }
import ../../src/publishing { Preview }
import ../../src/regrade { Regrade }
import ./marks { Errata }
import ./preview { Figures }

pub view PublishButton(exam_id: Text, preview: Preview, is_ready: Bool) {
  // This is a copy, so that nobody else's edit can change what the chief is agreeing to.
  var agreeing_to: Preview? = none

  <button
    class="primary"
    disabled={not is_ready or preview.obstacle is not none}
    on.click={@agreeing_to = preview}
  >
    <Icon name={icons.send}/>"Publish release {preview.regrade.release}"
  </button>
  if @agreeing_to is some(agreed) {
    <LastLook exam_id={exam_id} preview={agreed} on.close={@agreeing_to = none}/>
  }
}

view LastLook(exam_id: Text, preview: Preview, on.close) {
  live planned = preview.regrade
  live audience = count_with_news(@planned)

  fn publish() {
    codes = codes_of(@planned.corrections, @planned.amendments)

    // allow(unchecked-edit): This preview is a copy, which no refresh changes.
    await Server.publishing.publish(exam_id, codes, Seen.of(preview.fingerprint))
    toasts.show("The key and the results are published.", kind: :success)
    await on.close()
  }

  <dialog.AlertDialog class="roomy" aria-label="Publish this release?" on.close={on.close()}>
    <form on.submit={await publish()}>
      <h2>"Publish release {@planned.release}?"</h2>
      <p>
        "The key and the results go to {@audience.with_noun("candidate", "candidates")} together. This can't be undone."
        if @planned.release == 1 {
          " From then on, the boundaries are fixed. Only a correction can change the key, and only an amendment an answer."
        }
      </p>
      if @planned.corrections.is_empty() and @planned.amendments.is_empty() {
        <p>"It has no corrections."</p>
      } else {
        <Errata corrections={@planned.corrections} are_drafts={true}/>
        <AmendmentList changes={@planned.amendments}/>
        <Figures planned={@planned}/>
      }
      <footer>
        <button type="button" on.click={on.close()}>"Cancel"</button>
        <button class="primary">"Publish"</button>
      </footer>
    </form>
  </dialog.AlertDialog>
}

// A preview only counts the sheets that have no result, so this asks about each kind of sheet.
// Those can't be amended, so none is counted twice.
fn count_with_news(planned: Regrade) -> Int {
  first = planned.first_result_count
  amended = Set.of(planned.amendments.map(it => it.sheet_id)).size
  others = planned.comparisons.size - first - amended
  kinds: List<(Int, Bool, Bool)> = [
    (first, true, false),
    (amended, false, true),
    (others, false, false),
  ]
  kinds.sum(((count, is_first, is_amended)) => {
    if news_for(is_first, is_amended, not planned.corrections.is_empty()) is none {
      0
    } else {
      count
    }
  })
}

view AmendmentList(changes: List<SheetAmendment>) {
  if changes.is_empty() { return }
  <ul class="errata">
    for change in changes key change.code() {
      <li><strong>{change.title()}</strong><p>{change.amendment.reason}</p></li>
    }
  </ul>
}
