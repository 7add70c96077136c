// A candidate's requests for a recheck, and the controls that make and cancel one.
import locale
import extra/data_table
import widgets/dialog
import widgets/toasts
import ../../share/paper { answer_text }
import ../../src/records { Request }
import ../../src/requests { OwnRequest }
import ../../src/statement { Statement }
import ./answer_picker { AnswerPicker, Picked }
import ./marks { RequestStatus }

pub view OwnRequests(exam_id: Text, own: Statement, made: List<OwnRequest>) {
  var is_asking = false

  <section class="stack requests">
    <div class="row">
      <hgroup>
        <h2>"Rechecks"</h2>
        <p>"If a recorded answer isn't the one that you marked, the examiners can look again."</p>
      </hgroup>
      <button class="end" on.click={@is_asking = true}>"Request a recheck"</button>
    </div>
    if not made.is_empty() { <RequestTable exam_id={exam_id} made={made}/> }
  </section>
  if @is_asking {
    <RequestDialog exam_id={exam_id} own={own} on.close={@is_asking = false}/>
  }
}

view RequestTable(exam_id: Text, made: List<OwnRequest>) {
  live columns = [
    data_table.column("question", "Question", has_data: false),
    data_table.column("claimed", "You say you marked", has_data: false),
    data_table.column("asked_at", "Requested", has_data: false),
    data_table.column("state", "State", cell_class: "reason", has_data: false),
    data_table.actions_column("Actions", width: 96),
  ]
  live table = data_table.table(
    made,
    it => "{it.request.question} {it.request.asked_at}",
    @columns,
    data_table.Query { page_size: max(1, made.size) },
  )

  fn cancel(request: Request) {
    if await dialog.confirm(
      "Cancel your request about question {request.question}?",
      detail: "You can ask about it again, but can only cancel once for each question.",
      accept: "Cancel the request",
      decline: "Keep it",
      is_destructive: true,
    ) {
      await Server.requests.cancel(exam_id, request.question, request.asked_at)
    }
  }

  <data_table.Table table={@table} label="Your requests">
    view cell(row, field) {
      request = row.request

      match field {
        "question" => "Question {request.question}"
        "claimed" => <strong>{answer_text(request.claimed)}</strong>
        "asked_at" => "{locale.date_time(request.asked_at)}"
        "state" => <RequestStatus state={request.state}/>
        else => if row.may_cancel {
          <button
            class="small"
            aria-label="Cancel your request about question {request.question}"
            on.click={await cancel(request)}
          >
            "Cancel"
          </button>
        }
      }
    }
  </data_table.Table>
}

view RequestDialog(exam_id: Text, own: Statement, on.close) {
  var picked: Picked? = none

  fn send() {
    Picked { question, answer } = @picked else return
    await Server.requests.add(exam_id, question, answer)
    toasts.show("Your request is with the examiners.", kind: :success)
    await on.close()
  }

  <dialog.Dialog class="roomy" aria-label="New request" on.close={on.close()}>
    <form on.submit={await send()}>
      <hgroup>
        <h2>"Which answer was misread?"</h2>
        <p>
          "You can ask once for each question, or again if you cancel. A recheck can cost marks, but never lowers your grade."
        </p>
      </hgroup>
      <AnswerPicker sheet={own} prompt="I marked" picked={edit @picked}/>
      <footer>
        <button type="button" on.click={on.close()}>"Cancel"</button>
        <button class="primary" disabled={@picked is none}>"Send request"</button>
      </footer>
    </form>
  </dialog.Dialog>
}
