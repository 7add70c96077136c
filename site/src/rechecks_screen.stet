// The candidates' requests for a recheck, which examiners answer with an amendment or a refusal.
import locale
import extra/data_table
import widgets/dialog
import ../../share/paper { answer_text }
import ../../src/account
import ../../src/rechecks { ListedRecheck }
import ./amendment_dialog { AmendmentDialog }
import ./answer_picker { Picked }
import ./exam_frame { ExamFrame }
import ./marks { RequestStatus }

type OpenDialog = amending(ListedRecheck) | declining(ListedRecheck)

view RechecksScreen(exam_id: Text) at "/exams/{exam_id}/rechecks" in ExamFrame {
  live listed = await Server.rechecks.list(exam_id)
  live me = await Server.account.me()
  var opened: OpenDialog? = none

  <hgroup>
    <h2>"Requests for a recheck"</h2>
    <p>
      "To amend an answer with no request, start from "
      <a href="/exams/{exam_id}/candidates">"the candidates"</a> "."
    </p>
  </hgroup>
  <RecheckTable listed={@listed} is_chief={@me.role is :chief} on.open={@opened = value}/>

  match @opened {
    none => {}
    some(:amending(row)) => <AmendmentDialog
      exam_id={exam_id}
      sheet_id={row.recheck.sheet_id}
      name={row.name}
      requested={Picked {
        question: row.recheck.request.question,
        answer: row.recheck.request.claimed,
      }}
      on.close={@opened = none}
    />
    some(:declining(row)) => <DeclineDialog exam_id={exam_id} row={row} on.close={@opened = none}/>
  }
}

view RecheckTable(listed: List<ListedRecheck>, is_chief: Bool, on.open: OpenDialog) {
  live columns = [
    data_table.column("name", "Candidate", sortable: false),
    data_table.column("time", "Requested", has_data: false),
    data_table.column("question", "Question", has_data: false),
    data_table.column("present", "Present answer", has_data: false),
    data_table.column("claimed", "Claimed answer", has_data: false),
    data_table.column("state", "State", cell_class: "reason", has_data: false),
    data_table.actions_column("Actions", width: 168),
  ]
  live table = data_table.table(listed, it => it.recheck.id, @columns)

  <data_table.Table table={@table} label="Requests" empty="Nobody has asked for a recheck.">
    view cell(row, field) {
      request = row.recheck.request
      subject = "{row.name}'s question {request.question}"

      match field {
        "name" => <div class="person">
          "{row.name} "<small class="muted">{row.recheck.address}</small>
        </div>
        "time" => "{locale.date_time(request.asked_at)}"
        "question" => "{request.question}"
        "present" => "{answer_text(row.present)}"
        "claimed" => <strong>{answer_text(request.claimed)}</strong>
        "state" => <span>
          <RequestStatus state={request.state}/>
          if request.state is :open and row.has_draft_amendment {
            <small class="muted">" Amendment drafted"</small>
          }
        </span>
        else => if request.state is :open and not row.has_draft_amendment {
          <div class="row-buttons">
            <button class="small" aria-label="Amend {subject}" on.click={on.open(:amending(row))}>
              "Amend"
            </button>
            if is_chief {
              <button
                class="small"
                aria-label="Decline {subject}"
                on.click={on.open(:declining(row))}
              >
                "Decline"
              </button>
            }
          </div>
        }
      }
    }
  </data_table.Table>
  if not listed.is_empty() { <data_table.Footer table={@table}/> }
}

view DeclineDialog(exam_id: Text, row: ListedRecheck, on.close) {
  live request = row.recheck.request

  <dialog.Dialog class="roomy" aria-label="Decline a request" on.close={on.close()}>
    <form
      key={row.recheck.id}
      on.submit={
        await Server.rechecks.decline(exam_id, row.recheck.sheet_id, row.recheck.id, form)
        await on.close()
      }
    >
      <hgroup>
        <h2>"Decline {row.name}'s request?"</h2>
        <p>
          "Question {@request.question} is recorded as {answer_text(row.present)}, and they say it should be {answer_text(@request.claimed)}."
        </p>
      </hgroup>
      <div>
        <label>
          "Reason"
          <textarea name="reason" aria-label="Reason" required autofocus></textarea>
          <small>"They'll see this at once, and can't ask about that question again."</small>
        </label>
      </div>
      <footer>
        <button type="button" on.click={on.close()}>"Cancel"</button>
        <button class="primary">"Decline the request"</button>
      </footer>
    </form>
  </dialog.Dialog>
}
