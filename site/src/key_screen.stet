// An exam's key and grade boundaries.
import calls
import router
import widgets/dialog
import ../../src/account
import ../../src/exams { Overview }
import ./exam_frame { ExamFrame }
import ./marks { Boundaries }
import ./released_key { ReleasedKey }
import ./setup_forms { DetailsForm, PaperForm, ScaleForm }

view KeyScreen(exam_id: Text) at "/exams/{exam_id}/key" in ExamFrame {
  live exam = await Server.exams.overview(exam_id)
  live me = await Server.account.me()
  live setup = await Server.exams.setup(exam_id)
  live is_released = @exam.release_count > 0

  <div class="with-aside">
    if @is_released {
      <ReleasedKey exam_id={exam_id} setup={@setup}/>
    } else {
      <PaperForm exam_id={exam_id} saved={@setup.paper}/>
    }
    <div class="stack">
      if @is_released {
        <section class="card stack">
          <h2>"Grade boundaries"</h2><Boundaries scale={@setup.scale}/>
        </section>
      } else {
        <ScaleForm exam_id={exam_id} saved={@setup.scale}/>
      }
      if @me.role is :chief or not @is_released {
        <DetailsForm exam={@exam}/>
      } else {
        <section class="card stack">
          <h2>"Details"</h2>
          <p class="muted">
            "Results have been released, so only a chief examiner can change the title or date. Candidates would see a change at once."
          </p>
        </section>
      }
      if @me.role is :chief and not @is_released { <DeleteButton exam={@exam}/> }
    </div>
  </div>
}

view DeleteButton(exam: Overview) {
  live decision = calls.deciding_on(exam)

  fn delete() {
    detail = "Its key, answers and draft corrections go with it."
    if await dialog.confirm(
      "Delete {exam.details.title}?",
      detail: detail,
      accept: "Delete",
      is_destructive: true,
    ) {
      await Server.exams.delete(@decision.seen)
      router.push("/")
    }
  }

  <button class="ghost danger" on.click={await delete()}>"Delete this exam"</button>
}
