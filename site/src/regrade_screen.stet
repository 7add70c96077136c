// The desk itself: tick some drafts, see whose grades would move, and publish.
import ../../share/amendment { codes_of }
import ../../src/account
import ../../src/amendments
import ../../src/drafts
import ../../src/publishing
import ./draft_card { AmendmentCard, CorrectionCard }
import ./exam_frame { ExamFrame }
import ./layout { Empty }
import ./preview { ComparisonTable, Figures, GradeChart }
import ./publish_button { PublishButton }

// The codes of the unticked drafts are in the address. So examiners don't disturb each other's
// trials, and can send each other a link to one.
view RegradeScreen(
  exam_id: Text,
  edit without: Text = "",
) at "/exams/{exam_id}/regrade" in ExamFrame {
  live me = await Server.account.me()
  live listed = await Server.drafts.list(exam_id)
  live to_amend = await Server.amendments.list(exam_id)
  live preview = await Server.publishing.preview(exam_id, codes_in(@without))
  live codes =
    codes_of(@listed.map(it => it.draft.correction), @to_amend.map(it => it.draft.change))
  live left_out = codes_in(@without)
  live ticked = @codes.filter(code => not @left_out.has(code))
  live is_previewed = @ticked == codes_of(@preview.regrade.corrections, @preview.regrade.amendments)

  fn tick(code: Str, is_ticked: Bool) {
    @without =
      @codes.filter(it => if it == code { not is_ticked } else { @left_out.has(it) }).join("-")
  }

  <div class="with-aside aside-first">
    <section class="card stack">
      <hgroup>
        <h2>"Drafts"</h2>
        <p>"Tick the ones to try together. Candidates can't see these."</p>
      </hgroup>
      if @codes.is_empty() {
        <Empty title="No drafts">
          "Start from " <a href="/exams/{exam_id}/questions">"the questions"</a> "."
        </Empty>
      }
      for item in @listed key item.draft.correction.code() {
        code = item.draft.correction.code()
        <CorrectionCard
          exam_id={exam_id}
          listed={item}
          is_ticked={not @left_out.has(code)}
          on.tick={tick(code, value)}
        />
      }
      for item in @to_amend key item.draft.change.code() {
        code = item.draft.change.code()
        <AmendmentCard
          exam_id={exam_id}
          listed={item}
          is_ticked={not @left_out.has(code)}
          on.tick={tick(code, value)}
        />
      }
      if @preview.obstacle is some(obstacle) { <p class="alert" role="status">{obstacle}</p> }
      if @me.role is :chief {
        <PublishButton exam_id={exam_id} preview={@preview} is_ready={@is_previewed}/>
      } else {
        <small class="muted">"A chief examiner publishes the drafts."</small>
      }
    </section>
    <div class="stack roomy">
      <Figures planned={@preview.regrade}/>
      <GradeChart counts={@preview.regrade.grades}/>
      <ComparisonTable comparisons={@preview.regrade.comparisons}/>
    </div>
  </div>
}

fn codes_in(text: Str) -> List<Text> { text.split('-').list().map(code => Text(code)) }
