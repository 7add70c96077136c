// What the ticked corrections would do, in figures, as a chart, and candidate by candidate.
import icons { Icon }
import extra/data_table
import extra/text_order
import ../../share/grading { Outcome }
import ../../src/regrade { Comparison, Effect, GradeCount, Regrade }
import ./marks { GradeBadge, marks_text }

pub view Figures(planned: Regrade) {
  down = planned.comparisons.count(it => it.effect is :down)

  <dl class="stats">
    <div><dt>"Go up"</dt><dd>"{planned.comparisons.count(it => it.effect is :up)}"</dd></div>
    if planned.release > 1 {
      <div>
        <dt>"Newly held"</dt><dd>"{planned.comparisons.count(it => it.effect is :held)}"</dd>
      </div>
    }

    // Only a grade that has yet to be released can go down.
    if planned.first_result_count > 0 { <div><dt>"Go down"</dt><dd>"{down}"</dd></div> }
    <div><dt>"Mean"</dt><dd>"{planned.mean_after}%"</dd><dd>"from {planned.mean_before}%"</dd></div>
  </dl>
}

pub view GradeChart(counts: List<GradeCount>) {
  live tallest = max(1, counts.map(count => max(count.before, count.after)).max() else 0)

  <section class="stack">
    <div class="row">
      <h2>"Candidates at each grade"</h2>
      <small class="legend before end">"Before"</small>
      <small class="legend after">"After"</small>
    </div>
    <ol class="grade-chart">
      for count in counts key count.grade.name {
        <li>
          <div class="pillars" role="img" aria-label="{count.before} before, {count.after} after">
            <div class="before" style.height="{count.before * 100 / @tallest}%">
              <span>"{count.before}"</span>
            </div>
            <div class="after" style.height="{count.after * 100 / @tallest}%">
              <span>"{count.after}"</span>
            </div>
          </div>
          <strong>{count.grade.name}</strong>
          <small class="muted">"from {count.grade.from}%"</small>
        </li>
      }
    </ol>
  </section>
}

pub view ComparisonTable(comparisons: List<Comparison>) {
  var shows_everyone = false
  live columns = [
    data_table.column("name", "Candidate", also_shows: ["email"]),
    data_table.column("before.score.marks", "Before"),
    data_table.column("after.score.marks", "After"),
    data_table.column("effect", "Grade"),
  ]
  live shown = by_name(comparisons.filter(it => @shows_everyone or it.effect is not :same))
  live table = data_table.table(@shown, it => it.id, @columns, default_sort: "effect")

  <section class="stack">
    <div class="row">
      <h2>
        if @shows_everyone { "Every candidate" } else { "Who would cross a boundary" }
      </h2>
      <label class="end">
        <input type="checkbox" role="switch" checked={edit @shows_everyone}/>
        "Show everyone"
      </label>
    </div>
    if @shows_everyone or not @table.shown_query.search.is_empty() {
      <data_table.Search table={@table}/>
    }
    <data_table.Table
      table={@table}
      label="Grades before and after"
      empty="Nobody would cross a boundary."
    >
      view cell(row, field) {
        match field {
          "name" => <div class="person">{row.name}<small class="muted">{row.email}</small></div>
          "before.score.marks" => <Standing outcome={row.before}/>
          "after.score.marks" => <Standing outcome={row.after}/>
          else => <EffectBadge effect={row.effect}/>
        }
      }
    </data_table.Table>
    if not @shown.is_empty() { <data_table.Footer table={@table}/> }
    if @shown.any(it => it.after.is_held) {
      <small class="muted">
        "A grade is held when the score falls below it after it's been released."
      </small>
    }
  </section>
}

// A table that sorted by a second column itself would number their headings.
fn by_name(take comparisons: List<Comparison>) -> List<Comparison> {
  text_order.sort_by(edit comparisons, it => it.name)
  comparisons
}

view Standing(outcome: Outcome) {
  <span class="standing">
    <small class="muted">"{marks_text(outcome.score)} "</small>
    "{outcome.score.percent()}% "
    <GradeBadge outcome={outcome}/>
  </span>
}

view EffectBadge(effect: Effect) {
  match effect {
    :up => <span class="badge success"><Icon name={icons.arrow_up}/>"Goes up"</span>
    :held => <span class="badge warning"><Icon name={icons.shield_check}/>"Held"</span>
    :down => <span class="badge danger"><Icon name={icons.arrow_down}/>"Goes down"</span>
    :same => <span class="muted">"No change"</span>
  }
}
