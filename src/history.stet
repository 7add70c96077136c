// What has been released, for the examiners.
import csv
import server/backend { Staff }
import ../share/amendment { SheetAmendment }
import ../share/answer_key { Correction }
import ../share/grading { Outcome, Percent }
import ./access { Candidate, PastMove }
import ./account
import ./records { Sheet }
import ./regrade
import ./state { State }
import ./statement { Statement, statement_for }

pub data PastRelease {
  key number: Int,
  published_at: Moment,
  chief: Text,
  corrections: List<Correction>,
  amendments: List<SheetAmendment>,
  result_count: Int,
  went_up: Int,
  newly_held: Int,
  mean: Percent,
}

// The newest comes first.
export query releases(staff: Staff, db: State, exam_id: Text) -> List<PastRelease> {
  desk = access.desk(db, staff, exam_id)
  candidates = desk.candidates(db)
  var past = List<PastRelease>()
  for i, release in reverse desk.exam.releases {
    number = i + 1
    outcomes = candidates.filter_map(it => outcome_at(it.sheet, number))
    effects = candidates.filter_map(
      it => regrade.effect(try outcome_at(it.sheet, number - 1), try outcome_at(it.sheet, number))
    )
    past.push(PastRelease {
      number,
      published_at: release.published_at,
      chief: account.name_of(db, release.chief_id),
      corrections: release.corrections,
      amendments: candidates.flat_map(candidate => amendments_at(candidate, number)),
      result_count: outcomes.size,
      went_up: effects.count(it => it is :up),
      newly_held: effects.count(it => it is :held),
      mean: regrade.mean(outcomes.map(it => it.score)),
    })
  }

  past
}

// Where the result is that stood once this release was out, if the sheet had one by then.
fn standing_at(sheet: Sheet, release: Int) -> Size? {
  Size.of(sheet.results.partition_point(it => it.release <= release) - 1)
}

fn outcome_at(sheet: Sheet, release: Int) -> Outcome? {
  sheet.results[try standing_at(sheet, release)].outcome
}

fn amendments_at(candidate: Candidate, release: Int) -> List<SheetAmendment> {
  i = standing_at(candidate.sheet, release) else return []
  given = candidate.sheet.results[i]
  if given.release != release or given.amendments.is_empty() { return [] }
  earlier = candidate.sheet.answers_after(i)
  given.amendments.map(made => candidate.describe(earlier, made))
}

// Each move of a released sheet to another address. The newest comes first.
export query moves(staff: Staff, db: State, exam_id: Text) -> List<PastMove> {
  access.desk(db, staff, exam_id).moves(db).reversed()
}

// What this candidate sees, which is none until they have a result.
export query statement_of(staff: Staff, db: State, exam_id: Text, id: Text) -> Statement? {
  desk = access.desk(db, staff, exam_id)
  statement_for(desk.exam, desk.candidate(db, id).sheet)
}

// Each candidate's result as of the latest release, as CSV.
export query spreadsheet(staff: Staff, db: State, exam_id: Text) -> Text {
  // A spreadsheet would take a grade such as 2:1 for a time, unless its column is one of words.
  var writer = csv.Writer.for_people(',', [:words, :words, :general, :general, :general, :words])
  writer.write_row(["Name", "Email", "Marks", "Out of", "Percent", "Grade", "Held", "Release"])
  desk = access.desk(db, staff, exam_id)
  for candidate in desk.candidates(db) {
    latest = candidate.sheet.results.last() else continue
    Outcome { score, grade, is_held } = latest.outcome
    writer.write_row([
      candidate.sheet.name, candidate.email, "{score.marks}", "{score.out_of}", "{score.percent()}",
      grade.name, if is_held { "yes" } else { "no" }, "{desk.exam.releases.size}",
    ])
  }

  writer.take_text()
}
