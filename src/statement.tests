// This plays generated exams through the server, and compares a candidate's statement with a plain
// model that shares none of the marking code.
import server/scenarios
import ../share/answer_key { Change }
import ../share/letters
import ../share/paper { Choice }
import ./account { joined }
import ./candidates
import ./drafts
import ./main { play }
import ./quiz { empty_quiz }
import ./results
import ./scenes { entry_for }

// 0 to 3 are A to D. 4 is a blank as an answer, and a drop as a correction.
type Pick = Int where 0 <= it <= 4

// What each question of the quiz is worth, and which picks earn that.
data Model {
  worth: List<Int> = [1, 1, 2, 3, 3],
  right: List<List<Int>> = [[0], [1], [2], [3], [0]],
}

// Returns false if the server should refuse this correction.
fn Model.correct(edit self, question: Pick, pick: Pick) -> Bool {
  is_last = @worth[question] == @worth.sum()
  if @worth[question] == 0 or @right[question].has(pick) or (pick == 4 and is_last) { return false }
  if pick == 4 { @worth[question] = 0 } else { @right[question].push(pick) }
  true
}

fn Model.marks(self, picks: [Pick]) -> List<Int> {
  List.filled_by(5, i => if @right[i].has(picks[i]) { @worth[i] } else { 0 })
}

// No total of 10 or less gives a percentage that's rounded across a boundary.
fn Model.rank(self, picks: [Pick]) -> Int {
  [50, 70].count(boundary => 100 * @marks(picks).sum() >= boundary * @worth.sum())
}

test "a candidate has the best grade that any release earned them" (
  picks: [Pick; 5],
  steps: [(Pick, Pick); 5],
) with scenarios {
  set_time_limit(5m)
  play(() => {
    (exam, ann) = (empty_quiz(), joined("ann"))
    answers = picks.map(pick => if pick == 4 { none } else { some(Choice.all[pick]) })
    exam.chief.send(
      Server.candidates.add(exam.id, entry_for("Ann", letters.write_answers(answers)))
    )
    exam.publish()

    var model = Model {}, best = Model {}.rank(picks)
    for (question, pick) in steps {
      marks_before = model.marks(picks)
      if not model.correct(question, pick) { continue }
      change: Change = if pick == 4 { :drop } else { :accept(Choice.all[pick]) }
      exam.chief.send(Server.drafts.add(exam.id, question + 1, change, "It was wrong."))
      exam.publish()

      best = max(best, model.rank(picks))
      shown = ann.send(Server.results.one(exam.id)).breakdowns[0]
      expect shown.outcome.grade.name == ["Fail", "Pass", "Merit"][best]
      expect shown.outcome.is_held == (model.rank(picks) < best)
      expect shown.outcome.score
        == grading.Score { marks: model.marks(picks).sum(), out_of: model.worth.sum() }
      expect shown.score_before.marks == marks_before.sum()
      expect shown.lines.map(line => line.before.earned_by(line.answer)) == marks_before
      expect shown.lines.map(line => line.after.earned_by(line.answer)) == model.marks(picks)
    }
  })
}
