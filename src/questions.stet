// How the candidates answered each question, which is where a faulty one shows.
import calls
import fields
import server/backend { Staff }
import ../share/answer_key { Change, Correction, KeyLine }
import ../share/grading { Percent }
import ../share/paper { Answer, Choice, first_choices }
import ./access
import ./regrade { Comparison, Regrade }
import ./state { State }

pub data Share { choice: Choice, percent: Percent }

pub data QuestionReport {
  key number: Int,
  topic: Text,
  line: KeyLine,
  shares: List<Share>,
  blank: Percent,
  right: Percent,
  doubt: Text?,
  drafted: List<Change>,
}

pub QuestionReport is fields.Fields

export query list(staff: Staff, db: State, exam_id: Text) -> List<QuestionReport> {
  desk = access.desk(db, staff, exam_id)
  (key, choices) = (desk.exam.key(), first_choices(desk.exam.paper.choice_count))
  drafts = desk.draft_corrections(db).map(draft => draft.correction)
  everyone = desk.candidates(db).map(candidate => candidate.sheet.answers())
  stronger = stronger_half(key, everyone)

  List.filled_by(key.size, i => {
    given = everyone.map(answers => answers[i])
    QuestionReport {
      number: i + 1,
      topic: desk.exam.paper.questions[i].topic,
      line: key[i],
      shares: choices.map(choice => Share { choice, percent: share_giving(choice, given) }),
      blank: share_giving(none, given),
      right: grading.percent(count_right(key[i], given), given.size),
      doubt: doubt_about(key[i], choices, given, stronger.map(answers => answers[i])),
      drafted: drafts.filter(draft => draft.question == i + 1).map(draft => draft.change),
    }
  })
}

// Who would cross a boundary if this were the only correction.
export query try_change(
  staff: Staff,
  db: State,
  exam_id: Text,
  question: Int,
  change: Change,
) -> List<Comparison> {
  desk = access.desk(db, staff, exam_id)
  if desk.exam.objection_to(question, change) is some(objection) { fail calls.invalid(objection) }
  trial = Correction { question, change, reason: "This is only a trial." }
  Regrade(desk.exam, desk.candidates(db), [trial]).comparisons.filter(it => it.effect is not :same)
}

fn share_giving(answer: Answer, given: [Answer]) -> Percent {
  grading.percent(given.count(it => it == answer), given.size)
}

fn count_right(line: KeyLine, given: [Answer]) -> Size {
  given.count(answer => answer is some(choice) and line.accepted.has(choice))
}

// Those who tie with the last of that half are in it too.
fn stronger_half(key: [KeyLine], everyone: [List<Answer>]) -> List<List<Answer>> {
  marks = everyone.map(answers => grading.score(key, answers).marks).sorted()
  least = marks.get(marks.size / 2) else return []
  everyone.filter(answers => grading.score(key, answers).marks >= least)
}

// With fewer candidates, chance would put most questions in doubt.
const least_to_judge_by = 10

fn doubt_about(line: KeyLine, choices: [Choice], given: [Answer], by_stronger: [Answer]) -> Text? {
  if line.is_dropped or given.size < least_to_judge_by { return none }

  wrong = choices.filter(choice => not line.accepted.has(choice))
  rival = try wrong.max_by(choice => by_stronger.count(answer => answer == choice))

  // Two right answers split the stronger candidates, and seldom evenly.
  if 2 * by_stronger.count(answer => answer == rival) >= max(1, count_right(line, by_stronger)) {
    return "Many of the stronger candidates chose {rival.letter()}."
  }

  if count_right(line, given) * choices.size < given.size * line.accepted.size {
    return "Fewer were right than would be by guessing."
  }

  none
}
