// The rows that the server saves about exams.
import fields
import json { Json }
import time
import server/private_rows { Private }
import server/store
import ../share/amendment { Amendment }
import ../share/answer_key { Change, Correction, Key, KeyLine, Reason, makes }
import ../share/grading { Grade, Outcome, Scale }
import ../share/paper { Answer, Paper, answer_text }
import ./plain_marking { answers_given, is_key, is_published, with_amendments }

pub type PersonName = Text
  where not it.is_blank() and it.char_count() <= 100, "Enter a name of up to 100 characters."

pub type Title = Text
  where not it.is_blank() and it.char_count() <= 120, "Enter a title of up to 120 characters."

pub data Details { title: Title, sat_on: time.Date }

// One publication of the key and the results. They're numbered from 1.
pub data Release { corrections: List<Correction>, published_at: Moment, chief_id: Text }

pub fn corrections_in(releases: [Release]) -> List<Correction> {
  claim every i: Size {
    every change: Change {
      makes(result, i + 1, change) == is_published(releases, i, change)
    }
  }

  releases.flat_map(it => it.corrections)
}

// No key is saved but the paper's, so a key can't disagree with the corrections that explain it.
pub data Exam { details: Details, paper: Paper, scale: Scale, releases: List<Release> = [] }

pub fn Exam.is_released(self) -> Bool { not @releases.is_empty() }

// The key as this release left it. That of release 0 is the paper's own.
pub fn Exam.key_at(self, release: Int) -> Key {
  claim is_key(result, @paper, @releases[..release])

  answer_key.corrected(answer_key.original_key(@paper), corrections_in(@releases[..release]))
}

pub fn Exam.key(self) -> Key {
  claim is_key(result, @paper, @releases)

  @key_at(@releases.size)
}

// Says why this change can't be made to the key, or returns none if it can.
pub fn Exam.objection_to(self, question: Int, change: Change) -> Text? {
  key = @key()
  if not (1 <= question <= key.size) { return "There's no question {question}." }
  line = key[question - 1]
  if line.is_dropped { return "Question {question} has already been dropped." }

  :accept(choice) = change else return none
  if Int(choice) >= @paper.choice_count {
    return "Question {question} has no choice {choice.letter()}."
  }

  if line.accepted.has(choice) {
    return "Question {question} already accepts {choice.letter()}."
  }

  none
}

// Says why this sheet can't be given this answer, or returns none if it can.
pub fn Exam.objection_to_answer(self, sheet: Sheet, question: Int, answer: Answer) -> Text? {
  claim (result is none)
    == (@paper.allows(question, answer)
      and not is_published(@releases, question - 1, :drop)
      and answers_given(sheet.original_answers, sheet.results)[question - 1] != answer)

  // A question can be dropped just if it exists and still counts.
  if @objection_to(question, :drop) is some(objection) { return objection }
  if not @paper.allows(question, answer) {
    return "Question {question} has no choice {answer_text(answer)}."
  }

  if sheet.answers()[question - 1] == answer {
    return "Question {question} is already recorded as {answer_text(answer)}."
  }

  none
}

pub fn amended(take answers: List<Answer>, amendments: [Amendment]) -> List<Answer> {
  claim result == with_amendments(old answers, amendments)

  for done, it in amendments {
    invariant answers == with_amendments(old answers, amendments[..done])

    answers[it.question - 1] = it.answer
  }

  answers
}

// What one release gave a candidate. Its amendments aren't in the Release, since what every
// candidate is sent is made from that.
pub data Result { release: Int, outcome: Outcome, amendments: List<Amendment> = [] }

// One candidate's answer sheet. It has a result from the first release since it was entered, and
// from each later one that corrected the key or amended it. Any other release leaves the last one
// standing, though earlier versions saved it again.
// No later answers are saved, so they can't disagree with the amendments that explain them.
pub data Sheet { name: PersonName, original_answers: List<Answer>, results: List<Result> = [] }

pub Sheet is store.Row { original_answers as "answers" }

// The answers as they stood when the sheet had this many results.
pub fn Sheet.answers_after(self, result_count: Size) -> List<Answer> {
  claim result == answers_given(@original_answers, @results[..result_count])

  var answers = @original_answers
  for i in 0..result_count {
    invariant answers == answers_given(@original_answers, @results[..i])

    answers = amended(answers, @results[i].amendments)
  }

  answers
}

pub fn Sheet.answers(self) -> List<Answer> { @answers_after(@results.size) }

pub fn Sheet.is_released(self) -> Bool { not @results.is_empty() }

pub fn Sheet.released_grade(self) -> Grade? {
  // The rules and the marking both call this, so only its own claim would notice a mistake in it.
  claim if @results.is_empty() {
    result is none
  } else {
    result == @results[@results.size - 1].outcome.grade
  }

  @results.last()?.outcome.grade
}

// What the candidate would be given if this key and these amendments were released now.
pub fn Sheet.outcome_under(
  self,
  key: [KeyLine],
  scale: Scale,
  amendments: [Amendment] = [],
) -> Outcome {
  claim plain_marking.is_next_outcome(result, self, key, scale, amendments)

  grading.outcome(scale, grading.score(key, amended(@answers(), amendments)), @released_grade())
}

pub type RequestState = open | amended | declined(Reason) | question_dropped | lapsed | cancelled

// A request to recheck one answer. `claimed` is what the candidate says that they marked. They're
// sent all of this, so it has no id, which would count the server's changes and hint at drafts.
pub data Request { question: Int, claimed: Answer, asked_at: Moment, state: RequestState }

pub Request is Json
pub Request is fields.Fields

pub type MoveReason = Text where not it.is_blank() and it.char_count() <= 500

// What only examiners may know of a move. The names and the grade are as they were at the time.
pub data MoveDetails {
  chief: PersonName,
  old_name: PersonName,
  new_name: PersonName,
  new_address: Text,
  grade: Grade,
  reason: MoveReason,
}

// One time that a released sheet left an address. Its id sorts after those of earlier moves, and
// the owner of its details is the chief who made it.
pub data SheetMove { id: Text, moved_at: Moment, details: Private<MoveDetails> }
