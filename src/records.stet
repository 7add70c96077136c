// The rows that the server saves about exams.
import time
import ../share/answer_key { Change, Key, KeyLine }
import ../share/grading { Outcome, Scale }
import ../share/paper { Answer, Paper }

pub type PersonName = Text
  where not it.is_blank() and it.char_count() <= 100, "Enter a name of up to 100 characters."

pub type Title = Text
  where not it.is_blank() and it.char_count() <= 120, "Enter a title of up to 120 characters."

pub data Details { title: Title, sat_on: time.Date }

pub data Exam { details: Details, paper: Paper, scale: Scale }

pub fn Exam.key(self) -> Key { answer_key.original_key(@paper) }

// Says why this change can't be made to the key, or returns none if it can.
pub fn Exam.objection_to(self, question: Int, change: Change) -> Text? {
  key = @key()
  if not (1 <= question <= key.size) { return "There's no question {question}." }
  line = key[question - 1]
  if line.is_dropped { return "Question {question} has already been dropped." }

  :accept(choice) = change else return none
  if Int(choice) >= @paper.choice_count {
    return "Question {question} has no choice {choice.letter()}."
  }

  if line.accepted.has(choice) {
    return "Question {question} already accepts {choice.letter()}."
  }

  none
}

// One candidate's answer sheet.
pub data Sheet { name: PersonName, answers: List<Answer> }

// What the candidate would be given if this key were released now.
pub fn Sheet.outcome_under(self, key: [KeyLine], scale: Scale) -> Outcome {
  grading.outcome(scale, grading.score(key, @answers), none)
}
