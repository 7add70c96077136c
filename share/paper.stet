// An exam paper, with the answers that it was set with.

pub type Choice = a | b | c | d | e | f | g | h

pub fn Choice.letter(self) -> Text { @name.upper_ascii() }

// What a candidate put for one question, which is none if they left it blank.
pub type Answer = Choice?

pub fn answer_text(answer: Answer) -> Text { answer?.letter() else "blank" }

pub type ChoiceCount = Int where 2 <= it <= 8, "A question has from 2 to 8 choices."
pub type Marks = Int where 1 <= it <= 100, "Give from 1 to 100 marks."
pub type Topic = Text where it.char_count() <= 200, "Keep this to 200 characters."

pub data Question { answer: Choice, marks: Marks = 1, topic: Topic = "" }

pub type Questions = List<Question>
  where 1 <= it.size <= 500, "A paper has from 1 to 500 questions."

pub data Paper { choice_count: ChoiceCount, questions: Questions }
  where questions.all(question => Int(question.answer) < choice_count),
    "An answer in the key isn't one of the paper's choices."

pub fn first_choices(count: Int) -> List<Choice> {
  Choice.all.filter(choice => Int(choice) < count)
}

// Whether these could be a candidate's answers to this paper.
pub fn Paper.fits(self, answers: [Answer]) -> Bool {
  // The rules and the mutations both call this, so only its own claim would notice a mistake in it.
  spec are_choices = every answer in answers {
    if answer is some(given) { Int(given) < @choice_count }
  }

  claim result == (answers.size == @questions.size and are_choices)

  answers.size == @questions.size
    and not answers.any(answer => answer is some(choice) and Int(choice) >= @choice_count)
}

// Whether this could be a candidate's answer to the question with this number.
pub fn Paper.allows(self, question: Int, answer: Answer) -> Bool {
  // As with `fits`, only its own claim would notice a mistake in this.
  spec is_choice = if answer is some(given) { Int(given) < @choice_count } else { true }
  claim result == (question > 0 and question - 1 < @questions.size and is_choice)

  1 <= question <= @questions.size and not (answer is some(choice) and Int(choice) >= @choice_count)
}
