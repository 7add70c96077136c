// Answers as examiners type them: a letter for each question, and a hyphen for a blank.
import ./paper { Answer, Choice }

// `message` is for the person who typed them.
pub data Unreadable { message: Text }

// Spaces and commas are only there to help the eye.
pub fn read_answers(text: Str, choice_count: Int) -> List<Answer> {
  claim if succeeds {
    every answer in result {
      if answer is some(given) { Int(given) < choice_count }
    }
  }

  var answers = List<Answer>()
  for character in text.chars {
    if character.is_space() or character == ',' { continue }
    choice = Choice.from_name("{character}".lower_ascii())
    if character != '-' and not (choice is some(found) and Int(found) < choice_count) {
      fail Unreadable {
        message: "Question {answers.size + 1} has “{character}”, which isn't one of the choices.",
      }
    }

    answers.push(choice)
  }

  answers
}

// Writes them in groups of five.
pub fn write_answers(answers: [Answer]) -> Text {
  answers.chunks(5).map(group => group.map(answer => answer?.letter() else "-").join("")).join(" ")
}

test "letters are read in either case, and a hyphen is a blank" {
  expect read_answers("a, B\n-d", 4) == [some(:a), some(:b), none, some(:d)]
  expect read_answers("AB E", 4) fails e
    and e.message == "Question 3 has “E”, which isn't one of the choices."
}

test "answers read back as they were written" (answers: List<Answer>) {
  expect read_answers(write_answers(answers), 8) == answers
}
