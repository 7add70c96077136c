// The answer key, and how corrections change it.
import json { Json }
import ./paper { Answer, Choice, Marks, Paper }

pub type Change = accept(Choice) | drop

pub fn Change.describe(self) -> Text {
  match self {
    :accept(choice) => "also accept {choice.letter()}"
    :drop => "drop"
  }
}

pub type Reason = Text
  where not it.is_blank() and it.char_count() <= 500,
    "Tell the candidates why, in up to 500 characters."

// Questions are numbered from 1, as they are on the paper.
pub data Correction { question: Int, change: Change, reason: Reason }

pub Correction is Json

// This tells a correction from the others to the same exam, as in "7b" or "12drop".
pub fn Correction.code(self) -> Text {
  match @change {
    :accept(choice) => "{@question}{choice.name}"
    :drop => "{@question}drop"
  }
}

// Otherwise, unticking one draft could leave out another.
pub proof fn codes_differ(a: Correction, b: Correction) {
  claim (a.code() == b.code()) == (a.question == b.question and a.change == b.change)
}

// What a draft would do.
pub fn Correction.title(self) -> Text { "Question {@question}: {@change.describe()}" }

pub fn Correction.published_title(self) -> Text {
  match @change {
    :accept(choice) => "Question {@question}: {choice.letter()} was also accepted"
    :drop => "Question {@question} was dropped"
  }
}

// What the key says about one question.
pub data KeyLine { accepted: List<Choice>, marks: Marks, is_dropped: Bool = false }

pub type Key = List<KeyLine>

pub fn KeyLine.worth(self) -> Size {
  claim result == 0 or result == @marks
  claim (result == 0) == @is_dropped

  if @is_dropped { 0 } else { @marks }
}

pub fn KeyLine.earned_by(self, answer: Answer) -> Size {
  claim result == 0 or result == @marks
  claim (result > 0) == (not @is_dropped and answer is some(given) and @accepted.has(given))

  if answer is some(choice) and @accepted.has(choice) { @worth() } else { 0 }
}

fn KeyLine.apply(edit self, change: Change) {
  claim if change is :drop { @worth() == 0 }
  claim if change is :accept(added) { @earned_by(added) == old @worth() }

  match change {
    :accept(choice) => @accepted.push(choice)
    :drop => @is_dropped = true
  }
}

pub fn original_key(set_paper: Paper) -> Key {
  claim result.size == set_paper.questions.size

  // Every question counts for its marks, and accepts only the answer that it was set with.
  claim every i, question in set_paper.questions {
    result[i].marks == question.marks and not result[i].is_dropped and every choice: Choice {
      result[i].accepted.has(choice) == (choice == question.answer)
    }
  }

  set_paper.questions.map(question => KeyLine {
    accepted: [question.answer],
    marks: question.marks,
  })
}

pub fn corrected(key: [KeyLine], corrections: [Correction]) -> Key {
  claim result.size == key.size

  // Every correction takes effect, and nothing else does.
  claim every i in 0..key.size { is_corrected(result[i], key[i], i + 1, corrections) }

  // A correction touches only its own question.
  claim every i in 0..key.size {
    if corrections.all(it => it.question != i + 1) { result[i] == key[i] }
  }

  // Accepting another choice costs nobody a mark.
  claim if corrections.all(it => it.change is not :drop) {
    every i in 0..key.size { is_as_generous(result[i], key[i]) }
  }

  List.filled_by(key.size, i => corrected_line(key[i], i + 1, corrections))
}

fn corrected_line(original: KeyLine, question: Int, corrections: [Correction]) -> KeyLine {
  var line = original
  for correction in corrections {
    if correction.question == question { line.apply(correction.change) }
  }

  line
}

// Whether any of these corrections makes this change to this question.
pub spec fn makes(corrections: [Correction], question: Int, change: Change) -> Bool {
  any it in corrections { it.question == question and it.change == change }
}

spec fn is_corrected(
  line: KeyLine,
  earlier: KeyLine,
  question: Int,
  corrections: [Correction],
) -> Bool {
  line.marks == earlier.marks
    and line.is_dropped == (earlier.is_dropped or makes(corrections, question, :drop))
    and every choice: Choice {
      line.accepted.has(choice)
        == (earlier.accepted.has(choice) or makes(corrections, question, :accept(choice)))
    }
}

spec fn is_as_generous(line: KeyLine, earlier: KeyLine) -> Bool {
  line.worth() == earlier.worth()
    and every choice: Choice { line.earned_by(choice) >= earlier.earned_by(choice) }
}
