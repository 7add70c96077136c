// Amendments, which put right a released answer that was misread.
import fields
import json { Json }
import ./answer_key { Correction, Reason }
import ./paper { Answer, answer_text }

// It sets one answer on one sheet. Questions are numbered from 1, as they are on the paper.
pub data Amendment { question: Int, answer: Answer, reason: Reason }

pub Amendment is Json

// An amendment as examiners see it, with whose it is and the answer that it replaces.
pub data SheetAmendment {
  sheet_id: Text,
  name: Text,
  email: Text,
  was: Answer,
  amendment: Amendment,
}

pub SheetAmendment is Json
pub SheetAmendment is fields.Fields

// This tells a draft amendment from the exam's other drafts, as `Correction.code` does.
pub fn code_for(sheet_id: Str, question: Int) -> Text { "{question}.{sheet_id}" }

// Otherwise, unticking one draft could leave out another.
pub proof fn codes_differ(a: SheetAmendment, b: SheetAmendment, correction: Correction) {
  claim (a.code() == b.code())
    == (a.sheet_id == b.sheet_id and a.amendment.question == b.amendment.question)
  claim a.code() != correction.code()
}

pub fn SheetAmendment.code(self) -> Text { code_for(@sheet_id, @amendment.question) }

pub fn codes_of(corrections: [Correction], amendments: [SheetAmendment]) -> List<Text> {
  corrections.map(it => it.code()) + amendments.map(it => it.code())
}

pub fn SheetAmendment.title(self) -> Text {
  "{@name}, question {@amendment.question}: {answer_text(@was)} to {answer_text(@amendment.answer)}"
}

pub fn amendments_to(changes: [SheetAmendment], sheet_id: Str) -> List<Amendment> {
  // The preview, the release and their claims all call this.
  claim every made: Amendment {
    result.has(made) == any it in changes { it.sheet_id == sheet_id and it.amendment == made }
  }

  changes.filter(it => it.sheet_id == sheet_id).map(it => it.amendment)
}
