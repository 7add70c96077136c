// How amendments change a candidate's answers.
import json { Json }
import ./answer_key { Reason }
import ./paper { Answer }

// It sets one answer on one sheet. Questions are numbered from 1, as they are on the paper.
pub data Amendment { question: Int, answer: Answer, reason: Reason }

pub Amendment is Json

pub fn amended(take answers: List<Answer>, amendments: [Amendment]) -> List<Answer> {
  for it in amendments { answers[it.question - 1] = it.answer }
  answers
}
