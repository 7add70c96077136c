import ./answer_key { Correction, corrected }

const merit = Grade { name: "Merit", from: 70 }
const pass = Grade { name: "Pass", from: 50 }
const three_grades: Scale = [merit, pass, Grade { name: "Fail", from: 0 }]

test "a percentage is rounded once, to a tenth, and a half goes up" {
  expect percent(2, 3) == 66.7 and percent(1, 3) == 33.3
  expect percent(1, 16) == 6.3
  expect percent(0, 7) == 0 and percent(7, 7) == 100 and percent(0, 0) == 0

  // This is 69.9454%. Rounding to hundredths first would give 69.95, and then 70.0.
  expect percent(128, 183) == 69.9
}

test "a grade goes by the percentage that's shown" {
  expect outcome(three_grades, Score { marks: 7, out_of: 10 }, none).grade == merit
  expect outcome(three_grades, Score { marks: 1399, out_of: 2000 }, none).grade == merit
  expect outcome(three_grades, Score { marks: 128, out_of: 183 }, none).grade == pass
}

test "a released grade is held only while the score is below it" {
  (low, high) = (Score { marks: 6, out_of: 9 }, Score { marks: 7, out_of: 9 })
  expect outcome(three_grades, low, merit) == Outcome { score: low, grade: merit, is_held: true }
  expect outcome(three_grades, high, some(each(pass, merit)))
    == Outcome { score: high, grade: merit, is_held: false }
}

test "an accepted choice earns the question's marks, and a dropped question leaves the total" {
  key = [1, 2, 4].map(marks => KeyLine { accepted: [:a], marks })
  answers: List<Answer> = [some(:a), some(:b), none]
  accept = Correction { question: 2, change: :accept(:b), reason: "Both are right." }
  drop = Correction { question: 1, change: :drop, reason: "None is right." }
  expect score(key, answers) == Score { marks: 1, out_of: 7 }
  expect score(corrected(key, [accept]), answers) == Score { marks: 3, out_of: 7 }
  expect score(corrected(key, [accept, drop]), answers) == Score { marks: 2, out_of: 6 }
}
