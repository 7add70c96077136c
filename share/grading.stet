// From answers to marks, from marks to a percentage, and from that to a grade.
import ./answer_key { KeyLine }
import ./paper { Answer }

pub type Tenths = Decimal(1)

pub type Percent = Tenths where 0 <= it <= 100, "Enter a percentage from 0 to 100."

// The only place where a percentage is rounded. It takes whole numbers, so nothing that has been
// rounded can be rounded again. A share of nothing is 0%.
pub fn percent(part: Size, whole: Size) -> Percent {
  require part <= whole

  // It's the nearest tenth to the exact share, and a half goes up.
  claim if whole > 0 { -whole < 2 * (result.units * whole - 1000 * part) <= whole }

  if whole == 0 { return 0 }
  Tenths.units(Int((2000 * i128(part) + whole) / (2 * i128(whole))))
}

pub data Score { marks: Size, out_of: Size } where marks <= out_of

pub fn Score.percent(self) -> Percent {
  // `outcome` and its claims both call this.
  claim if @out_of > 0 {
    -@out_of < 2 * (result.units * @out_of - 1000 * @marks) <= @out_of
  }

  percent(@marks, @out_of)
}

pub fn score(key: [KeyLine], answers: [Answer]) -> Score {
  require answers.size == key.size
  claim result.out_of == key.sum(line => line.worth())
  claim result.marks == range_list(0, key.size).sum(i => key[i].earned_by(answers[i]))

  var marks = 0, out_of = 0
  for i, line in key {
    marks += line.earned_by(answers[i])
    out_of += line.worth()
  }

  Score { marks, out_of }
}

pub type GradeName = Text
  where not it.is_blank() and it.char_count() <= 20, "Name the grade in up to 20 characters."

// `from` is the grade's boundary, so of two grades the better has the higher `from`.
pub data Grade { name: GradeName, from: Percent }

// An exam's grades, best first.
pub type Scale = List<Grade>
  where is_scale(it),
    "List 2 to 15 grades with different names, from the highest boundary down to one of 0%."

fn is_scale(grades: [Grade]) -> Bool {
  2 <= grades.size <= 15
    and grades[grades.size - 1].from == 0
    and every i in 1..grades.size { grades[i].from < grades[i - 1].from }
    and Set.of(grades.map(grade => grade.name.trim().lower_ascii())).size == grades.size
}

pub fn grade_for(scale: Scale, reached: Percent) -> Grade {
  // It's the best grade whose boundary has been reached.
  claim scale.has(result) and result.from <= reached
  claim every grade in scale {
    if grade.from <= reached { grade.from <= result.from }
  }

  scale.filter(grade => grade.from <= reached).max_by(grade => grade.from.units)
    else panic("the last boundary is 0%")
}

// `is_held` says that the grade is an earlier one, which is better than this score would earn.
pub data Outcome { score: Score, grade: Grade, is_held: Bool }

// `released` is the grade that the candidate has already been given, if any.
pub fn outcome(scale: Scale, new_score: Score, released: Grade?) -> Outcome {
  // No correction lowers a grade that has been released.
  claim if released is some(given) { result.grade.from >= given.from }

  // Nor does a released grade keep anyone from a better one.
  spec deserved = grade_for(scale, new_score.percent())
  claim result.score == new_score and result.grade.from >= deserved.from
  claim if result.is_held {
    released == result.grade and deserved.from < result.grade.from
  } else {
    result.grade == deserved
  }

  earned = grade_for(scale, new_score.percent())
  if released is some(grade) and grade.from > earned.from {
    Outcome { score: new_score, grade, is_held: true }
  } else {
    Outcome { score: new_score, grade: earned, is_held: false }
  }
}
