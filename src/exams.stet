// Setting up an exam: its title, its key and its grade boundaries.
import calls { Edit, Seen }
import codec
import sha256
import server/backend { Staff, Tx }
import ../share/answer_key { Key }
import ../share/grading { Grade, Scale }
import ../share/letters
import ../share/paper { ChoiceCount, Paper, Question, Questions }
import ./access { Desk }
import ./candidates
import ./records { Details, Exam }
import ./state { State }

pub data Overview {
  key id: Text,
  details: Details,
  question_count: Int,
  candidate_count: Int,
  draft_count: Int,
  open_request_count: Int,
  release_count: Int,
}

fn Overview.new(db: State, desk: Desk) -> Overview {
  Overview {
    id: desk.exam_id,
    details: desk.exam.details,
    question_count: desk.exam.paper.questions.size,
    candidate_count: db.sheets.count_under(desk.exam_id),
    draft_count: db.drafts.count_under(desk.exam_id) + db.amendments.count_under(desk.exam_id),
    open_request_count: db.requests.count_by(it => it.open_in_exam, desk.exam_id),
    release_count: desk.exam.releases.size,
  }
}

// The exam that was sat last comes first.
export query list(staff: Staff, db: State) -> List<Overview> {
  overviews = access.exam_ids(db, staff).map(id => Overview(db, access.desk(db, staff, id)))
  overviews.sorted_by(exam => exam.details.sat_on).reversed()
}

export query overview(staff: Staff, db: State, exam_id: Text) -> Overview {
  Overview(db, access.desk(db, staff, exam_id))
}

pub data Setup { paper: Paper, scale: Scale, current_key: Key }

export query setup(staff: Staff, db: State, exam_id: Text) -> Setup {
  desk = access.desk(db, staff, exam_id)
  Setup { paper: desk.exam.paper, scale: desk.exam.scale, current_key: desk.exam.key() }
}

fn usual_scale() -> Scale {
  [
    Grade { name: "A", from: 80 },
    Grade { name: "B", from: 70 },
    Grade { name: "C", from: 60 },
    Grade { name: "D", from: 50 },
    Grade { name: "F", from: 0 },
  ]
}

export mutation add(
  _: Staff,
  edit db: State,
  edit tx: Tx,
  details: Details,
  choice_count: ChoiceCount,
  key: Text,
) -> Text {
  exam_id = scrambled(tx.new_id())
  db.exams.insert(exam_id, Exam {
    details,
    paper: read_paper(key, choice_count),
    scale: usual_scale(),
  })

  exam_id
}

// Candidates see an exam's id. A plain one counts the server's changes, which would hint at drafts.
fn scrambled(id: Str) -> Text { codec.hex(sha256.sha256(id)).first_bytes(16) }

fn read_paper(key: Str, choice_count: ChoiceCount) -> Paper {
  answers = letters.read_answers(key, choice_count) catch e {
    fail calls.invalid(e.message, field: "key")
  }

  if answers.find(none) is some(i) {
    fail calls.invalid("Question {i + 1} needs an answer.", field: "key")
  }

  questions = Questions.of(answers.filter_map(answer => Question { answer: try answer }))
    else fail calls.invalid("Enter a letter for each of 1 to 500 questions.", field: "key")
  Paper { choice_count, questions }
}

export mutation set_details(
  staff: Staff,
  edit db: State,
  edit tx: Tx,
  exam_id: Text,
  change: Edit<Details>,
) -> Details {
  desk = access.desk_to_edit(db, staff, tx, exam_id)
  if desk.exam.is_released() {
    access.check_is_chief(tx, "change the title or date once results have been released")
  }

  details = change.over(desk.exam.details)
  db.exams.put(exam_id, Exam { ..desk.exam, details })
  details
}

export mutation set_paper(
  staff: Staff,
  edit db: State,
  edit tx: Tx,
  exam_id: Text,
  change: Edit<Paper>,
) -> Paper {
  claim if succeeds and (old db).is_rightly_marked() { db.is_rightly_marked() }

  desk = access.desk_to_edit(db, staff, tx, exam_id)
  check_not_released(desk.exam, "the key can only be changed by a correction")
  exam = Exam { ..desk.exam, paper: change.over(desk.exam.paper) }
  check_still_fits(db, desk, exam)
  db.exams.put(exam_id, exam)
  exam.paper
}

fn check_still_fits(db: State, desk: Desk, exam: Exam) {
  claim every id: Text {
    if succeeds and state.sheet_in(db.sheets.row((desk.exam_id, id))) is some(sheet) {
      exam.paper.fits(sheet.original_answers)
    }
  }

  if desk.candidates(db).first_where(it => not exam.paper.fits(it.sheet.original_answers))
      is some(misfit) {
    fail calls.invalid(
      "{misfit.sheet.name}'s answers wouldn't fit that paper. Remove the candidates whose answers don't fit, and enter them again afterward."
    )
  }

  for draft in desk.draft_corrections(db) {
    if exam.objection_to(draft.correction.question, draft.correction.change) is not none {
      fail calls.invalid("Withdraw the draft “{draft.correction.title()}” first.")
    }
  }
}

export mutation set_scale(
  staff: Staff,
  edit db: State,
  edit tx: Tx,
  exam_id: Text,
  change: Edit<Scale>,
) -> Scale {
  desk = access.desk_to_edit(db, staff, tx, exam_id)
  check_not_released(desk.exam, "the boundaries can't be changed")
  scale = change.over(desk.exam.scale)
  db.exams.put(exam_id, Exam { ..desk.exam, scale })
  scale
}

// This takes other examiners' drafts with it, so it's for a chief.
export mutation delete(staff: Staff, edit db: State, edit tx: Tx, seen: Seen<Overview>) {
  access.check_is_chief(tx, "delete an exam")
  desk = access.desk_to_edit(db, staff, tx, seen.value.id)
  check_not_released(desk.exam, "this exam can't be deleted")
  seen.check_unchanged(Overview(db, desk))
  db.exams.remove(desk.exam_id)
  for candidate in desk.candidates(db) {
    invariant state.edits_only_unreleased(old db.sheets, db.sheets, desk.exam_id)

    candidates.remove_sheet(edit db, desk, candidate.id)
  }

  for key in db.drafts.all().under(desk.exam_id).keys() {
    invariant state.edits_only_corrections_of(old db.drafts, db.drafts, desk.exam_id)

    db.drafts.remove(key)
  }
}

fn check_not_released(exam: Exam, consequence: Str) {
  if exam.is_released() {
    fail calls.invalid("Results have been released, so {consequence}.")
  }
}
