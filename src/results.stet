// A candidate's own results. These are the only queries about exams that a candidate can call.
import calls
import server/backend { User }
import ../share/grading { Outcome }
import ./access
import ./records { Details }
import ./state { State }
import ./statement { Statement, statement_for }

pub data OwnResult { key exam_id: Text, details: Details, outcome: Outcome, is_corrected: Bool }

// The exam that was sat last comes first.
export query mine(user: User, db: State) -> List<OwnResult> {
  found = access.exams_sat(db, user).filter_map(exam_id => {
    own = try own_statement(db, user, exam_id)
    latest = own.breakdowns[0]
    OwnResult {
      exam_id,
      details: own.details,
      outcome: latest.outcome,
      is_corrected: not latest.corrections.is_empty(),
    }
  })

  found.sorted_by(it => it.details.sat_on).reversed()
}

// The refusal is the same whether the exam is unreleased, is someone else's or doesn't exist.
export query one(user: User, db: State, exam_id: Text) -> Statement {
  own_statement(db, user, exam_id) else fail calls.not_found("You have no result for that exam.")
}

fn own_statement(db: State, user: User, exam_id: Str) -> Statement? {
  (exam, sheet) = try access.own_sheet(db, user, exam_id)
  statement_for(exam, sheet)
}
