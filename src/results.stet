// A candidate's own results. Only these and requests.stet's exports tell a candidate about an exam.
import calls
import server/backend { User }
import ../share/grading { Outcome }
import ./access { Sitting, Withdrawal, may_know, may_see }
import ./plain_marking { is_in_step }
import ./records { Details }
import ./state { MoveKey, State }
import ./statement { Statement, statement_for }

pub data OwnResult { key exam_id: Text, details: Details, outcome: Outcome, is_corrected: Bool }

// The exam that was sat last comes first.
export query mine(user: User, db: State) -> List<OwnResult> {
  // Each released result is listed, with the outcome that they were last given.
  claim every it: Sitting {
    if may_see(db, user, it) and db.is_rightly_marked() { succeeds and lists(result, it) }
  }

  summarize(access.own_sittings(db, user))
}

fn summarize(sittings: [Sitting]) -> List<OwnResult> {
  claim every it in sittings {
    if it.sheet.results.size > 0 and is_in_step(it.sheet, it.exam) { lists(result, it) }
  }

  sittings.filter_map(summary).sorted_by(it => it.details.sat_on).reversed()
}

fn summary(sitting: Sitting) -> OwnResult? {
  claim if sitting.sheet.results.size > 0 and is_in_step(sitting.sheet, sitting.exam) {
    result is some(shown) and is_latest(shown, sitting)
  }

  own = try statement_for(sitting.exam, sitting.sheet)
  latest = own.breakdowns[0]
  OwnResult {
    exam_id: sitting.exam_id,
    details: own.details,
    outcome: latest.outcome,
    is_corrected: own.breakdowns.any(it => not it.corrections.is_empty()),
  }
}

// The refusal is the same whether the exam is unreleased, is someone else's or doesn't exist.
pub const no_result = "You have no result for that exam."

export query one(user: User, db: State, exam_id: Text) -> Statement {
  claim succeeds == any it: Sitting { it.exam_id == exam_id and may_see(db, user, it) }

  // It's the statement of their own sheet, with an account that adds up.
  claim every it: Sitting {
    if it.exam_id == exam_id and may_see(db, user, it) and db.is_rightly_marked() {
      succeeds
        and is_in_step(it.sheet, it.exam)
        and identical(statement_for(it.exam, it.sheet), some(result))
    }
  }

  own_statement(db, user, exam_id) else fail calls.not_found(no_result)
}

fn own_statement(db: State, user: User, exam_id: Str) -> Statement? {
  sitting = try access.own_sitting(db, user, exam_id)
  statement_for(sitting.exam, sitting.sheet)
}

// A notice for each released sheet that was taken from their address. The latest comes first.
export query withdrawn(user: User, db: State) -> List<Withdrawal> {
  claim succeeds and every it: Withdrawal {
    result.has(it) == any key: MoveKey { may_know(db, user, key, it) }
  }

  // Two sheets have a notice each, even if they read the same.
  claim succeeds and result.size == access.own_withdrawals(db, user).size

  notices = access.own_withdrawals(db, user).map(it => it.notice)
  prove every it in notices {
    any key: MoveKey { may_know(db, user, key, it) }
  }

  notices.sorted_by(it => it.withdrawn_on).reversed()
}

spec fn is_latest(shown: OwnResult, sitting: Sitting) -> Bool {
  shown.exam_id == sitting.exam_id and sitting.sheet.results.last()?.outcome == shown.outcome
}

spec fn lists(list: [OwnResult], sitting: Sitting) -> Bool {
  any shown in list { is_latest(shown, sitting) }
}
