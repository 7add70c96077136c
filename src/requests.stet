// A candidate's own requests for a recheck.
import calls
import server/backend { Tx, User }
import server/private_rows { Private }
import ../share/paper { Answer }
import ./access { may_follow }
import ./records { Request }
import ./results { no_result }
import ./state { RequestKey, State }

// The oldest comes first.
export query mine(user: User, db: State, exam_id: Text) -> List<Request> {
  claim succeeds and every it: Request {
    result.has(it) == any key: RequestKey { key.0 == exam_id and may_follow(db, user, key, it) }
  }

  access.own_requests(db, user, exam_id).map(it => it.1)
}

export mutation add(
  user: User,
  edit db: State,
  edit tx: Tx,
  exam_id: Text,
  question: Int,
  claimed: Answer,
) {
  (exam, own) =
    access.sheet_to_ask_about(db, user, tx, exam_id) else fail calls.not_found(no_result)
  if exam.objection_to_answer(own.sheet, question, claimed) is some(objection) {
    fail calls.invalid(objection)
  }

  earlier = access.own_requests(db, user, exam_id)
  if earlier.any(((_, it)) => it.question == question and it.state is not :lapsed) {
    fail calls.invalid("You've already asked about question {question}.")
  }

  request = Request { question, claimed, asked_at: tx.now, state: :open }
  db.requests.insert((exam_id, own.id, tx.new_id()), Private(own.email, request))
}
