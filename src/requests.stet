// A candidate's own requests for a recheck.
import calls
import fields
import server/backend { Tx, User }
import server/private_rows { Private }
import ../share/paper { Answer }
import ./access { may_follow }
import ./records { Request }
import ./results { no_result }
import ./state { RequestKey, State }

pub data OwnRequest { request: Request, may_cancel: Bool }

pub OwnRequest is fields.Fields

// The oldest comes first.
export query mine(user: User, db: State, exam_id: Text) -> List<OwnRequest> {
  claim succeeds and every it: Request {
    result.any(listed => listed.request == it)
      == any key: RequestKey { key.0 == exam_id and may_follow(db, user, key, it) }
  }

  own = access.own_requests(db, user, exam_id)
  own.map(((_, request)) => OwnRequest { request, may_cancel: may_cancel(own, request) })
}

export mutation add(
  user: User,
  edit db: State,
  edit tx: Tx,
  exam_id: Text,
  question: Int,
  claimed: Answer,
) {
  // It's refused only by this check, which secrecy.stet proves to give nothing away.
  claim check_may_ask.calls.size == 1
  claim after check_may_ask(_, _, _, _, _) returned _ { succeeds }

  check_may_ask(db, user, exam_id, question, claimed)
  (sheet_id, address) = access.sheet_to_ask_about(db, user, tx, exam_id)
  request = Request { question, claimed, asked_at: tx.now, state: :open }
  db.requests.insert((exam_id, sheet_id, tx.new_id()), Private(address, request))
}

pub fn check_may_ask(db: State, user: User, exam_id: Str, question: Int, claimed: Answer) {
  own = access.own_sitting(db, user, exam_id) else fail calls.not_found(no_result)
  if own.exam.objection_to_answer(own.sheet, question, claimed) is some(objection) {
    fail calls.invalid(objection)
  }

  earlier = access.own_requests(db, user, exam_id)
  if earlier.any(((_, it)) => it.question == question and it.state is not :lapsed | :cancelled) {
    fail calls.invalid("You've already asked about question {question}.")
  }
}

// A candidate is sent no id, so the question and the time say which request they mean. This needs
// no `Seen`, since whatever changes a request also closes it.
export mutation cancel(
  user: User,
  edit db: State,
  edit tx: Tx,
  exam_id: Text,
  question: Int,
  asked_at: Moment,
) {
  // It's refused only by this search, which secrecy.stet proves to give nothing away.
  claim request_to_cancel.calls.size == 1
  claim after request_to_cancel(_, _, _, _, _) returned _ { succeeds }

  (key, request) = request_to_cancel(db, user, exam_id, question, asked_at)
  (_, address) = access.sheet_to_ask_about(db, user, tx, exam_id)
  db.requests.put(key, Private(address, Request { ..request, state: :cancelled }))
}

pub fn request_to_cancel(
  db: State,
  user: User,
  exam_id: Str,
  question: Int,
  asked_at: Moment,
) -> (RequestKey, Request) {
  claim if succeeds {
    result.0.0 == exam_id
      and is_cancellable(db, user, result.0, result.1)
      and (result.1.question, result.1.asked_at) == (question, asked_at)
  }

  claim every it: (RequestKey, Request) {
    if it.0.0 == exam_id and is_cancellable(db, user, it.0, it.1) {
      succeeds or (it.1.question, it.1.asked_at) != (question, asked_at)
    }
  }

  own = access.own_requests(db, user, exam_id)
  own.first_where(
    ((_, it)) => it.question == question and it.asked_at == asked_at and may_cancel(own, it)
  ) else fail calls.invalid("That request can no longer be cancelled.")
}

// A draft amendment mustn't count here, or the candidate could tell that there is one.
fn may_cancel(own: [(RequestKey, Request)], request: Request) -> Bool {
  request.state is :open
    and not own.any(((_, it)) => it.question == request.question and it.state is :cancelled)
}

// Whether the user sees this request as open, and sees no cancelled one for its exam and question.
spec fn is_cancellable(db: State, user: User, key: RequestKey, request: Request) -> Bool {
  may_follow(db, user, key, request)
    and request.state is :open
    and every it: (RequestKey, Request) {
      if it.0.0 == key.0 and may_follow(db, user, it.0, it.1) {
        it.1.question != request.question or it.1.state is not :cancelled
      }
    }
}
