// A candidate's own requests for a recheck.
import calls
import fields
import server/backend { Tx, User }
import server/private_rows { Private }
import ../share/paper { Answer }
import ./access { FiledRequest, may_follow }
import ./records { Request }
import ./results { no_result }
import ./state { State }

pub data OwnRequest { request: Request, may_cancel: Bool }

pub OwnRequest is fields.Fields

// The oldest comes first.
export query mine(user: User, db: State, exam_id: Text) -> List<OwnRequest> {
  claim succeeds and every it: Request {
    result.any(listed => listed.request == it) == any filed: FiledRequest {
      filed.request == it and filed.is_about(exam_id) and may_follow(db, user, filed)
    }
  }

  own = access.own_requests(db, user, exam_id)
  own.map(it => OwnRequest { request: it.request, may_cancel: may_cancel(own, it.request) })
}

export mutation add(
  user: User,
  edit db: State,
  edit tx: Tx,
  exam_id: Text,
  question: Int,
  claimed: Answer,
) {
  // It's refused only by this check, which secrecy.stet proves to give nothing away.
  claim check_may_ask.calls.size == 1
  claim after check_may_ask(_, _, _, _, _) returned _ { succeeds }

  check_may_ask(db, user, exam_id, question, claimed)
  sheet = access.sheet_to_ask_about(db, user, tx, exam_id)
  request = Request { question, claimed, asked_at: tx.now, state: :open }
  db.requests.insert((exam_id, sheet.id, tx.new_id()), Private(sheet.address, request))
}

pub fn check_may_ask(db: State, user: User, exam_id: Str, question: Int, claimed: Answer) {
  own = access.own_sitting(db, user, exam_id) else fail calls.not_found(no_result)
  if own.exam.objection_to_answer(own.sheet, question, claimed) is some(objection) {
    fail calls.invalid(objection)
  }

  earlier = access.own_requests(db, user, exam_id)
  if earlier.any(
    it => it.request.question == question and it.request.state is not :lapsed | :cancelled
  ) {
    fail calls.invalid("You've already asked about question {question}.")
  }
}

// A candidate is sent no id, so the question and the time say which request they mean. This needs
// no `Seen`, since whatever changes a request also closes it.
export mutation cancel(
  user: User,
  edit db: State,
  edit tx: Tx,
  exam_id: Text,
  question: Int,
  asked_at: Moment,
) {
  // It's refused only by this search, which secrecy.stet proves to give nothing away.
  claim request_to_cancel.calls.size == 1
  claim after request_to_cancel(_, _, _, _, _) returned _ { succeeds }

  FiledRequest { key, request } = request_to_cancel(db, user, exam_id, question, asked_at)
  address = access.sheet_to_ask_about(db, user, tx, exam_id).address
  db.requests.put(key, Private(address, Request { ..request, state: :cancelled }))
}

pub fn request_to_cancel(
  db: State,
  user: User,
  exam_id: Str,
  question: Int,
  asked_at: Moment,
) -> FiledRequest {
  claim if succeeds {
    is_cancellable(db, user, exam_id, result)
      and (result.request.question, result.request.asked_at) == (question, asked_at)
  }

  claim every it: FiledRequest {
    if is_cancellable(db, user, exam_id, it) {
      succeeds or (it.request.question, it.request.asked_at) != (question, asked_at)
    }
  }

  own = access.own_requests(db, user, exam_id)
  own.first_where(
    it => it.request.question == question
      and it.request.asked_at == asked_at
      and may_cancel(own, it.request)
  ) else fail calls.invalid("That request can no longer be cancelled.")
}

// A draft amendment mustn't count here, or the candidate could tell that there is one.
fn may_cancel(own: [FiledRequest], request: Request) -> Bool {
  request.state is :open
    and not own.any(
      it => it.request.question == request.question and it.request.state is :cancelled
    )
}

// Whether the user sees this as an open request about this exam, and sees no cancelled one for its
// question.
spec fn is_cancellable(db: State, user: User, exam_id: Text, filed: FiledRequest) -> Bool {
  filed.is_about(exam_id)
    and may_follow(db, user, filed)
    and filed.request.state is :open
    and every it: FiledRequest {
      if it.is_about(exam_id) and may_follow(db, user, it) {
        it.request.question != filed.request.question or it.request.state is not :cancelled
      }
    }
}
