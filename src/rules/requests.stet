// The rules about requests for a recheck.
part of state

fn check_requests(before: State, after: State, edit tx: saved_state.Tx) {
  is_chief = tx.role >= Role.chief.rank

  by_candidate = tx.keeps_rule(
    "only the address that has a result requests a recheck of it",
    adds_only_own_requests(before, after, tx.user_id, tx.now),
  )
  proved require by_candidate

  kept_requests = tx.keeps_rule(
    "a request only changes when a chief closes it or it's cancelled",
    only_closes_requests(before, after, is_chief),
  )
  proved require kept_requests

  by_asker = tx.keeps_rule(
    "only the address that made a request, and has its sheet, cancels it",
    cancels_only_own_requests(before, after, tx.user_id),
  )
  proved require by_asker

  kept_exams = tx.keeps_rule(
    "cancelling changes no answer, result or draft",
    cancels_nothing(before, after) or leaves_exams_alone(before, after),
  )
  proved require kept_exams

  tx.guard_rule(
    "a request's state says what became of it",
    closes_settled_requests(before, after) and closes_no_other_request(before, after),
  )
}

fn adds_only_own_requests(before: State, after: State, user_id: Str, now: Moment) -> Bool {
  after.requests.all_changes(before.requests, ((exam_id, sheet_id, _), earlier, later) => {
    if earlier is not none { return true }
    request = look_inside(later) else return true
    (address, stored) =
      (before.profiles.get(user_id)?.email, before.sheets.get((exam_id, sheet_id)))
    later?.owner == address
      and stored?.owner == address
      and result_count(look_inside(stored)) > 0
      and request.asked_at == now
      and request.state is :open
  })
}

fn only_closes_requests(before: State, after: State, is_chief: Bool) -> Bool {
  after.requests.all_changes(before.requests, (_, earlier, later) => {
    asked = look_inside(earlier) else return true
    closed = look_inside(later) else return false
    (is_chief or is_cancelled(later))
      and later?.owner == earlier?.owner
      and asked == Request { ..closed, state: :open }
  })
}

fn is_cancelled(stored: Private<Request>?) -> Bool { look_inside(stored)?.state == :cancelled }

fn cancels_only_own_requests(before: State, after: State, user_id: Str) -> Bool {
  after.requests.all_changes(before.requests, ((exam_id, sheet_id, _), earlier, later) => {
    if not is_cancelled(later) { return true }
    address = before.profiles.get(user_id)?.email else return false
    earlier?.owner == address and before.sheets.get((exam_id, sheet_id))?.owner == address
  })
}

fn cancels_nothing(before: State, after: State) -> Bool {
  after.requests.all_changes(before.requests, (_, _, later) => not is_cancelled(later))
}

// A move and a release both change the sheet.
fn closes_settled_requests(before: State, after: State) -> Bool {
  after.sheets.all_changes(before.sheets, (key, earlier, later) => {
    rows = before.requests.all().under(key).to_list()
    if rows.is_empty() { return true }

    (exam_id, _) = key
    (some(exam), some(sheet)) = (after.exams.get(exam_id), look_inside(later)) else return false
    (lines, given) = (exam.key(), result_count(look_inside(earlier)))
    rows.all(((request_key, stored)) => {
      asked = look_inside(some(stored)) else return false
      is_amended = any i in given..sheet.results.size {
        sheet.results[i].amendments.any(it => it.question == asked.question)
      }

      due = state_due(
        later?.owner != stored.owner,
        lines[asked.question - 1].is_dropped,
        is_amended,
      )
      asked.state is not :open or look_inside(after.requests.get(request_key))?.state == due
    })
  })
}

table state_due(is_moved: Bool, is_dropped: Bool, is_amended: Bool) -> RequestState {
  true | _    | _    => :lapsed
  _    | true | _    => :question_dropped
  _    | _    | true => :amended
  _    | _    | _    => :open
}

// While its sheet stays as it is, a request can only be cancelled or declined, and it can't be
// declined if its answer has a draft.
fn closes_no_other_request(before: State, after: State) -> Bool {
  after.requests.all_changes(before.requests, ((exam_id, id, _), earlier, later) => {
    closed = look_inside(later) else return false
    earlier is none
      or before.sheets.get((exam_id, id)) != after.sheets.get((exam_id, id))
      or closed.state is :cancelled
      or (closed.state is :declined(_) and not after.amendments.has((exam_id, id, closed.question)))
  })
}
