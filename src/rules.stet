// What each rule in `State.rules` tests. They compare the State before a change with the one after.
part of state

fn sets_only_own_profile(before: State, after: State, user_id: Str) -> Bool {
  after.profiles.all_changes(before.profiles, (id, _, _) => id == user_id)
}

// An address says whose results someone sees.
fn keeps_addresses(before: State, after: State) -> Bool {
  after.profiles.all_changes(before.profiles, (_, earlier, later) => {
    earlier is none or later is none or later?.email == earlier?.email
  })
}

fn leaves_exams_alone(before: State, after: State) -> Bool {
  // A new table won't compile until it's listed here.
  State { exams, sheets, drafts, amendments, moves, profiles: _, requests: _ } = after
  exams.all_changes(before.exams, (_, _, _) => false)
    and sheets.all_changes(before.sheets, (_, _, _) => false)
    and drafts.all_changes(before.drafts, (_, _, _) => false)
    and amendments.all_changes(before.amendments, (_, _, _) => false)
    and moves.all_changes(before.moves, (_, _, _) => false)
}

fn leaves_own_exams_alone(before: State, after: State, user_id: Str) -> Bool {
  email = before.profiles.get(user_id)?.email else return true
  State { exams, sheets, drafts, amendments, moves, requests, profiles: _ } = after
  exams.all_changes(
    before.exams,
    (id, earlier, _) => earlier is none or not before.has_sat(email, id),
  )
    and sheets.all_changes(before.sheets, (key, _, _) => not before.has_sat(email, key.0))
    and drafts.all_changes(before.drafts, (key, _, _) => not before.has_sat(email, key.0))
    and amendments.all_changes(before.amendments, (key, _, _) => not before.has_sat(email, key.0))
    and moves.all_changes(before.moves, (key, _, _) => not before.has_sat(email, key.1))
    and requests.all_changes(before.requests, (key, earlier, later) => {
      earlier is none or is_cancelled(later) or not before.has_sat(email, key.0)
    })
}

fn changes_only_own_drafts(before: State, after: State, user_id: Str) -> Bool {
  after.drafts.all_old_rows(before.drafts, draft => draft.owner == user_id)
    and after.amendments.all_old_rows(before.amendments, draft => draft.owner == user_id)
}

fn publishes_nothing(before: State, after: State) -> Bool {
  after.exams.all_changes(before.exams, (_, earlier, later) => {
    release_count(later) == release_count(earlier)
  })
}

// It covers the whole of each row, including a sheet's address and any field that's added later.
fn leaves_released_rows_alone(before: State, after: State) -> Bool {
  after.exams.all_changes(before.exams, (_, earlier, _) => release_count(earlier) == 0)
    and after.sheets.all_changes(before.sheets, (_, earlier, _) => {
      result_count(look_inside(earlier)) == 0
    })
}

fn records_each_move(before: State, after: State) -> Bool {
  after.sheets.all_changes(before.sheets, ((exam_id, id), earlier, later) => {
    address = earlier?.owner else return true
    if later?.owner == address or result_count(look_inside(earlier)) == 0 { return true }
    key: MoveKey = (address, exam_id, id)
    (after.moves.get(key)?.size else 0) > (before.moves.get(key)?.size else 0)
  })
}

// A row that changes keeps all that it had, and gains the move that this change made.
fn adds_only_true_moves(before: State, after: State, user_id: Str, now: Moment) -> Bool {
  after.moves.all_changes(before.moves, (key, earlier, later) => {
    moves = later else return false
    added = moves.last() else return false
    details = look_inside(some(added.details)) else return false
    moves[..moves.size - 1] == (earlier else [])
      and added.moved_at == now
      and added.details.owner == user_id
      and before.profiles.get(user_id)?.name == details.chief
      and is_what_happened(before, after, key, details)
  })
}

fn is_what_happened(before: State, after: State, key: MoveKey, details: MoveDetails) -> Bool {
  (old_address, exam_id, id) = key
  (earlier, later) = (before.sheets.get((exam_id, id)), after.sheets.get((exam_id, id)))
  earlier?.owner == old_address
    and later?.owner == details.new_address
    and details.new_address != old_address
    and look_inside(earlier)?.name == details.old_name
    and look_inside(later)?.name == details.new_name
    and look_inside(earlier)?.released_grade() == details.grade
}

fn adds_only_own_requests(before: State, after: State, user_id: Str, now: Moment) -> Bool {
  after.requests.all_changes(before.requests, ((exam_id, sheet_id, _), earlier, later) => {
    if earlier is not none { return true }
    request = look_inside(later) else return true
    (address, stored) =
      (before.profiles.get(user_id)?.email, before.sheets.get((exam_id, sheet_id)))
    later?.owner == address
      and stored?.owner == address
      and result_count(look_inside(stored)) > 0
      and request.asked_at == now
      and request.state is :open
  })
}

fn only_closes_requests(before: State, after: State, is_chief: Bool) -> Bool {
  after.requests.all_changes(before.requests, (_, earlier, later) => {
    asked = look_inside(earlier) else return true
    closed = look_inside(later) else return false
    (is_chief or is_cancelled(later))
      and later?.owner == earlier?.owner
      and asked == Request { ..closed, state: :open }
  })
}

fn is_cancelled(stored: Private<Request>?) -> Bool { look_inside(stored)?.state == :cancelled }

fn cancels_only_own_requests(before: State, after: State, user_id: Str) -> Bool {
  after.requests.all_changes(before.requests, ((exam_id, sheet_id, _), earlier, later) => {
    if not is_cancelled(later) { return true }
    address = before.profiles.get(user_id)?.email else return false
    earlier?.owner == address and before.sheets.get((exam_id, sheet_id))?.owner == address
  })
}

fn cancels_nothing(before: State, after: State) -> Bool {
  after.requests.all_changes(before.requests, (_, _, later) => not is_cancelled(later))
}

// A move and a release both change the sheet.
fn closes_settled_requests(before: State, after: State) -> Bool {
  after.sheets.all_changes(before.sheets, (key, earlier, later) => {
    rows = before.requests.all().under(key).to_list()
    if rows.is_empty() { return true }

    (some(exam), some(sheet)) = (after.exams.get(key.0), look_inside(later)) else return false
    (lines, given) = (exam.key(), result_count(look_inside(earlier)))
    rows.all(((request_key, stored)) => {
      asked = look_inside(some(stored)) else return false
      is_amended = any i in given..sheet.results.size {
        sheet.results[i].amendments.any(it => it.question == asked.question)
      }

      due = state_due(
        later?.owner != stored.owner,
        lines[asked.question - 1].is_dropped,
        is_amended,
      )
      asked.state is not :open or look_inside(after.requests.get(request_key))?.state == due
    })
  })
}

table state_due(is_moved: Bool, is_dropped: Bool, is_amended: Bool) -> RequestState {
  true | _    | _    => :lapsed
  _    | true | _    => :question_dropped
  _    | _    | true => :amended
  _    | _    | _    => :open
}

// While its sheet stays as it is, a request can only be cancelled or declined, and it can't be
// declined if its answer has a draft.
fn closes_no_other_request(before: State, after: State) -> Bool {
  after.requests.all_changes(before.requests, ((exam_id, id, _), earlier, later) => {
    closed = look_inside(later) else return false
    earlier is none
      or before.sheets.get((exam_id, id)) != after.sheets.get((exam_id, id))
      or closed.state is :cancelled
      or (closed.state is :declined(_) and not after.amendments.has((exam_id, id, closed.question)))
  })
}

fn lowers_no_grade(before: State, after: State) -> Bool {
  after.sheets.all_changes(before.sheets, (_, earlier, later) => {
    release_rules.keeps_grade(look_inside(earlier), look_inside(later))
  })
}

fn keeps_the_past(before: State, after: State) -> Bool {
  same_exams = after.exams.all_changes(before.exams, (_, earlier, later) => {
    release_rules.keeps_exams_past(earlier, later)
  })

  same_sheets = after.sheets.all_changes(before.sheets, (_, earlier, later) => {
    release_rules.keeps_sheets_past(look_inside(earlier), look_inside(later))
  })

  same_exams and same_sheets
}

fn amends_only_as_drafted(before: State, after: State) -> Bool {
  after.sheets.all_changes(before.sheets, (key, earlier, later) => {
    sheet = look_inside(later) else return true
    every i in result_count(look_inside(earlier))..sheet.results.size {
      sheet.results[i].amendments.all(
        made => look_inside(before.amendments.get((key.0, key.1, made.question))) == made
      )
    }
  })
}

fn gives_each_release_its_results(before: State, after: State) -> Bool {
  after.exams.all_changes(before.exams, (id, earlier, later) => {
    exam = later else return true
    if release_count(later) == release_count(earlier) { return true }
    lines = exam.key()
    after.sheets.all().under(id).keys().all(key => {
      (was, now) = (look_inside(before.sheets.get(key)), look_inside(after.sheets.get(key)))
      release_rules.has_latest_result(was, now, exam, lines)
    })
  })
}

fn gives_results_only_by_release(before: State, after: State) -> Bool {
  after.sheets.all_changes(before.sheets, (key, earlier, later) => {
    result_count(look_inside(later)) == result_count(look_inside(earlier))
      or release_count(after.exams.get(key.0)) > release_count(before.exams.get(key.0))
  })
}

fn leaves_a_question(before: State, after: State) -> Bool {
  after.exams.all_changes(before.exams, (_, _, later) => {
    later?.key().any(line => not line.is_dropped) else true
  })
}

fn sheets_fit_papers(before: State, after: State) -> Bool {
  changed_sheets_fit =
    after.sheets.all_changes(before.sheets, (key, _, later) => fits(after.exams.get(key.0), later))
  changed_papers_fit = after.exams.all_changes(before.exams, (id, _, later) => {
    after.sheets.all().under(id).keys().all(key => fits(later, after.sheets.get(key)))
  })

  changed_sheets_fit and changed_papers_fit
}

fn fits(exam: Exam?, stored: Private<Sheet>?) -> Bool {
  sheet = look_inside(stored) else return true
  set_paper = exam?.paper else return true
  release_rules.fits_paper(sheet, set_paper)
}

fn all_amendments_fit(db: State) -> Bool {
  claim if result { db.has_fitting_amendments() }

  db.amendments.all().keys().all(key => amendment_fits(db, key))
}

fn amendment_fits(db: State, key: AnswerId) -> Bool {
  draft = look_inside(db.amendments.get(key)) else return true
  exam = db.exams.get(key.0) else return false
  draft.question == key.2
    and exam.releases.size > 0
    and exam.paper.allows(draft.question, draft.answer)
    and result_count(look_inside(db.sheets.get((key.0, key.1)))) > 0
}

fn has_right_results(db: State) -> Bool {
  claim if result { db.is_rightly_marked() }

  db.sheets.all().keys().all(key => {
    (some(exam), some(sheet)) =
      (db.exams.get(key.0), look_inside(db.sheets.get(key))) else return false
    release_rules.has_right_results(sheet, exam)
  })
}

// Only the rules may call this, as the claim in main.stet ensures.
fn look_inside<T: Copy + Owned>(stored: Private<T>?) -> T? {
  row = try stored
  row.read(private_rows.read_as(row.owner))
}
