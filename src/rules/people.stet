// The rules about accounts, and about who may work on an exam.
part of state

fn check_people(before: State, after: State, edit tx: saved_state.Tx) {
  is_examiner = tx.role >= Role.examiner.rank
  is_chief = tx.role >= Role.chief.rank

  tx.guard_rule(
    "only an examiner sets up someone else's account",
    is_examiner or sets_only_own_profile(before, after, tx.user_id),
  )
  tx.guard_rule("an account keeps its address", keeps_addresses(before, after))

  by_examiner = tx.keeps_rule(
    "only an examiner works on an exam",
    is_examiner or leaves_exams_alone(before, after),
  )
  proved require by_examiner

  by_outsider = tx.keeps_rule(
    "nobody examines an exam that they sat",
    leaves_own_exams_alone(before, after, tx.user_id),
  )
  proved require by_outsider

  by_author = tx.keeps_rule(
    "only its author or a chief changes a draft",
    is_chief or changes_only_own_drafts(before, after, tx.user_id),
  )
  proved require by_author

  by_chief = tx.keeps_rule("only a chief publishes", is_chief or publishes_nothing(before, after))
  proved require by_chief

  left_to_chief = tx.keeps_rule(
    "only a chief changes what candidates can read",
    is_chief or leaves_released_rows_alone(before, after),
  )
  proved require left_to_chief
}

fn sets_only_own_profile(before: State, after: State, user_id: Str) -> Bool {
  after.profiles.all_changes(before.profiles, (id, _, _) => id == user_id)
}

// An address says whose results someone sees.
fn keeps_addresses(before: State, after: State) -> Bool {
  after.profiles.all_changes(before.profiles, (_, earlier, later) => {
    earlier is none or later is none or later?.email == earlier?.email
  })
}

fn leaves_exams_alone(before: State, after: State) -> Bool {
  // A new table won't compile until it's listed here.
  State { exams, sheets, drafts, amendments, moves, profiles: _, requests: _ } = after
  exams.all_changes(before.exams, (_, _, _) => false)
    and sheets.all_changes(before.sheets, (_, _, _) => false)
    and drafts.all_changes(before.drafts, (_, _, _) => false)
    and amendments.all_changes(before.amendments, (_, _, _) => false)
    and moves.all_changes(before.moves, (_, _, _) => false)
}

// Each `id` here is the exam's.
fn leaves_own_exams_alone(before: State, after: State, user_id: Str) -> Bool {
  email = before.profiles.get(user_id)?.email else return true
  State { exams, sheets, drafts, amendments, moves, requests, profiles: _ } = after
  exams.all_changes(
    before.exams,
    (id, earlier, _) => earlier is none or not before.has_sat(email, id),
  )
    and sheets.all_changes(before.sheets, ((id, _), _, _) => not before.has_sat(email, id))
    and drafts.all_changes(before.drafts, ((id, _), _, _) => not before.has_sat(email, id))
    and amendments.all_changes(
      before.amendments,
      ((id, _, _), _, _) => not before.has_sat(email, id),
    )
    and moves.all_changes(before.moves, ((_, id, _), _, _) => not before.has_sat(email, id))
    and requests.all_changes(before.requests, ((id, _, _), earlier, later) => {
      earlier is none or is_cancelled(later) or not before.has_sat(email, id)
    })
}

fn changes_only_own_drafts(before: State, after: State, user_id: Str) -> Bool {
  after.drafts.all_old_rows(before.drafts, draft => draft.owner == user_id)
    and after.amendments.all_old_rows(before.amendments, draft => draft.owner == user_id)
}

fn publishes_nothing(before: State, after: State) -> Bool {
  after.exams.all_changes(before.exams, (_, earlier, later) => {
    release_count(later) == release_count(earlier)
  })
}

// It covers the whole of each row, including a sheet's address and any field that's added later.
fn leaves_released_rows_alone(before: State, after: State) -> Bool {
  after.exams.all_changes(before.exams, (_, earlier, _) => release_count(earlier) == 0)
    and after.sheets.all_changes(before.sheets, (_, earlier, _) => {
      result_count(look_inside(earlier)) == 0
    })
}
