// The rules that every change has to follow. Each is checked as a change is saved, and one that's
// followed by `proved require` is also proved for every mutation.
part of state

fn check_who_changed(before: State, after: State, edit tx: saved_state.Tx) {
  State { profiles, exams, sheets, drafts } = after
  is_examiner = tx.role >= Role.examiner.rank

  own_profile = profiles.all_changes(before.profiles, (id, _, _) => id == tx.user_id)
  tx.guard_rule("only an examiner sets up someone else's account", own_profile or is_examiner)

  by_examiner = exams.all_changes(before.exams, (_, _, _) => is_examiner)
    and sheets.all_changes(before.sheets, (_, _, _) => is_examiner)
    and drafts.all_changes(before.drafts, (_, _, _) => is_examiner)
  kept_by_examiner = tx.keeps_rule("only an examiner works on an exam", by_examiner)
  proved require kept_by_examiner

  is_chief = tx.role >= Role.chief.rank
  by_author = drafts.all_old_rows(before.drafts, draft => draft.owner == tx.user_id or is_chief)
  kept_by_author = tx.keeps_rule("only its author or a chief changes a draft", by_author)
  proved require kept_by_author

  by_chief = exams.all_changes(before.exams, (_, earlier, later) => {
    is_chief or release_count(later) == release_count(earlier)
  })

  kept_by_chief = tx.keeps_rule("only a chief publishes", by_chief)
  proved require kept_by_chief

  same_owner = sheets.all_changes(before.sheets, (_, earlier, later) => {
    is_chief or later?.owner == earlier?.owner or result_count(look_inside(earlier)) == 0
  })

  kept_owner = tx.keeps_rule("only a chief moves a result to another address", same_owner)
  proved require kept_owner
}

fn check_past_is_kept(before: State, after: State, edit tx: saved_state.Tx) {
  no_lower = after.sheets.all_changes(before.sheets, (_, earlier, later) => {
    release_rules.keeps_grade(look_inside(earlier), look_inside(later))
  })

  kept_grades = tx.keeps_rule("a released grade is never lowered", no_lower)
  proved require kept_grades

  same_exams = after.exams.all_changes(before.exams, (_, earlier, later) => {
    release_rules.keeps_exams_past(earlier, later)
  })

  same_sheets = after.sheets.all_changes(before.sheets, (_, earlier, later) => {
    release_rules.keeps_sheets_past(look_inside(earlier), look_inside(later))
  })

  kept_past = tx.keeps_rule("what's released is never rewritten", same_exams and same_sheets)
  proved require kept_past
}

fn check_new_releases(before: State, after: State, edit tx: saved_state.Tx) {
  has_results = after.exams.all_changes(before.exams, (id, earlier, later) => {
    exam = later else return true
    if release_count(later) == release_count(earlier) { return true }
    sheets = after.sheets.all().under(id).keys().map(key => {
      (look_inside(before.sheets.get(key)), look_inside(after.sheets.get(key)))
    })

    release_rules.are_all_marked(exam, sheets)
  })

  has_key = after.sheets.all_changes(before.sheets, (key, earlier, later) => {
    result_count(look_inside(later)) == result_count(look_inside(earlier))
      or release_count(after.exams.get(key.0)) > release_count(before.exams.get(key.0))
  })

  tx.guard_rule("the key and the results are released together", has_results and has_key)

  still_counts = after.exams.all_changes(before.exams, (_, _, later) => {
    later?.key().any(line => not line.is_dropped) else true
  })

  tx.guard_rule("at least one question counts", still_counts)
}

// Only the rules may call this, as the claim in main.stet ensures.
fn look_inside(stored: Private<Sheet>?) -> Sheet? {
  sheet = try stored
  sheet.read(private_rows.read_as(sheet.owner))
}
