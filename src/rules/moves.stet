// The rules about moving a released sheet to another address.
part of state

fn check_moves(before: State, after: State, edit tx: saved_state.Tx) {
  recorded = tx.keeps_rule("every move of a result is recorded", records_each_move(before, after))
  proved require recorded

  kept_moves = tx.keeps_rule(
    "the record of moves only gains the ones that are made",
    adds_only_true_moves(before, after, tx.user_id, tx.now),
  )
  proved require kept_moves
}

fn records_each_move(before: State, after: State) -> Bool {
  after.sheets.all_changes(before.sheets, ((exam_id, id), earlier, later) => {
    address = earlier?.owner else return true
    if later?.owner == address or result_count(look_inside(earlier)) == 0 { return true }
    key: MoveKey = (address, exam_id, id)
    (after.moves.get(key)?.size else 0) > (before.moves.get(key)?.size else 0)
  })
}

// A row that changes keeps all that it had, and gains the move that this change made.
fn adds_only_true_moves(before: State, after: State, user_id: Str, now: Moment) -> Bool {
  after.moves.all_changes(before.moves, (key, earlier, later) => {
    moves = later else return false
    added = moves.last() else return false
    details = look_inside(some(added.details)) else return false
    moves[..moves.size - 1] == (earlier else [])
      and added.moved_at == now
      and added.details.owner == user_id
      and before.profiles.get(user_id)?.name == details.chief
      and is_what_happened(before, after, key, details)
  })
}

fn is_what_happened(before: State, after: State, key: MoveKey, details: MoveDetails) -> Bool {
  (old_address, exam_id, id) = key
  (earlier, later) = (before.sheets.get((exam_id, id)), after.sheets.get((exam_id, id)))
  earlier?.owner == old_address
    and later?.owner == details.new_address
    and details.new_address != old_address
    and look_inside(earlier)?.name == details.old_name
    and look_inside(later)?.name == details.new_name
    and look_inside(earlier)?.released_grade() == details.grade
}
