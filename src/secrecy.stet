// A proof that a candidate's queries give no draft away. Nothing calls it.
import server/backend { User }
import ./results
import ./state { State }

// Swapping the drafts for any others at all makes no difference to what a candidate is sent.
pub fn hides_drafts(edit db: State, other: State, user: User, exam_id: Text) -> ProofOnly<Bool>
    fails nothing {
  claim result

  before = (reply(() => results.mine(user, db)), reply(() => results.one(user, db, exam_id)))
  db.drafts = copy other.drafts
  after = (reply(() => results.mine(user, db)), reply(() => results.one(user, db, exam_id)))
  proof_only(identical(before, after))
}

// A refusal could give a secret away too.
type Reply<T, E> = given(T) | refused(E)

fn reply<T, E>(ask: fn() -> T fails E) -> Reply<T, E> {
  :given(ask() catch refusal { return :refused(refusal) })
}
