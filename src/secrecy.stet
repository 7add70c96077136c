// Proofs that a candidate's queries tell them only of their own released results and requests, and
// of the exam and the date of any result that was withdrawn. Nothing calls them.
import server/backend { User }
import ../share/paper { Answer }
import ./access { FiledRequest, FiledWithdrawal, Sitting, may_follow, may_know, may_see }
import ./account
import ./requests
import ./results
import ./state { State }

// Whether two States have the same profile for this user, and the same released results with their
// exams. All else may differ: other people's sheets, unreleased exams, a late sheet of the user's
// own, the drafts, the requests and every sheet's id.
spec fn look_alike(db: State, other: State, user: User) -> Bool {
  identical(db.profiles.row(user.id), other.profiles.row(user.id))
    and every sitting: Sitting { may_see(db, user, sitting) == may_see(other, user, sitting) }
}

pub fn one_hides_the_rest(db: State, other: State, user: User, exam_id: Text) -> ProofOnly<Bool>
    fails nothing {
  claim result

  here = reply(() => results.one(user, db, exam_id))
  there = reply(() => results.one(user, other, exam_id))
  proof_only(if look_alike(db, other, user) { identical(here, there) })
}

pub fn mine_hides_the_rest(db: State, other: State, user: User) -> ProofOnly<Bool> fails nothing {
  claim result

  (these, those) = (access.own_sittings(db, user), access.own_sittings(other, user))
  prove if look_alike(db, other, user) { identical(these, those) } by {
    same_members_sorted(these, those, (a, b) => a.exam_id < b.exam_id)
  }

  (here, there) = (reply(() => results.mine(user, db)), reply(() => results.mine(user, other)))
  proof_only(if look_alike(db, other, user) { identical(here, there) })
}

pub fn me_hides_the_rest(db: State, other: State, user: User) -> ProofOnly<Bool> fails nothing {
  claim result

  (here, there) = (reply(() => account.me(user, db)), reply(() => account.me(user, other)))
  proof_only(if look_alike(db, other, user) { identical(here, there) })
}

// Whether the same sheets have been withdrawn from this user in two States, with the same titles
// and dates. All else may differ: what's on those sheets, where they went, why and at what time.
spec fn withdrew_alike(db: State, other: State, user: User) -> Bool {
  every it: FiledWithdrawal {
    may_know(db, user, it.key, it.notice) == may_know(other, user, it.key, it.notice)
  }
}

pub fn withdrawn_hides_the_rest(db: State, other: State, user: User) -> ProofOnly<Bool>
    fails nothing {
  claim result

  (these, those) = (access.own_withdrawals(db, user), access.own_withdrawals(other, user))
  prove if withdrew_alike(db, other, user) { identical(these, those) } by {
    same_members_sorted(these, those, (a, b) => a.key < b.key)
  }

  here = reply(() => results.withdrawn(user, db))
  there = reply(() => results.withdrawn(user, other))
  proof_only(if withdrew_alike(db, other, user) { identical(here, there) })
}

// Whether this user's address has made the same requests in two States, about the sheets that it
// has. All else may differ, including the drafts and what other addresses asked about those sheets.
spec fn asked_alike(db: State, other: State, user: User) -> Bool {
  every it: FiledRequest { may_follow(db, user, it) == may_follow(other, user, it) }
}

pub fn requests_hide_the_rest(db: State, other: State, user: User, exam_id: Text) -> ProofOnly<Bool>
    fails nothing {
  claim result

  (these, those) =
    (access.own_requests(db, user, exam_id), access.own_requests(other, user, exam_id))
  prove if asked_alike(db, other, user) { identical(these, those) } by {
    same_members_sorted(these, those, (a, b) => a.key < b.key)
  }

  here = reply(() => requests.mine(user, db, exam_id))
  there = reply(() => requests.mine(user, other, exam_id))
  proof_only(if asked_alike(db, other, user) { identical(here, there) })
}

// Nor can they find anything out by seeing whether a request is refused, or why.
pub fn asking_hides_the_rest(
  db: State,
  other: State,
  user: User,
  exam_id: Text,
  question: Int,
  claimed: Answer,
) -> ProofOnly<Bool> fails nothing {
  claim result

  (these, those) =
    (access.own_requests(db, user, exam_id), access.own_requests(other, user, exam_id))
  prove if asked_alike(db, other, user) { identical(these, those) } by {
    same_members_sorted(these, those, (a, b) => a.key < b.key)
  }

  here = reply(() => requests.check_may_ask(db, user, exam_id, question, claimed))
  there = reply(() => requests.check_may_ask(other, user, exam_id, question, claimed))
  proof_only(
    if look_alike(db, other, user) and asked_alike(db, other, user) { identical(here, there) }
  )
}

// The same goes for cancelling one. In particular, a draft amendment makes no difference to that.
pub fn cancelling_hides_the_rest(
  db: State,
  other: State,
  user: User,
  exam_id: Text,
  question: Int,
  asked_at: Moment,
) -> ProofOnly<Bool> fails nothing {
  claim result

  (these, those) =
    (access.own_requests(db, user, exam_id), access.own_requests(other, user, exam_id))
  prove if asked_alike(db, other, user) { identical(these, those) } by {
    same_members_sorted(these, those, (a, b) => a.key < b.key)
  }

  here = reply(() => requests.request_to_cancel(db, user, exam_id, question, asked_at))
  there = reply(() => requests.request_to_cancel(other, user, exam_id, question, asked_at))
  proof_only(if asked_alike(db, other, user) { identical(here, there) })
}

// A refusal could give a secret away too.
type Reply<T, E> = given(T) | refused(E)

fn reply<T, E>(ask: fn() -> T fails E) -> Reply<T, E> {
  :given(ask() catch refusal { return :refused(refusal) })
}
