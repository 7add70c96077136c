// What examiners do with requests for a recheck.
import calls
import fields
import json { Json }
import server/backend { Staff, Tx }
import server/private_rows { Private }
import ../share/answer_key { Reason }
import ../share/paper { Answer }
import ./access { Desk, Recheck }
import ./candidate_mail
import ./records { Request, RequestState }
import ./state { Requests, State }

pub data ListedRecheck { recheck: Recheck, name: Text, present: Answer, has_draft_amendment: Bool }

// The old name is kept in replies, so that a page that's already open can still read them.
pub ListedRecheck is Json { has_draft_amendment as "has_draft" }
pub ListedRecheck is fields.Fields

// The open ones come first and then the rest, each with the oldest first.
export query list(staff: Staff, db: State, exam_id: Text) -> List<ListedRecheck> {
  desk = access.desk(db, staff, exam_id)
  listed = desk.candidates(db).flat_map(candidate => {
    answers = candidate.sheet.answers()
    desk.rechecks(db, candidate.id).map(recheck => ListedRecheck {
      recheck,
      name: desk.name_at(db, candidate, recheck.address),
      present: answers[recheck.request.question - 1],
      has_draft_amendment: db.amendments.has((exam_id, candidate.id, recheck.request.question)),
    })
  })

  listed.sorted_by(it => (it.recheck.request.state is not :open, it.recheck.id[..]))
}

// This needs no `Seen`, since whatever changes a request or its answer also closes it.
export mutation decline(
  staff: Staff,
  edit db: State,
  edit tx: Tx,
  exam_id: Text,
  sheet_id: Text,
  id: Text,
  reason: Reason,
) {
  access.check_is_chief(tx, "decline a request")
  desk = access.desk_to_edit(db, staff, tx, exam_id)
  Recheck { address, request, .. } = desk.recheck(db, sheet_id, id)
  if request.state is not :open { fail calls.invalid("That request is no longer open.") }
  if db.amendments.has((exam_id, sheet_id, request.question)) {
    fail calls.invalid("That answer has a draft amendment. Withdraw it first.")
  }

  db.requests.put((exam_id, sheet_id, id), Private(address, Request {
    ..request,
    state: :declined(reason),
  }))

  candidate_mail.tell(edit tx, desk, address, :declined)
}

type NotCancelled = RequestState where it is not :cancelled

// Gives each of a sheet's open requests the state for its question, which may leave it open.
pub fn close_open(
  edit requests: Requests,
  desk: Desk,
  sheet_id: Str,
  state_for: fn(Int) -> NotCancelled,
) {
  claim state.only_closes(old requests, requests, desk.exam_id)

  for key in requests.all().under((desk.exam_id, sheet_id)).keys() {
    (exam_id, _, _) = key
    stored = requests.get(key) else panic("its key has just been listed")
    request = desk.open(exam_id, stored)
    closed = Request { ..request, state: state_for(request.question) }
    if request.state is :open and closed.state is not :open {
      requests.put(key, Private(stored.owner, closed))
    }
  }
}
