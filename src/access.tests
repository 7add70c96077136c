import calls { Seen }
import server/access_test { Customer }
import server/scenarios { anonymous }
import server/two_worlds
import ./account { joined, signed_in }
import ./candidates
import ./exams
import ./main { play }
import ./people { invited }
import ./quiz { accept_2c, drop_4, empty_quiz, released_quiz, sat_quiz }
import ./requests
import ./scenes { amending, cancelling, drafted, entry_for, moving }

// This fails if a user can see or change what's another's, or use what's only for staff. It finds
// each export by itself.
test "each route keeps users apart" with scenarios {
  set_time_limit(5m)
  access_test.run(play, set_up_users, [
    :shared("/_calls/account/join"),
    :shared("/_calls/reset/*"),
  ])
}

// The test above lets a `:shared` route send anything. This one plays a scene twice, changing only
// a secret, and fails if any route then sends an outsider something different.
test "only staff can tell what a member's email address is" with scenarios {
  set_time_limit(5m)
  two_worlds.run(play, worlds => {
    (admin, (bo, _)) = (signed_in("admin"), invited("bo"))
    _ = worlds.secretly_either(
      owner: admin,
      outsiders: [bo, anonymous()],
      () => admin.post_call(Server.people.invite("Ann", "ann@example.com", :candidate)),
      () => admin.post_call(Server.people.invite("Ann", "amy@example.com", :candidate)),
    )
  })
}

test "a candidate can't tell that a correction has been drafted" with scenarios {
  set_time_limit(5m)
  two_worlds.run(play, worlds => {
    (exam, (cy, _)) = (released_quiz(), invited("cy"))
    _ = worlds.secretly(
      owner: exam.chief,
      outsiders: [cy, anonymous()],
      () => exam.chief.post_call(drop_4(exam.id)),
    )

    // Nor does it show in a release that leaves it out.
    exam.chief.send(accept_2c(exam.id))
    exam.chief.send(exam.publishing(left_out: ["4drop"]))
  })
}

test "a candidate can't tell that an amendment to their own sheet has been drafted" with scenarios {
  set_time_limit(5m)
  two_worlds.run(play, worlds => {
    (exam, (cy, _)) = (released_quiz(), invited("cy"))
    drafting = amending(exam, "Cy", 2, :b)
    _ = worlds.secretly(
      owner: exam.chief,
      outsiders: [copy cy],
      () => exam.chief.post_call(drafting),
    )
    cy.send(Server.requests.add(exam.id, 2, :b))
    cy.send(cancelling(exam, cy, 0))
  })
}

test "a candidate can't tell whose sheet a release amended, or how" with scenarios {
  set_time_limit(5m)
  two_worlds.run(play, worlds => {
    (exam, (cy, _)) = (released_quiz(), invited("cy"))
    (one, other) =
      (amending(exam, "Ann", 1, none), amending(exam, "Di", 5, :a, reason: "A smudge."))
    _ = worlds.secretly_either(
      owner: exam.chief,
      outsiders: [cy],
      () => exam.chief.post_call(one),
      () => exam.chief.post_call(other),
    )
    exam.publish()
  })
}

test "a sheet's new address can't tell what the old one requested" with scenarios {
  set_time_limit(5m)
  two_worlds.run(play, worlds => {
    (exam, (ann, _), (wu, _)) = (released_quiz(), invited("ann"), invited("wu"))
    asking = Server.requests.add(exam.id, 2, :c)
    _ = worlds.secretly(owner: exam.chief, outsiders: [copy wu], () => ann.post_call(asking))
    _ = exam.chief.send(moving(exam, "ann", "wu"))
    wu.send(asking)
    wu.send(cancelling(exam, wu, 0))
  })
}

test "a candidate can't tell how anyone else did" with scenarios {
  set_time_limit(5m)
  two_worlds.run(play, worlds => {
    (exam, (cy, _)) = (sat_quiz(), invited("cy"))
    _ = worlds.secretly_either(
      owner: exam.chief,
      outsiders: [cy, anonymous()],
      () => exam.chief.post_call(Server.candidates.add(exam.id, entry_for("Ed", "ABCDA"))),
      () => exam.chief.post_call(Server.candidates.add(exam.id, entry_for("Ed", "DDDAD"))),
    )
    exam.publish()
  })
}

test "a candidate can't tell that they've been entered, until their result is released"
    with scenarios {
  set_time_limit(5m)
  is_late = each(false, true)
  two_worlds.run(play, worlds => {
    (exam, (ed, _)) = (if is_late { released_quiz() } else { empty_quiz() }, invited("ed"))
    _ = worlds.secretly(
      owner: exam.chief,
      outsiders: [ed, anonymous()],
      () => exam.chief.post_call(Server.candidates.add(exam.id, entry_for("Ed", "ABCDA"))),
    )
  })
}

test "a candidate can't tell where a withdrawn result went, or why" with scenarios {
  set_time_limit(5m)
  two_worlds.run(play, worlds => {
    (exam, (ann, _)) = (released_quiz(), invited("ann"))
    moves = ["Amy", "Wu"].map(
      name => moving(exam, "ann", name, reason: "This is {name}'s sheet.", new_name: name)
    )
    _ = worlds.secretly_either(
      owner: exam.chief,
      outsiders: [ann, anonymous()],
      () => exam.chief.post_call(moves[0]),
      () => exam.chief.post_call(moves[1]),
    )
  })
}

// List what a lower role may use after `except`, so that a route that's added later is refused too.
const only_for_chiefs = """
  /_calls/people/* except /_calls/people/list /_calls/people/invite /_calls/people/withdraw
  /_calls/people/set_disabled
  """

// This is called for each of two users, on one server. If the test can't make an export work, it
// prints a line to add here, and a release waits for that.
fn set_up_users(name: Str) -> Customer {
  (user, signed_out, admin) = (joined(name), joined("old-{name}"), signed_in("admin"))
  expect signed_out.post("/_calls/sign_out", "").status() == 204
  ((clerk, _), (leaver, leaver_id)) =
    (invited("clerk-{name}", :examiner), invited("left-{name}", :examiner))
  mistake = admin.send(Server.exams.overview(empty_quiz().id))
  admin.send(Server.exams.delete(Seen.of(mistake)))
  exam = empty_quiz()
  admin.send(Server.candidates.add(exam.id, entry_for(name, "ABCDA")))
  exam.publish()
  admin.send(accept_2c(exam.id))
  admin.send(amending(exam, name, 1, :b))
  for question in [3, 4] { user.send(Server.requests.add(exam.id, question, :a)) }
  user.send(cancelling(exam, user, 1))

  // They've also had a result withdrawn.
  mixed_up = empty_quiz()
  admin.send(Server.candidates.add(mixed_up.id, entry_for(name, "ABCDA")))
  mixed_up.publish()
  other = "other-{name}"
  _ = admin.send(moving(mixed_up, name, other, reason: "Not {name}'s.", new_name: other))

  Customer {
    people: [user],
    staff: [copy admin, copy clerk],  // They may see every user's data.
    staff_only: [
      "/_calls/amendments/*", "/_calls/candidates/*", "/_calls/drafts/*", "/_calls/exams/*",
      "/_calls/history/*", "/_calls/people/*", "/_calls/publishing/*", "/_calls/questions/*",
      "/_calls/rechecks/*", "/_calls/spreadsheets/*",
    ],
    refused: [
      (signed_out, "/_calls/account/me"),
      (copy clerk, only_for_chiefs),
      (clerk, "/_calls/publishing/publish /_calls/exams/delete /_calls/rechecks/decline"),
    ],
    leavers: [(leaver, admin.new_call(Server.people.set_disabled(leaver_id, true)))],
  }
}
