import calls { Edit }
import server/scenarios { anonymous }
import ./account { joined }
import ./candidates
import ./main { play }
import ./people { invited }
import ./quiz { Quiz, accept_2c, drop_4, entry_for, released_quiz, sat_quiz }

with scenarios

test "a candidate gets only their own result, and only once it's released" {
  play(() => {
    (cy, exam) = (joined("cy"), sat_quiz())
    asking = Server.results.one(exam.id)
    expect cy.send(Server.results.mine()).is_empty()
    expect cy.send(asking) fails e and e.message == "You have no result for that exam."

    exam.publish()
    expect cy.send(asking).name == "Cy" and joined("bo").send(asking).name == "Bo"
    expect joined("mal").send(asking) fails e and e.message == "You have no result for that exam."
    expect anonymous().send(asking) fails e and e.kind is :signed_out
  })
}

test "only a chief can mend a mistyped address after a release, and the result moves with it" {
  play(() => {
    Quiz { id, chief } = released_quiz()
    listed = chief.send(Server.candidates.list(id))[0]
    mending =
      Server.candidates.update(id, listed.id, Edit.of(listed.entry, entry_for("Anne", "ABCDA")))
    expect invited("eve", :examiner).0.send(mending) fails e and e.kind is :forbidden
    _ = chief.send(mending)
    expect joined("ann").send(Server.results.mine()).is_empty()
    expect joined("anne").send(Server.results.mine())[0].outcome.score.marks == 10
  })
}

test "a late candidate waits for the next release, which shows the others nothing new" {
  play(() => {
    (exam, cy, ed) = (released_quiz(), joined("cy"), joined("ed"))
    exam.chief.send(drop_4(exam.id))
    exam.publish()
    before = cy.send(Server.results.one(exam.id))

    exam.chief.send(Server.candidates.add(exam.id, entry_for("Ed", "ABCD-")))
    expect ed.send(Server.results.mine()).is_empty()
    exam.publish()
    [only] = ed.send(Server.results.one(exam.id)).breakdowns else panic("Ed has one result")
    expect only.outcome.score.percent() == 57.1 and only.corrections.size == 1
    expect cy.send(Server.results.one(exam.id)) == before
  })
}
