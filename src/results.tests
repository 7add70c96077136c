import calls { Edit }
import test_tabs { css }
import server/scenarios { anonymous, as_user, becomes_true, checkpoint }
import ./account { joined, mailed_code, signed_in }
import ./candidates
import ./exams
import ./main { play }
import ./people { invited }
import ./quiz { accept_2c, drop_4, released_quiz, sat_quiz }
import ./scenes { TestExam, account_rows, entry_for, moving }

with scenarios

test "a candidate gets only their own result, and only once it's released" {
  play(() => {
    (cy, exam) = (joined("cy"), sat_quiz())
    asking = Server.results.one(exam.id)
    expect cy.send(Server.results.mine()).is_empty()
    expect cy.send(asking) fails e and e.message == "You have no result for that exam."

    exam.publish()
    expect cy.send(asking).name == "Cy" and joined("bo").send(asking).name == "Bo"
    expect joined("mal").send(asking) fails e and e.message == "You have no result for that exam."
    expect anonymous().send(asking) fails e and e.kind is :signed_out
  })
}

test "only a chief can mend a mistyped address after a release, and the result moves with it" {
  play(() => {
    exam = released_quiz()
    mending = moving(exam, "ann", "anne", new_name: "Anne")
    expect invited("eve", :examiner).0.send(mending) fails e and e.kind is :forbidden
    _ = exam.chief.send(mending)
    expect joined("ann").send(Server.results.mine()).is_empty()
    expect joined("anne").send(Server.results.mine())[0].outcome.score.marks == 10
  })
}

test "a result can't be moved to an examiner's address, or to another candidate's" {
  play(() => {
    exam = released_quiz()
    for (name, refusal) in [("ADMIN", "is an examiner"), ("BO", "has already been entered")] {
      expect exam.chief.send(moving(exam, "ann", name, reason: "", new_name: name)) fails e
        and e.message.contains(refusal)
    }
  })
}

test "a result goes by the confirmed address, in capitals or not, and never by the name" {
  play(() => {
    (exam, since) = (released_quiz(), checkpoint())
    (name, email) = ("ann@example.com", "CY@Example.com")
    _ = anonymous().post_call(Server.account.join(name, email, "a-password", none))
    joining = Server.account.join(name, email, "a-password", mailed_code("cy", since))
    cy = as_user("cy").with_login(anonymous().post_call(joining))
    expect cy.send(Server.results.one(exam.id)).name == "Cy"
  })
}

test "a late candidate waits for the next release, which shows the others nothing new" {
  play(() => {
    (exam, cy, ed) = (released_quiz(), joined("cy"), joined("ed"))
    exam.chief.send(drop_4(exam.id))
    exam.publish()
    before = cy.send(Server.results.one(exam.id))

    exam.chief.send(Server.candidates.add(exam.id, entry_for("Ed", "ABCD-")))
    expect ed.send(Server.results.mine()).is_empty()
    exam.publish()
    [only] = ed.send(Server.results.one(exam.id)).breakdowns else panic("Ed has one result")
    expect only.outcome.score.percent() == 57.1 and only.corrections.size == 1
    expect cy.send(Server.results.one(exam.id)) == before
  })
}

test "a candidate's list has each of their released exams, with the last that was sat first" {
  play(() => {
    (earlier, later, _unreleased) = (released_quiz(), released_quiz(), sat_quiz())
    details = quiz.quiz_details()
    resit = Details {
      title: "Resit",
      sat_on: details.sat_on.plus_days(7) else panic("that's a date"),
    }

    _ = later.chief.send(Server.exams.set_details(later.id, Edit.of(details, resit)))
    earlier.chief.send(accept_2c(earlier.id))
    earlier.publish()

    listed = joined("cy").send(Server.results.mine())
    expect listed.map(it => "{it.details.title} {it.outcome.score.marks} {it.is_corrected}")
      == ["Resit 6 false", "Quiz 7 true"]
  })
}

// ## Through the page

test "a candidate sees the new key and an account of each change, as it's published"
    with test_tabs {
  play(() => {
    exam = released_quiz()
    for call in [accept_2c(exam.id), drop_4(exam.id)] { exam.chief.send(call) }
    tab = joined("cy").open_tab("/")
    tab.click("Quiz")
    expect tab.texts(css(".verdict h2, .grade-stamp, .story, .errata"))
      == ["Grade Pass", "60.0% 6 of 10 marks"]

    exam.chief.send(exam.publishing(left_out: ["4drop"]))
    expect becomes_true(20s, () => tab.is_visible("B and C are both right."))
    expect tab.is_visible(
      "You had 6 of 10 (60.0%), and the grade Pass. Your grade has gone up to Merit."
    )
    expect tab.texts(css(".errata strong")) == ["Question 2: C was also accepted"]
    expect tab.texts(css(".changed .accepted")) == ["B", "C"]
    expect account_rows(tab)[1] == "C | Now accepted | 0 / 1 → 1 / 1"

    exam.publish()
    expect becomes_true(20s, () => tab.is_visible("Release 3 (current)"))
    expect tab.texts(css(".verdict h2, .grade-stamp")) == ["Grade Merit", "57.1% 4 of 7 marks"]
    expect tab.has_text(
      css(".story"),
      "You had 7 of 10 (70.0%), and the grade Merit. Your score is now below",
    )
    expect tab.texts(css(".errata strong")) == ["Question 4 was dropped"]
    expect tab.texts(css(".boundaries [aria-current]")) == ["Merit from 70.0%"]
    expect tab.texts(css(".whole-key .accepted")) == ["A", "B", "C", "C", "A"]
    expect account_rows(tab) == [
      "A | Right | 1 / 1",
      "C | Right | 1 / 1",
      "C | Right | 2 / 2",
      "D | Dropped for everyone | 3 / 3 → 0 / 0",
      "B | Wrong | 0 / 3",
    ]

    tab.click("Release 1")
    expect tab.is_visible("This result has been replaced by release 3.")
    expect account_rows(tab)[1] == "C | Wrong | 0 / 1"
    tab.click("All your results")
    expect tab.texts(css(".grade-stamp, .cards strong, .cards .badge"))
      == ["Grade Merit", "57.1%", "Key corrected", "Grade held"]
  })
}

test "a first result that has corrections is compared with the original key" with test_tabs {
  play(() => {
    (exam, tab) = (sat_quiz(), joined("di").open_tab("/"))
    expect tab.is_visible("No results yet")
    exam.chief.send(accept_2c(exam.id))
    exam.publish()
    tab.visit("/results/{exam.id}")
    expect tab.is_visible("The original key would have given you 3 of 10 (30.0%).")
    expect account_rows(tab)[0] == "– | Not answered | 0 / 1"
  })
}

test "a long paper's account has every question" with test_tabs {
  play(() => {
    chief = signed_in("admin")
    id = chief.send(Server.exams.add(quiz.quiz_details(), 4, "ABC".repeat(41)))
    chief.send(Server.candidates.add(id, entry_for("Ann", "A".repeat(123))))
    TestExam { id, chief }.publish()
    tab = joined("ann").open_tab("/results/{id}")
    expect account_rows(tab).size == 123 and tab.is_visible("33.3% 41 of 123 marks")
  })
}
