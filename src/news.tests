// Whom a release has news for. The chief's dialog, the mail and the accounts all have to agree.
import test_tabs { css }
import server/scenarios { Checkpoint, checkpoint, start, wait }
import ./account { joined }
import ./biology { Biology, released_biology, sat_biology }
import ./candidates
import ./drafts
import ./main { play }
import ./requests
import ./scenes { TestExam, accounts, amending, declining, entry_for, moving, standings }

with scenarios, test_tabs

const first_result = "Your result is out"
const corrected = "The answer key has been corrected"
const amended = "Your answer sheet has been amended"

// The subjects of the mails that someone has had, once all that's waiting has gone.
fn subjects(since: Checkpoint, name: Str) -> List<Text> {
  wait(1m)
  since.outgoing_calls("MAIL {name}@example.com").map(it => it.header("subject")).sorted()
}

fn publish_to(exam: TestExam, release: Int, audience: Str) {
  tab = exam.chief.open_tab("/exams/{exam.id}/regrade")
  tab.click("Publish release {release}")
  expect tab.has_text(css("dialog"), "go to {audience} together")
  tab.click("Publish")
}

test "a release with no correction is news to a late sheet, and once to an amended one" {
  play(() => {
    Biology { exam, ann, bo, eve } = released_biology()
    since = checkpoint()
    eve.send(Server.candidates.add(exam.id, entry_for("Cy", "ABCDABC-CC")))
    eve.send(amending(exam, "Ann", 8, :d))
    eve.send(amending(exam, "Ann", 9, :a))
    publish_to(exam, 2, "2 candidates")

    expect standings([ann]) == ["9 of 10 90.0% A"]
    expect ["ann", "bo", "cy"].map(name => subjects(since, name)) == [[amended], [], [first_result]]
    expect accounts(exam, bo).map(it => it.release) == [1]
  })
}

test "a correction is news to everyone, but a first result or an amendment is the subject" {
  play(() => {
    Biology { exam, ann, bo, eve } = released_biology()
    since = checkpoint()
    eve.send(Server.candidates.add(exam.id, entry_for("Cy", "ABCDABC-CC")))
    eve.send(Server.drafts.add(exam.id, 1, :drop, "It was misprinted."))
    eve.send(amending(exam, "Bo", 9, :a))
    publish_to(exam, 2, "3 candidates")

    expect ["ann", "bo", "cy"].map(name => subjects(since, name))
      == [[corrected], [amended], [first_result]]
    cy = joined("cy")
    expect standings([ann, bo, cy]) == ["6 of 9 66.7% B held", "8 of 9 88.9% A", "6 of 9 66.7% C"]
    expect cy.open_tab("/results/{exam.id}").texts(css(".story"))
      == ["The original key would have given you 7 of 10 (70.0%)."]
  })
}

test "a correction that changes no marks is still news, with its reason" {
  play(() => {
    Biology { exam, ann, eve, .. } = released_biology()
    eve.send(amending(exam, "Bo", 9, :a))
    publish_to(exam, 2, "1 candidate")
    wait(1m)
    since = checkpoint()
    eve.send(Server.drafts.add(exam.id, 1, :accept(:b), "B is right too."))
    publish_to(exam, 3, "2 candidates")

    expect ["ann", "bo"].map(name => subjects(since, name)) == [[corrected], [corrected]]
    tab = ann.open_tab("/results/{exam.id}")
    expect tab.texts(css("[role=tab]")) == ["Release 3 (current)", "Release 1"]
    expect tab.texts(css(".story, .errata strong, .errata p")) == [
      "You had 7 of 10 (70.0%), and the grade B. Your grade stays the same.",
      "Question 1: B was also accepted",
      "B is right too.",
    ]
  })
}

test "each kind of news waits until mail is set up, and keeps its subject" {
  play(() => {
    (_, bo, exam) = (joined("ann"), joined("bo"), sat_biology())
    since = checkpoint()
    start(["MAIL_FROM="])
    exam.publish()
    exam.chief.send(amending(exam, "Bo", 9, :a))
    exam.publish()
    exam.chief.send(Server.drafts.add(exam.id, 1, :drop, "It was misprinted."))
    exam.publish()
    bo.send(Server.requests.add(exam.id, 10, :b))
    exam.chief.send(declining(exam))
    _ = exam.chief.send(moving(exam, "ann", "ann.wu"))
    expect subjects(since, "bo").is_empty()

    start(["MAIL_FROM=app@example.com"])
    expect ["ann", "ann.wu", "bo"].map(name => subjects(since, name)) == [
      ["A result has been withdrawn"],
      [first_result],
      ["A recheck that you requested has been declined", corrected, amended, first_result],
    ]
    expect since.outgoing_calls("MAIL").size == 6
  })
}
