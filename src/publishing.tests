import calls { Edit }
import tasks
import test_tabs { css }
import server/scenarios { kill, start }
import ./account { joined, signed_in }
import ./candidates
import ./drafts
import ./exams
import ./main { play }
import ./people { invited }
import ./quiz { accept_2c, drop_4, empty_quiz, released_quiz, sat_quiz }
import ./results
import ./scenes { TestExam, entry_for }

with scenarios

// Ann's, Bo's, Cy's and Di's, as the examiners see them.
fn listed_grades(exam: TestExam) -> List<Text> {
  exam.chief.send(Server.candidates.list(exam.id)).map(listed => {
    held = if listed.outcome.is_held { " held" } else { "" }
    "{listed.percent} {listed.outcome.grade.name}{held}"
  })
}

fn next_release(exam: TestExam) -> Int {
  exam.chief.send(Server.publishing.preview(exam.id, [])).regrade.release
}

test "a released grade is held through later releases and a restart, and can still rise" {
  play(() => {
    exam = released_quiz()
    exam.chief.send(drop_4(exam.id))
    exam.publish()
    expect listed_grades(exam) == ["100.0 Merit", "100.0 Merit", "42.9 Pass held", "0.0 Fail"]

    kill()
    start([])
    exam.chief.send(Server.drafts.add(exam.id, 1, :drop, "It was misprinted."))
    exam.publish()
    expect listed_grades(exam)[2] == "33.3 Pass held"

    exam.chief.send(Server.drafts.add(exam.id, 5, :accept(:b), "B is right too."))
    exam.publish()
    expect listed_grades(exam) == ["100.0 Merit", "100.0 Merit", "83.3 Merit", "50.0 Pass"]
  })
}

test "a grade that was never released isn't held" {
  play(() => {
    exam = sat_quiz()
    exam.chief.send(drop_4(exam.id))
    exam.publish()
    expect listed_grades(exam)[2] == "42.9 Fail"
  })
}

test "only a chief can publish" {
  play(() => {
    exam = sat_quiz()
    expect invited("eve", :examiner).0.send(exam.publishing()) fails e
      and e.message == "Only a chief examiner can publish."
    expect invited("ann").0.send(exam.publishing()) fails e and e.kind is :forbidden
  })
}

test "each candidate is given the outcome that the preview showed" {
  play(() => {
    exam = released_quiz()
    TestExam { id, chief } = exam
    chief.send(accept_2c(id))
    exam.publish()
    chief.send(Server.candidates.add(id, entry_for("Ed", "ACC--")))
    for call in [drop_4(id), Server.drafts.add(id, 5, :accept(:b), "B is right too.")] {
      chief.send(call)
    }

    comparisons = chief.send(Server.publishing.preview(id, ["5b"])).regrade.comparisons
    expect comparisons.map(it => it.after.score.marks) == [7, 7, 4, 1, 4]
    chief.send(exam.publishing(left_out: ["5b"]))
    for comparison in comparisons {
      expect joined(comparison.name.lower_ascii()).send(Server.results.mine())[0].outcome
        == comparison.after
    }
  })
}

test "a draft that's left out stays a draft, unless its question is dropped" {
  play(() => {
    exam = released_quiz()
    TestExam { id, chief } = exam
    accept_4c = Server.drafts.add(id, 4, :accept(:c), "C is closest.")
    for call in [accept_2c(id), drop_4(id), copy accept_4c] { chief.send(call) }
    expect exam.publish() fails e and e.message.starts_with("Question 4 can't both be dropped")

    chief.send(exam.publishing(left_out: ["2c", "4c"]))
    expect chief.send(Server.drafts.list(id)).map(it => it.draft.correction.code()) == ["2c"]
    expect chief.send(accept_4c) fails e and e.message == "Question 4 has already been dropped."
  })
}

test "every ticked draft is previewed and released, up to the longest paper's last question"
    with test_tabs {
  play(() => {
    (chief, cy) = (signed_in("admin"), joined("cy"))
    id = chief.send(Server.exams.add(quiz.quiz_details(), 4, "A".repeat(500)))
    chief.send(Server.candidates.add(id, entry_for("Cy", "A".repeat(397) + "B".repeat(103))))
    TestExam { id, chief }.publish()
    chief.send(Server.drafts.add(id, 100, :drop, "It was misprinted."))
    for question in 498..=500 {
      chief.send(Server.drafts.add(id, question, :accept(:b), "B is right too."))
    }

    tab = chief.open_tab("/exams/{id}/regrade")
    expect tab.texts(css(".standing")) == ["397 / 500 79.4% B", "399 / 499 80.0% A"]
    tab.click("Publish release 2")
    titles: List<Text> = [
      "Question 100: drop",
      "Question 498: also accept B",
      "Question 499: also accept B",
      "Question 500: also accept B",
    ]
    expect tab.texts(css(".errata strong")) == titles
    tab.click("Publish")

    given = cy.send(Server.results.one(id)).breakdowns[0]
    (score, grade) = (given.outcome.score, given.outcome.grade)
    expect given.corrections.map(it => it.title()) == titles
    expect "{score.marks} / {score.out_of} {score.percent()}% {grade.name}" == "399 / 499 80.0% A"
    expect chief.send(Server.drafts.list(id)).is_empty()
  })
}

test "a release needs candidates, something new, and a question that counts" {
  play(() => {
    expect empty_quiz().publish() fails e and e.message == "Enter the candidates' answers first."
    exam = released_quiz()
    expect exam.publish() fails e and e.message == "There's nothing new to publish."
    for question in 1..=5 {
      exam.chief.send(Server.drafts.add(exam.id, question, :drop, "Bad."))
    }

    expect exam.publish() fails e and e.message == "At least one question has to count."
  })
}

test "a release fixes the key, the boundaries and the answers" {
  play(() => {
    TestExam { id, chief } = released_quiz()
    (setup, di) = (chief.send(Server.exams.setup(id)), chief.send(Server.candidates.list(id))[3])
    for reply in [
      chief.post_call(Server.exams.set_paper(id, Edit.of(setup.paper, setup.paper))),
      chief.post_call(Server.exams.set_scale(id, Edit.of(setup.scale, setup.scale[1..]))),
      chief.post_call(Server.exams.delete(Seen.of(chief.send(Server.exams.overview(id))))),
      chief.post_call(
        Server.candidates.update(id, di.id, Edit.of(di.entry, entry_for("Di", "ABCDA")))
      ),
      chief.post_call(Server.candidates.remove(id, Seen.of([(di.id, di.entry)]))),
    ] {
      expect reply.status() == 400 and reply.contains("been released, so")
    }
  })
}

test "of two chiefs who publish at once, one succeeds" {
  play(() => {
    exam = released_quiz()
    exam.chief.send(accept_2c(exam.id))
    (chiefs, call) = ([copy exam.chief, invited("eve", :chief).0], exam.publishing())
    replies = simulate(only: [], () => tasks.map_index(2, i => chiefs[i].post_call(call)))
    expect replies.count(reply => reply.status() == 200) == 1
    expect next_release(exam) == 3
  })
}

test "a release is saved whole and once, even if the server crashes or its disk fails" {
  set_time_limit(5m)
  play(() => {
    exam = released_quiz()
    exam.chief.send(drop_4(exam.id))
    (same_caller, call) = (exam.chief.with_header("idempotency-key", "release"), exam.publishing())
    _ = simulate(() => same_caller.post_call(call))
    same_caller.send(call)
    expect next_release(exam) == 3
    expect listed_grades(exam) == ["100.0 Merit", "100.0 Merit", "42.9 Pass held", "0.0 Fail"]
  })
}
