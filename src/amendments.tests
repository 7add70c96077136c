import tasks
import test_tabs { css }
import server/scenarios { checkpoint, last_as_reply, wait }
import ./biology { Biology, mail_counts, released_biology }
import ./candidates
import ./drafts
import ./exams
import ./main { play }
import ./people { invited }
import ./publishing
import ./results
import ./scenes {
  TestExam, account_rows, accounts, amending, drafted, entry_for, sheet_of, standing, table_rows,
}

with scenarios

test "an amendment that makes no sense is refused with the reason" {
  play(() => {
    Biology { exam, eve, .. } = released_biology()
    eve.send(Server.drafts.add(exam.id, 10, :drop, "It was misprinted."))
    exam.publish()
    eve.send(amending(exam, "Ann", 2, none))
    cases: List<(Int, Answer, Text)> = [
      (0, :a, "There's no question 0."),
      (11, :a, "There's no question 11."),
      (Int.min_value(), :a, "There's no question {Int.min_value()}."),
      (1, :e, "Question 1 has no choice E."),
      (1, :a, "Question 1 is already recorded as A."),
      (8, none, "Question 8 is already recorded as blank."),
      (10, :b, "Question 10 has already been dropped."),
      (2, :c, "That answer already has a draft amendment."),
    ]
    for (question, answer, message) in cases {
      expect eve.send(amending(exam, "Ann", question, answer)) fails e and e.message == message
    }

    eve.send(amending(exam, "Bo", 2, :c))
    expect drafted(exam) == ["Ann, question 2: B to blank", "Bo, question 2: B to C"]
    expect eve.send(Server.exams.overview(exam.id)).draft_count == 2
  })
}

test "a late sheet is edited and not amended, and a released one the other way round" {
  play(() => {
    Biology { exam, eve, .. } = released_biology()
    TestExam { id, chief } = exam
    eve.send(Server.candidates.add(id, entry_for("Cy", "AAAAAAAAAA")))
    expect eve.send(amending(exam, "Cy", 2, :b)) fails e
      and e.message == "Cy has no result yet, so edit their answers instead."

    edits = eve.send(Server.candidates.list(id)).map(it => {
      Server.candidates.update(id, it.id, Edit.of(it.entry, entry_for(it.entry.name, "ABCDABCDAB")))
    })

    expect eve.send(edits[2]).answers == "ABCDA BCDAB"
    expect chief.send(edits[0]) fails e and e.message.contains("only an amendment can change")
  })
}

test "only its author or a chief can reword or withdraw an amendment, and the list says so" {
  play(() => {
    Biology { exam, eve, .. } = released_biology()
    eve.send(amending(exam, "Ann", 8, :d))
    (caller, may) = match each(0..3) {
      0 => (eve, true)
      1 => (copy exam.chief, true)
      else => (invited("fay", :examiner).0, false)
    }

    (change, status) = (Edit<Reason>.of("A faint mark.", "Better."), if may { 200 } else { 403 })
    rewording = Server.amendments.reword(exam.id, sheet_of(exam, "Ann"), 8, change)
    expect caller.post_call(rewording).status() == status

    listed = caller.send(Server.amendments.list(exam.id))[0]
    expect listed.may_change == may and listed.author == "eve"
    expect (listed.draft.change.amendment.reason == "Better.") == may
    withdrawing = Server.amendments.withdraw(exam.id, Seen.of(listed.draft))
    expect caller.post_call(withdrawing).status() == status
    expect drafted(exam).is_empty() == may
  })
}

test "of two examiners who amend one answer at once, one succeeds" {
  play(() => {
    Biology { exam, eve, .. } = released_biology()
    examiners = [copy exam.chief, eve]
    attempts = [amending(exam, "Ann", 8, :c), amending(exam, "Ann", 8, :d)]
    replies = simulate(only: [], () => tasks.map_index(2, i => examiners[i].post_call(attempts[i])))
    expect replies.map(reply => reply.status()).sorted() == [200, 400]
    expect drafted(exam).size == 1
  })
}

// ## Publishing

test "an amendment that costs a mark holds the grade, and the answer can be amended back" {
  play(() => {
    Biology { exam, ann, bo, eve } = released_biology()
    since = checkpoint()
    eve.send(amending(exam, "Bo", 1, :b))
    expect eve.send(amending(exam, "Bo", 1, :c)) fails e
      and e.message.contains("already has a draft")
    exam.publish()
    expect standing(accounts(exam, bo)[0].outcome) == "7 of 10 70.0% A held"

    eve.send(amending(exam, "Bo", 1, :a))
    exam.publish()
    given = accounts(exam, bo).reversed()
    expect given[2].release == 3 and standing(given[2].outcome) == "8 of 10 80.0% A"
    expect given.map(it => (it.lines[0].answer_before, it.lines[0].answer))
      == [(some(:a), some(:a)), (some(:a), some(:b)), (some(:b), some(:a))]
    expect accounts(exam, ann).size == 1 and mail_counts(since) == [0, 2]
    expect last_as_reply(since.outgoing_calls("MAIL bo@example.com")).body.lines()[..3] == [
      "Your answer sheet has been amended for Biology.",
      "",
      "https://app.example/results/{exam.id}",
    ]
  })
}

test "an amendment is previewed and published with corrections, and marked by the new key" {
  play(() => {
    Biology { exam, ann, bo, eve } = released_biology()
    since = checkpoint()
    eve.send(amending(exam, "Ann", 9, :b))
    eve.send(Server.drafts.add(exam.id, 9, :accept(:b), "B is right too."))
    eve.send(Server.drafts.add(exam.id, 10, :drop, "It was misprinted."))
    for code in [eve.send(Server.amendments.list(exam.id))[0].draft.change.code(), "9b"] {
      comparisons = eve.send(Server.publishing.preview(exam.id, [code])).regrade.comparisons
      expect standing(comparisons[0].after) == "7 of 9 77.8% B"
    }

    exam.publish()
    (anns, bos) = (accounts(exam, ann), accounts(exam, bo))
    for given in [anns, bos] {
      expect given.size == 2 and standing(given[0].outcome) == "8 of 9 88.9% A"
      expect given[0].corrections.map(it => it.code()) == ["9b", "10drop"]
    }

    expect (anns[0].score_before.marks, anns[0].score_before.out_of) == (7, 10)
    expect anns[0].amendments.size == 1 and bos[0].amendments.is_empty()
    expect mail_counts(since) == [1, 1] and drafted(exam).is_empty()

    // Her list still says that the key was corrected, when that's no longer the latest news.
    eve.send(amending(exam, "Ann", 8, :d))
    exam.publish()
    expect ann.send(Server.results.mine())[0].is_corrected
  })
}

test "an amendment that's left out stays a draft, unless its question is dropped" {
  play(() => {
    Biology { exam, ann, eve, .. } = released_biology()
    for question in [8, 9] { eve.send(amending(exam, "Ann", question, :a)) }
    eve.send(Server.drafts.add(exam.id, 8, :drop, "It was misprinted."))
    expect exam.publish() fails e
      and e.message
        == "One release can't both drop question 8 and amend Ann's answer to it. Untick one."

    codes = eve.send(Server.amendments.list(exam.id)).map(it => it.draft.change.code())
    exam.chief.send(exam.publishing(left_out: codes))
    expect drafted(exam) == ["Ann, question 9: C to A"]
    expect accounts(exam, ann)[0].amendments.is_empty()
  })
}

// ## Through the page

test "a candidate sees each old and new answer, its marks and the reason" with test_tabs {
  play(() => {
    Biology { exam, ann, eve, .. } = released_biology()
    eve.send(amending(exam, "Ann", 8, :d))
    eve.send(amending(exam, "Ann", 10, none, reason: "It was rubbed out."))
    exam.publish()

    tab = ann.open_tab("/results/{exam.id}")
    expect tab.texts(css(".verdict h2, .grade-stamp, .story, .errata strong, .errata p")) == [
      "Grade A",
      "80.0% 8 of 10 marks",
      "You had 7 of 10 (70.0%), and the grade B. Your grade has gone up to A.",
      "Question 8: your answer was amended from blank to D",
      "A faint mark.",
      "Question 10: your answer was amended from C to blank",
      "It was rubbed out.",
    ]
    expect tab.count(css(".changed tbody tr")) == 2
    expect account_rows(tab)[7..] == [
      "blank → D | Right | 0 / 1 → 1 / 1",
      "C | Wrong | 0 / 1",
      "C → blank | Not answered | 0 / 1",
    ]

    tab.click("Release 1")
    expect tab.texts(css(".verdict h2, .grade-stamp, .errata"))
      == ["Grade B", "70.0% 7 of 10 marks"]
    expect account_rows(tab)[7] == "– | Not answered | 0 / 1"
  })
}

test "Releases lists each amendment, and Candidates has the amended answers" with test_tabs {
  play(() => {
    Biology { exam, eve, .. } = released_biology()
    eve.send(amending(exam, "Bo", 1, :b))
    exam.publish()
    eve.send(amending(exam, "Bo", 1, :c, reason: "A second look."))
    eve.send(amending(exam, "Ann", 8, :d))
    exam.publish()

    tab = eve.open_tab("/exams/{exam.id}/releases")
    expect tab.texts(css("article h2, article tbody tr > *")).join(" | ")
      == "Release 3 | Ann ann@example.com | 8 | blank → D | A faint mark. | "
        + "Bo bo@example.com | 1 | B → C | A second look. | "
        + "Release 2 | Bo bo@example.com | 1 | A → B | A faint mark. | Release 1"

    tab.click("Candidates")
    expect table_rows(tab) == [
      "Ann | ann@example.com | ABCDA BCDCC | 8 / 10 | 80.0% | A | Amend",
      "Bo | bo@example.com | CBCDA BCDCC | 7 / 10 | 70.0% | A (held) | Amend",
    ]
  })
}

test "an examiner drafts an amendment with no request, rewords it and withdraws it" with test_tabs {
  play(() => {
    Biology { exam, eve, .. } = released_biology()
    tab = eve.open_tab("/exams/{exam.id}/candidates")
    tab.click("Amend Bo's sheet")
    tab.type("Question number", "2")
    expect tab.is_disabled(css("dialog .changes button", text: "B"))
    tab.click("Blank")

    // An answer isn't carried over to another question.
    tab.type("Question number", "3")
    expect tab.is_disabled("Save draft")
    tab.click("Blank")
    tab.type("Reason", "It was rubbed out.")
    tab.click("Save draft")

    tab.click("Regrade")
    tab.click("Reword Bo, question 3: C to blank")
    tab.type("Reason", "A smudge.")
    tab.click("Save")
    expect tab.texts(css(".draft strong, .draft p, .draft small"))
      == ["Bo, question 3: C to blank", "bo@example.com", "A smudge.", "eve"]
    tab.click("Withdraw Bo, question 3: C to blank")
    tab.click("Withdraw it")
    expect tab.is_visible("No drafts")
  })
}

test "the preview follows an amendment's tick, and only the ticked ones are published"
    with test_tabs {
  play(() => {
    Biology { exam, eve, .. } = released_biology()
    for (name, question) in [("Bo", 1), ("Ann", 9), ("Ann", 8)] {
      eve.send(amending(exam, name, question, :d))
    }

    tab = exam.chief.open_tab("/exams/{exam.id}/regrade")
    expect table_rows(tab).map(row => Text(row.cut('|').1 else "")) == [
      " 8 / 10 80.0% A | 7 / 10 70.0% A (held) | Held",
      " 7 / 10 70.0% B | 8 / 10 80.0% A | Goes up",
    ]

    tab.click("Bo, question 1: A to D")
    tab.reload()
    expect tab.texts(css(".person small")) == ["ann@example.com"]
    tab.click("Publish release 2")
    expect tab.has_text(css("dialog"), "go to 1 candidate together")
    expect tab.texts(css("dialog .errata strong"))
      == ["Ann, question 8: blank to D", "Ann, question 9: C to D"]
    tab.set_network(each(:ok, :lost_reply(1)))
    tab.click("Publish")
    wait(45s)
    expect tab.is_disabled("Publish release 3") and drafted(exam) == ["Bo, question 1: A to D"]
  })
}

test "a draft of either kind isn't withdrawn if it's reworded while the question is asked"
    with test_tabs {
  play(() => {
    Biology { exam, eve, .. } = released_biology()
    eve.send(amending(exam, "Ann", 8, :d))
    eve.send(Server.drafts.add(exam.id, 9, :drop, "A faint mark."))
    change = Edit<Reason>.of("A faint mark.", "A smudge.")
    (title, rewording) = if each(true, false) {
      (
        "Ann, question 8: blank to D",
        Server.amendments.reword(exam.id, sheet_of(exam, "Ann"), 8, change),
      )
    } else {
      ("Question 9: drop", Server.drafts.reword(exam.id, "9drop", change))
    }

    tab = exam.chief.open_tab("/exams/{exam.id}/regrade")
    tab.click("Withdraw {title}")
    _ = eve.send(rewording)
    wait(20s)
    tab.click("Withdraw it")
    expect eve.send(Server.exams.overview(exam.id)).draft_count == 2

    tab.click("Withdraw {title}")
    tab.click("Withdraw it")
    expect eve.send(Server.exams.overview(exam.id)).draft_count == 1
  })
}
