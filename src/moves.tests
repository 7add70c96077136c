// Moving a released sheet to another address.
import calls { Edit }
import tasks
import test_tabs { css }
import server/scenarios {
  Checkpoint, TestClient, becomes_true, checkpoint, kill, last_as_reply, set_peer, start, wait,
}
import ./account { joined }
import ./biology { Biology, released_biology }
import ./candidates { Entry }
import ./drafts
import ./exams
import ./history
import ./main { play }
import ./people { id_of, invited }
import ./publishing
import ./quiz
import ./results
import ./scenes { TestExam, entry_for, moving, table_rows }

with scenarios, test_tabs

const ann_wus = "This is Ann Wu's sheet."

fn grades(candidate: TestClient) -> List<Text> {
  candidate.send(Server.results.mine()).map(it => Text(it.outcome.grade.name))
}

fn notices(candidate: TestClient) -> List<Text> {
  candidate.send(Server.results.withdrawn()).map(it => "{it.title} {it.withdrawn_on}")
}

fn listed_moves(exam: TestExam, examiner: TestClient) -> List<Text> {
  examiner.send(Server.history.moves(exam.id)).map(move => {
    "{move.details.grade.name} from {move.old_address} to {move.details.new_address}".replace(
      "@example.com",
      "",
    )
  })
}

test "a result that's moved away and replaced leaves a trace" {
  play(() => {
    Biology { exam, ann, eve, .. } = released_biology()
    _ = exam.chief.send(moving(exam, "ann", "ann.wu"))
    expect grades(ann).is_empty() and notices(ann) == ["Biology 2027-03-01"]
    expect listed_moves(exam, eve) == ["B from ann to ann.wu"]
    record = eve.send(Server.history.moves(exam.id))

    exam.chief.send(Server.candidates.add(exam.id, entry_for("Ann", "DDDADDDADD")))
    exam.publish()
    outcome = ann.send(Server.results.mine())[0].outcome
    expect grades(ann) == ["F"] and outcome.score.percent() == 0.0 and not outcome.is_held
    expect notices(ann) == ["Biology 2027-03-01"]
    expect eve.send(Server.history.moves(exam.id)) == record

    is_listed = eve.open_tab("/exams/{exam.id}/releases").screen().contains("ann.wu@example.com")
    is_told = ann.open_tab("/").screen().contains("was withdrawn")
    expect (is_listed, is_told) == (true, true)
  })
}

test "a move needs a reason that isn't blank, of up to 500 characters" {
  play(() => {
    Biology { exam, ann, .. } = released_biology()
    for reason in ["", "   ", "\u{a0}\n", "é".repeat(501)] {
      expect exam.chief.send(moving(exam, "ann", "ann.wu", reason: reason)) fails e
        and e.message == "Say why the result is moving, in up to 500 characters."
    }

    expect grades(ann) == ["B"]
    _ = exam.chief.send(moving(exam, "ann", "ann.wu", reason: "é".repeat(500)))
    expect grades(ann).is_empty()
  })
}

test "the chief is asked for a reason only when a released sheet's address changes" {
  play(() => {
    Biology { exam, ann, .. } = released_biology()
    exam.chief.send(Server.candidates.add(exam.id, entry_for("Cy", "ABCDABCDAB")))
    tab = exam.chief.open_tab("/exams/{exam.id}/candidates")
    for (name, address) in [("Cy", "cyril@example.com"), ("Ann", "ANN@example.com")] {
      tab.click("Edit {name}")
      tab.type("Email", address)
      expect not tab.is_visible("Reason for the move")
      tab.click("Save")
      expect not tab.is_visible("Save") and tab.is_visible(address.lower_ascii())
    }

    tab.click("Edit Ann")
    tab.type("Email", "ann.wu@example.com")
    tab.type("Reason for the move", "   ")
    tab.click("Save")
    expect tab.screen().contains("Say why the result is moving") and grades(ann) == ["B"]
    tab.type("Reason for the move", ann_wus)
    tab.click("Save")
    expect tab.is_visible("ann.wu@example.com") and grades(ann).is_empty()
  })
}

test "examiners see an exam's moves under Releases, newest first and as they were made" {
  play(() => {
    Biology { exam, eve, .. } = released_biology()
    TestExam { id, chief } = exam
    tab = eve.open_tab("/exams/{id}/releases")
    expect not tab.is_visible("Results moved to another address")

    _ = chief.send(moving(exam, "ann", "ann.wu", reason: ann_wus))
    wait(2h)
    _ = chief.send(moving(exam, "bo", "bob", new_name: "Bob"))

    // None of this shows in the list, though it takes Ann's grade up to an A.
    _ = chief.send(moving(quiz.released_quiz(), "cy", "cyril"))
    _ = chief.send(Server.account.rename(Edit.of("Chief Examiner", "Dr Okafor")))
    chief.send(Server.drafts.add(id, 9, :accept(:c), "C is right too."))
    exam.publish()
    expect grades(joined("ann.wu")) == ["A"]

    tab.reload()
    expect table_rows(tab) == [
      "Mar 1, 2027, 11:01 AM by Chief Examiner | Bo bo@example.com | Bob bob@example.com | A | It was mistyped.",
      "Mar 1, 2027, 9:01 AM by Chief Examiner | Ann ann@example.com | Ann ann.wu@example.com | B | {ann_wus}",
    ]
  })
}

test "of two chiefs who move one sheet at once, one succeeds and is on record" {
  play(() => {
    Biology { exam, eve, .. } = released_biology()
    (chiefs, targets) = ([copy exam.chief, invited("fay", :chief).0], ["ann.wu", "anne"])
    attempts = targets.map(to => moving(exam, "ann", to))
    replies = simulate(only: [], () => tasks.map_index(2, i => chiefs[i].post_call(attempts[i])))
    expect replies.count(reply => reply.status() == 200) == 1
    winner = replies.find_where(reply => reply.status() == 200) else panic("one succeeded")
    expect listed_moves(exam, eve) == ["B from ann to {targets[winner]}"]
  })
}

test "the old address sees a notice in place of the result" {
  play(() => {
    Biology { exam, ann, bo, .. } = released_biology()
    tab = ann.open_tab("/")
    _ = exam.chief.send(moving(exam, "ann", "ann.wu"))
    expect becomes_true(20s, () => tab.count(css(".result-card")) == 0)
    expect tab.texts(css("main h1, .empty, #withdrawn p")) == [
      "Your results",
      "Biology: A result released to this address was withdrawn on Mar 1, 2027 (UTC).",
    ]
    expect notices(bo).is_empty() and notices(joined("ann.wu")).is_empty()
  })
}

test "two sheets are swapped in three moves, which last through a restart" {
  play(() => {
    Biology { exam, ann, bo, eve } = released_biology()
    restart_after = each(0..4)
    for i, (from, to) in [("ann", "spare"), ("bo", "ann"), ("spare", "bo")] {
      _ = exam.chief.send(moving(exam, from, to))
      if i == restart_after {
        kill()
        start([])
      }
    }

    expect grades(ann) == ["A"] and notices(ann) == ["Biology 2027-03-01"]
    expect grades(bo) == ["B"] and notices(bo) == ["Biology 2027-03-01"]
    expect listed_moves(exam, eve)
      == ["B from spare to bo", "A from bo to ann", "B from ann to spare"]
  })
}

test "an address has a notice for each sheet that's away, dated when it last left" {
  play(() => {
    Biology { exam, ann, .. } = released_biology()

    // There's a move each day from March 1. Beside it are the days on Ann's notices afterward.
    steps: List<(Text, Text, List<Int>)> = [
      ("ann", "spare", [1]),
      ("bo", "ann", [1]),
      ("ann", "bo", [3, 1]),
      ("spare", "ann", [3]),
      ("ann", "spare", [5, 3]),
      ("spare", "other", [5, 3]),
    ]

    for (from, to, days) in steps {
      _ = exam.chief.send(moving(exam, from, to))
      expect notices(ann) == days.map(day => "Biology 2027-03-0{day}")
      wait(24h)
    }
  })
}

// ## The desk

fn make_examiner(chief: TestClient, name: Str) {
  chief.send(Server.people.set_role(id_of(chief, name), :examiner))
}

test "an examiner whose sheet is moved stays shut out of the desk, and can have it back" {
  play(() => {
    Biology { exam, bo, eve, .. } = released_biology()
    TestExam { id, chief } = exam
    make_examiner(chief, "bo")
    _ = chief.send(moving(exam, "bo", "bo2"))
    expect bo.send(Server.exams.list()).is_empty()
    for reply in [
      bo.post_call(Server.candidates.list(id)),
      bo.post_call(Server.publishing.preview(id, [])),
      bo.post_call(Server.history.moves(id)),
      bo.post_call(quiz.drop_4(id)),
    ] {
      expect reply.status() == 403 and reply.contains("You sat this exam")
    }

    expect bo.open_tab("/").has_text(css("#withdrawn"), "Biology")
    expect bo.send(quiz.drop_4(quiz.empty_quiz().id)) succeeds

    expect chief.send(moving(exam, "ann", "bo")) fails e and e.message.contains("is an examiner")
    _ = chief.send(moving(exam, "bo2", "bo"))
    expect grades(bo) == ["A"] and notices(bo).is_empty()
    expect listed_moves(exam, eve) == ["A from bo2 to bo", "A from bo to bo2"]
  })
}

test "a sheet can't go back to an address that has another" {
  play(() => {
    exam = released_biology().exam
    _ = exam.chief.send(moving(exam, "bo", "bo2"))
    exam.chief.send(Server.candidates.add(exam.id, entry_for("Bo", "AAAAAAAAAA")))
    if each(false, true) { make_examiner(exam.chief, "bo") }
    expect exam.chief.send(moving(exam, "bo2", "bo")) fails e
      and e.message == "bo@example.com has already been entered."
  })
}

type Person = ann | bo | cy | di
type Step = move(from: Person, to: Person) | enter(Person) | promote(Person) | publish

// `left` has each address that the sheet has had since it was released, apart from its present one.
data PlainSheet { at: Person, is_released: Bool, left: List<Person> = [] }

test "whatever is moved where, each address has the desk, the result and the notices that it should" (
  rounds: [(Step, Person, Person); 12],
) {
  set_time_limit(5m)
  play(() => {
    Biology { exam, ann, bo, .. } = released_biology()
    clients = [ann, bo, joined("cy"), joined("di")]
    var sheets = [Person.ann, Person.bo].map(at => PlainSheet { at, is_released: true })
    var examiners = List<Person>()
    for step in rounds.flat_map(((other, from, to)) => [other, Step.move(from, to)]) {
      follow(step, exam, edit sheets, edit examiners)
      for i, person in Person.all {
        sat_it = sheets.any(it => it.at == person or it.left.has(person))
        has_desk = clients[i].post_call(Server.candidates.list(exam.id)).status() == 200
        expect has_desk == (examiners.has(person) and not sat_it)
        expect grades(clients[i]).size == sheets.count(it => it.at == person and it.is_released)
        expect notices(clients[i]).size == sheets.count(it => it.left.has(person))
      }
    }
  })
}

// Takes this step both on the server and in the plain model.
fn follow(step: Step, exam: TestExam, edit sheets: List<PlainSheet>, edit examiners: List<Person>) {
  match step {
    :move(from, to) => {
      i = sheets.find_where(it => it.at == from and from != to) else return
      is_allowed =
        sheets.all(it => it.at != to) and (sheets[i].left.has(to) or not examiners.has(to))
      reply = exam.chief.post_call(moving(exam, from.name, to.name))
      expect reply.status() == if is_allowed { 200 } else { 400 }
      if not is_allowed { return }
      sheets[i].at = to
      sheets[i].left.retain(it => it != to)
      if sheets[i].is_released { sheets[i].left.push(from) }
    }
    :enter(at) => {
      is_allowed = sheets.all(it => it.at != at) and not examiners.has(at)
      reply = exam.chief.post_call(Server.candidates.add(exam.id, entry_for(at.name, "AAAAAAAAAA")))
      expect reply.status() == if is_allowed { 200 } else { 400 }
      if is_allowed { sheets.push(PlainSheet { at, is_released: false }) }
    }
    :promote(person) => {
      make_examiner(exam.chief, person.name)
      examiners.push(person)
    }
    :publish => {
      if sheets.any(it => not it.is_released) { exam.publish() }
      for edit sheet in sheets { sheet.is_released = true }
    }
  }
}

// ## Mail

// How many mails have gone to them about a result, and how many about a withdrawal.
fn results_and_withdrawals(since: Checkpoint, name: Str) -> (Int, Int) {
  sent = since.outgoing_calls("MAIL {name}@example.com")
  withdrawals = sent.count(call => last_as_reply([call]).contains("withdrawn"))
  (sent.size - withdrawals, withdrawals)
}

test "each address gets one mail, and the old one's has only the title and a link to the notice" {
  play(() => {
    Biology { exam, ann, .. } = released_biology()
    since = checkpoint()
    _ = exam.chief.send(moving(exam, "ann", "ann.wu"))
    wait(1m)
    expect results_and_withdrawals(since, "ann") == (0, 1)
      and results_and_withdrawals(since, "ann.wu") == (1, 0)
    expect last_as_reply(since.outgoing_calls("MAIL ann@example.com")).body.lines() == [
      "A result for Biology that was released to this address has been withdrawn.",
      "",
      "https://app.example/#withdrawn",
      "",
      "Sign in there to see the notice.",
    ]
    expect ann.open_tab("/#withdrawn").has_text(css("#withdrawn"), "Biology")
  })
}

test "an address with no account isn't mailed about a withdrawal, but sees it after joining" {
  play(() => {
    exam = released_biology().exam
    since = checkpoint()
    for (from, to) in [("ann", "spare"), ("bo", "ann"), ("spare", "bo")] {
      _ = exam.chief.send(moving(exam, from, to))
      wait(1m)
    }

    expect ["ann", "bo", "spare"].map(name => results_and_withdrawals(since, name))
      == [(1, 1), (1, 1), (1, 0)]
    expect notices(joined("spare")) == ["Biology 2027-03-01"]
  })
}

test "waiting mail about a withdrawal is dropped only if that same sheet comes back" {
  play(() => {
    exam = released_biology().exam
    set_peer("smtp", :down)
    for (from, to) in [("ann", "spare"), ("bo", "ann"), ("ann", "bo")] {
      _ = exam.chief.send(moving(exam, from, to))
    }

    since = checkpoint()
    set_peer("smtp", :ok)
    wait(15m)
    expect ["ann", "bo", "spare"].map(name => results_and_withdrawals(since, name))
      == [(0, 2), (1, 0), (1, 0)]
  })
}

test "mending a name, an address's capitals or an unreleased sheet is no move" {
  play(() => {
    Biology { exam, ann, eve, .. } = released_biology()
    (TestExam { id, chief }, cy) = (exam, joined("cy"))
    (listed, since) = (chief.send(Server.candidates.list(id))[0], checkpoint())
    mended = Entry { ..listed.entry, name: "Ann Lee", email: "ANN@example.com" }
    _ = chief.send(Server.candidates.update(id, listed.id, Edit.of(listed.entry, mended)))
    eve.send(Server.candidates.add(id, entry_for("Cy", "ABCDABCDAB")))
    _ = eve.send(moving(exam, "cy", "cyril", reason: ""))
    wait(1m)

    expect ann.send(Server.results.one(id)).name == "Ann Lee"
    expect listed_moves(exam, eve).is_empty() and since.outgoing_calls("MAIL").is_empty()
    expect notices(ann).is_empty() and notices(cy).is_empty()
  })
}
