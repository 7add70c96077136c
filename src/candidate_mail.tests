import server/scenarios { checkpoint, last_as_reply, set_peer, wait }
import ./candidates
import ./drafts
import ./exams
import ./main { play }
import ./quiz { drop_4, released_quiz, sat_quiz }
import ./scenes { TestExam, entry_for, moving }

test "candidates are mailed about each release, and never about a draft" with scenarios {
  play(() => {
    (since, exam) = (checkpoint(), sat_quiz())
    exam.publish()
    exam.chief.send(drop_4(exam.id))
    wait(1m)
    expect since.outgoing_calls("MAIL").size == 4
    expect last_as_reply(since.outgoing_calls("MAIL cy@example.com")).body.lines()[..3]
      == ["Your result is out for Quiz.", "", "https://app.example/results/{exam.id}"]

    exam.publish()
    wait(1m)
    expect since.outgoing_calls("MAIL").size == 8
    expect last_as_reply(since.outgoing_calls("MAIL cy@example.com")).contains("has been corrected")

    // A release that's only for a late candidate is no news to the others.
    exam.chief.send(Server.candidates.add(exam.id, entry_for("Ed", "AAAAA")))
    exam.publish()
    wait(1m)
    expect since.outgoing_calls("MAIL").size == 9
  })
}

test "the mail about a result follows it to a mended address" with scenarios {
  play(() => {
    (since, exam) = (checkpoint(), sat_quiz())
    set_peer("smtp", :down)
    exam.publish()
    _ = exam.chief.send(moving(exam, "ann", "anne"))
    set_peer("smtp", :ok)
    wait(15m)

    (to_ann, to_anne) =
      (since.outgoing_calls("MAIL ann@example.com"), since.outgoing_calls("MAIL anne@example.com"))
    expect (to_ann.size, to_anne.size) == (0, 1)
    expect last_as_reply(to_anne).contains("Your result is out for Quiz.")
  })
}

// The first four have sat both exams.
type Person = ann | bo | cy | di | ed | fay

fn Person.email(self) -> Text { "{@name}@example.com" }

type Step = enter(Person) | move(from: Person, to: Person) | draft | publish

// Returns who is owed news of this exam after the step, given who was before it. A step that's
// refused changes nothing.
fn owed_after(step: Step, exam: TestExam, owed: List<Text>) -> List<Text> {
  TestExam { id, chief } = exam
  listed = chief.send(Server.candidates.list(id))
  match step {
    :enter(person) =>
      _ = chief.post_call(Server.candidates.add(id, entry_for(person.name, "AAAAA")))
    :draft => {
      question = chief.send(Server.exams.overview(id)).release_count
      _ = chief.post_call(Server.drafts.add(id, question, :drop, "It was misprinted."))
    }
    :move(from, to) => {
      moved = listed.first_where(it => it.entry.email == from.email()) else return owed
      _ = chief.send(moving(exam, from.name, to.name)) catch _ { return owed }
      if moved.is_released and from != to {
        return owed.filter(email => email != from.email()) + [to.email()]
      }
    }
    :publish => {
      corrects = not chief.send(Server.drafts.list(id)).is_empty()
      exam.publish() catch _ { return owed }
      return owed + listed.filter(it => corrects or not it.is_released).map(it => it.entry.email)
    }
  }

  owed
}

// The relay is down for the rest of the time, so that mail is waiting when the next step comes.
fn expect_delivered(quizzes: [TestExam], owed: [List<Text>]) {
  since = checkpoint()
  set_peer("smtp", :ok)
  wait(15m)
  set_peer("smtp", :down, optional: true)
  for i, exam in quizzes {
    told = Person.all.filter(person => {
      since.outgoing_calls("MAIL {person.email()}").any(it => last_as_reply([it]).contains(exam.id))
    })

    expect told == Person.all.filter(person => owed[i].has(person.email()))
  }
}

test "mail reaches everyone who has news of their result, and nobody else" (
  rounds: [[(Bool, Step); 4]; 3],
) with scenarios {
  set_time_limit(5m)
  play(() => {
    set_peer("smtp", :down, optional: true)
    both = [released_quiz(), released_quiz()]
    var owed = List.filled(2, Person.all[..4].map(person => person.email()))
    for steps in rounds {
      for (is_first, step) in steps {
        i = if is_first { 0 } else { 1 }
        owed[i] = owed_after(step, both[i], owed[i])
      }

      expect_delivered(both, owed)
      owed.fill([])
    }
  })
}

// The earliest versions saved no `update`.
test "mail that an earlier version queued keeps its news" {
  (rest, expected) = each(
    (`"is_first":true,"update":"corrected"`, News.first_result),
    (`"is_first":true`, News.first_result),
    (`"is_first":false`, News.corrected),
    (`"is_first":false,"update":"corrected"`, News.corrected),
    (`"is_first":false,"update":"amended"`, News.amended),
    (`"is_first":false,"update":"declined"`, News.declined),
  )
  saved = `{"to":"ann@example.com","exam_id":"1","title":"Quiz",` + rest + `}`
  expect json.decode_saved<ResultMail>(saved)
    == ResultMail { to: "ann@example.com", exam_id: "1", title: "Quiz", news: expected }
}
