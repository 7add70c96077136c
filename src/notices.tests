import server/scenarios { checkpoint, last_as_reply, wait }
import ./candidates
import ./main { play }
import ./quiz { drop_4, entry_for, sat_quiz }

test "candidates are mailed about each release, and never about a draft" with scenarios {
  play(() => {
    (since, exam) = (checkpoint(), sat_quiz())
    exam.publish()
    exam.chief.send(drop_4(exam.id))
    wait(1m)
    expect since.outgoing_calls("MAIL").size == 4
    expect last_as_reply(since.outgoing_calls("MAIL cy@example.com")).body.lines()[..3]
      == ["Your result is out for Quiz.", "", "https://app.example/results/{exam.id}"]

    exam.publish()
    wait(1m)
    expect since.outgoing_calls("MAIL").size == 8
    expect last_as_reply(since.outgoing_calls("MAIL cy@example.com")).contains("has been corrected")

    // A release that's only for a late candidate is no news to the others.
    exam.chief.send(Server.candidates.add(exam.id, entry_for("Ed", "AAAAA")))
    exam.publish()
    wait(1m)
    expect since.outgoing_calls("MAIL").size == 9
  })
}
