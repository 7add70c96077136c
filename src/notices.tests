import calls { Edit }
import server/scenarios { checkpoint, last_as_reply, set_peer, wait }
import ./candidates { Entry, Listed }
import ./main { play }
import ./quiz { Quiz, drop_4, entry_for, sat_quiz }

test "candidates are mailed about each release, and never about a draft" with scenarios {
  play(() => {
    (since, exam) = (checkpoint(), sat_quiz())
    exam.publish()
    exam.chief.send(drop_4(exam.id))
    wait(1m)
    expect since.outgoing_calls("MAIL").size == 4
    expect last_as_reply(since.outgoing_calls("MAIL cy@example.com")).body.lines()[..3]
      == ["Your result is out for Quiz.", "", "https://app.example/results/{exam.id}"]

    exam.publish()
    wait(1m)
    expect since.outgoing_calls("MAIL").size == 8
    expect last_as_reply(since.outgoing_calls("MAIL cy@example.com")).contains("has been corrected")

    // A release that's only for a late candidate is no news to the others.
    exam.chief.send(Server.candidates.add(exam.id, entry_for("Ed", "AAAAA")))
    exam.publish()
    wait(1m)
    expect since.outgoing_calls("MAIL").size == 9
  })
}

fn readdress(exam: Quiz, listed: Listed, email: Text) {
  change = Edit.of(listed.entry, Entry { ..listed.entry, email })
  _ = exam.chief.send(Server.candidates.update(exam.id, listed.id, change))
}

test "the mail about a result follows it to a mended address" with scenarios {
  play(() => {
    (since, exam) = (checkpoint(), sat_quiz())
    set_peer("smtp", :down)
    exam.publish()
    readdress(exam, exam.chief.send(Server.candidates.list(exam.id))[0], "anne@example.com")
    set_peer("smtp", :ok)
    wait(15m)

    (to_ann, to_anne) =
      (since.outgoing_calls("MAIL ann@example.com"), since.outgoing_calls("MAIL anne@example.com"))
    expect (to_ann.size, to_anne.size) == (0, 1)
    expect last_as_reply(to_anne).contains("Your result is out for Quiz.")
  })
}
