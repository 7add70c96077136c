// Moving a released sheet to another address.
import calls { Edit, ExportCall }
import test_tabs
import server/scenarios { TestClient, wait }
import ./account { joined, signed_in }
import ./candidates { Entry }
import ./exams
import ./main { play }
import ./people { invited }
import ./quiz { Quiz, entry_for, quiz_details }
import ./records { Details }

with scenarios, test_tabs

data Biology { exam: Quiz, ann: TestClient, bo: TestClient, eve: TestClient }

// Ann has been given an A and Bo a C, and their mail has gone. Eve is an examiner.
fn biology() -> Biology {
  chief = signed_in("admin")
  id = chief.send(Server.exams.add(Details { ..quiz_details(), title: "Biology" }, 4, "ABCDA"))
  chief.send(Server.candidates.add(id, entry_for("Ann", "ABCDA")))
  chief.send(Server.candidates.add(id, entry_for("Bo", "ABCAB")))
  exam = Quiz { id, chief }
  exam.publish()
  wait(1m)
  Biology { exam, ann: joined("ann"), bo: joined("bo"), eve: invited("eve", :examiner).0 }
}

// The call that moves the sheet at one address to another. Both are at example.com.
fn moving(exam: Quiz, from: Str, to: Str) -> ExportCall<Entry> {
  everyone = exam.chief.send(Server.candidates.list(exam.id))
  listed = everyone.first_where(it => it.entry.email == "{from}@example.com")
    else panic("that address has no sheet")
  change = Edit.of(listed.entry, Entry { ..listed.entry, email: "{to}@example.com" })
  Server.candidates.update(exam.id, listed.id, change)
}

test "a result that's moved away and replaced leaves a trace" {
  play(() => {
    Biology { exam, ann, eve, .. } = biology()
    _ = exam.chief.send(moving(exam, "ann", "ann.wu"))
    exam.chief.send(Server.candidates.add(exam.id, entry_for("Ann", "DDDAD")))
    exam.publish()

    is_listed = eve.open_tab("/exams/{exam.id}/releases").screen().contains("ann.wu@example.com")
    is_told = ann.open_tab("/").screen().contains("was withdrawn")
    expect (is_listed, is_told) == (true, true)
  })
}
