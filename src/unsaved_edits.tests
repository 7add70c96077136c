// What an examiner has entered in a form, and not yet saved.
import test_tabs { BrowserTab }
import server/scenarios
import ../share/answer_key { Correction }
import ./account { sign_in_by_form }
import ./amendments
import ./biology { Biology, released_biology }
import ./drafts
import ./exams { Setup }
import ./main { play }
import ./quiz { drop_4, empty_quiz, sat_quiz }
import ./records { Details }
import ./scenes { TestExam, amending }

with scenarios, test_tabs

test "an edit to the key is still there after a look at the candidates" {
  play(() => {
    TestExam { id, chief } = sat_quiz()
    tab = chief.open_tab("/exams/{id}/key")
    tab.click("2C")
    tab.click("Candidates")
    tab.click("Setup")
    tab.click("Save key")
    expect chief.send(Server.exams.setup(id)).paper.questions[1].answer == :c
  })
}

// Every form that can be in use while an exam's tabs are. The others are in dialogs.
table Form | section: Str | save_button: Str {
  paper    | "key"        | "Save key"
  scale    | "key"        | "Save boundaries"
  details  | "key"        | "Save details"
  reason   | "regrade"    | "Save"
}

fn Form.open(self, tab: BrowserTab) {
  if self is :reason { tab.click("Reword Question 4: drop") }
}

fn Form.fill(self, tab: BrowserTab) {
  match self {
    :paper => {
      for target in ["2C", "Add a question", "6D"] { tab.click(target) }
      tab.type("Marks for question 6", "7")
    }
    :scale => {
      tab.click("Remove grade 2")
      tab.type("Boundary of grade 1", "65")
    }
    :details => tab.type("Title", "Anatomy")
    :reason => tab.type("Reason", "It was misprinted.")
  }
}

type Detour = stay | other_tab | link | reload

// Returns all that's saved about a new exam, if this comes between filling the form and saving it.
fn saved_after(form: Form, detour: Detour) -> (Setup, Details, Correction) {
  TestExam { id, chief } = empty_quiz()
  chief.send(drop_4(id))
  tab = chief.open_tab("/exams/{id}/{form.section}")
  form.open(tab)
  form.fill(tab)
  match detour {
    :stay => {}
    :other_tab => {
      tab.click("Questions")
      tab.back()
    }
    :link => {
      tab.click("People")
      tab.back()
    }
    :reload => tab.reload()
  }

  if not tab.is_visible(form.save_button) { form.open(tab) }
  tab.click(form.save_button)
  (
    chief.send(Server.exams.setup(id)),
    chief.send(Server.exams.overview(id)).details,
    chief.send(Server.drafts.list(id))[0].draft.correction,
  )
}

test "leaving a form and coming back makes no difference to what it saves" {
  play(() => {
    (form, detour) =
      (Form.all[each(0..Form.all.size)], each(Detour.other_tab, Detour.link, Detour.reload))
    expect saved_after(form, detour) == saved_after(form, :stay)
  })
}

test "an unsaved edit is erased by Cancel, and by signing out" {
  play(() => {
    TestExam { id, chief } = empty_quiz()
    chief.send(drop_4(id))
    tab = chief.open_tab("/exams/{id}/regrade")
    Form.reason.open(tab)
    Form.reason.fill(tab)
    if each(true, false) {
      tab.click("Cancel")
    } else {
      tab.set_allowed(:dialogs, true)
      tab.click("Sign out")
      sign_in_by_form(tab, "admin", "a-password")
      tab.visit("/exams/{id}/regrade")
    }

    Form.reason.open(tab)
    expect tab.value("Reason") == "None of the choices is right."
    expect not tab.screen().contains("misprinted")
  })
}

test "an amendment's unsaved reason is kept, and only for its own sheet" {
  play(() => {
    Biology { exam, eve, .. } = released_biology()
    for name in ["Ann", "Bo"] { eve.send(amending(exam, name, 9, :a)) }
    tab = eve.open_tab("/exams/{exam.id}/regrade")
    tab.click("Reword Ann, question 9: C to A")
    tab.type("Reason", "A smudge.")
    tab.click("Questions")
    tab.back()
    for name in ["Bo", "Ann"] {
      tab.click("Reword {name}, question 9: C to A")
      tab.click("Save")
    }

    expect eve.send(Server.amendments.list(exam.id))
        .map(it => Text(it.draft.change.amendment.reason))
      == ["A smudge.", "A faint mark."]
  })
}
