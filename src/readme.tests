// The example in README.md, step by step. If this has to change, so does that.
import test_tabs { css, open_tab }
import server/scenarios
import ./account { join_by_form, signed_in }
import ./main { play }
import ./scenes { table_rows }

const rows = """
  Ann,ann@example.com,ABCDABC-CC
  Bo,bo@example.com,ABCDABCDCC
  Cy,cy@example.com,ABCDAB-DAC
  """

const anns_story = "You had 7 of 10 (70.0%), and the grade B. Your grade has gone up to A."

test "the example in README.md runs as shown" with scenarios, test_tabs {
  play(() => {
    tab = signed_in("admin").open_tab("/")
    tab.click("Add an exam")
    tab.type("Title", "Biology")
    tab.type("Sat on", "2027-01-04")
    tab.type("Answer key", "ABCDABCDAB")
    tab.click("Add exam")

    tab.click("Candidates")
    tab.click("Import a spreadsheet")
    tab.type("Rows", rows)
    tab.click("Import")
    expect table_rows(tab) == [
      "Ann | ann@example.com | ABCDA BC-CC | 7 / 10 | 70.0% | B",
      "Bo | bo@example.com | ABCDA BCDCC | 8 / 10 | 80.0% | A",
      "Cy | cy@example.com | ABCDA B-DAC | 8 / 10 | 80.0% | A",
    ]

    tab.click("Regrade")
    tab.click("Publish release 1")
    tab.click("Publish")

    tab.click("Questions")
    for (question, change) in [(8, "Drop the question"), (9, "Also accept C")] {
      tab.click("Correct question {question}")
      tab.click(change)
      tab.type("Reason", "It was misprinted.")
      tab.click("Save draft")
    }

    tab.click("Regrade")
    expect tab.texts(css(".stats dt, .stats dd")).join(" ")
      == "Go up 1 Newly held 1 Mean 85.2% from 76.7%"
    expect table_rows(tab) == [
      "Cy cy@example.com | 8 / 10 80.0% A | 7 / 9 77.8% A (held) | Held",
      "Ann ann@example.com | 7 / 10 70.0% B | 8 / 9 88.9% A | Goes up",
    ]
    tab.click("Publish release 2")
    tab.click("Publish")

    tab.click("Candidates")
    tab.click(css("a", text: "Ann"))
    expect tab.is_visible(anns_story)

    anns_tab = open_tab("/", browser: "private")
    join_by_form(anns_tab, "ann")
    anns_tab.click("Biology")
    expect anns_tab.is_visible(anns_story)
  })
}
