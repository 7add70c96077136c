import test_tabs { css }
import server/scenarios
import ../share/letters
import ./biology { sat_biology }
import ./main { play }
import ./people { invited }
import ./quiz { empty_quiz }
import ./scenes { TestExam, table_rows }

with scenarios

test "rows are read with or without a heading, and with answers in one cell or several" {
  play(() => {
    TestExam { id, chief } = empty_quiz()
    rows = each(
      "Name,E-mail,Answers\r\n\"Lee, Ann\",ann@example.com,AB-DA\r\n\r\n",
      "Lee, Ann\tann@example.com\tA\tb\t\tD\tA",
      "Lee, Ann; ANN@example.com ;AB- DA;;",
    )
    expect chief.send(Server.spreadsheets.enter(id, rows)) == 1
    expect chief.send(Server.candidates.list(id)).map(it => it.entry)
      == [Entry { name: "Lee, Ann", email: "ann@example.com", answers: "AB-DA" }]
  })
}

test "if any row is wrong, none is entered, and each problem has its row" with test_tabs {
  play(() => {
    TestExam { id, chief } = empty_quiz()
    tab = chief.open_tab("/exams/{id}/candidates")
    tab.click("Import a spreadsheet")
    ann = "Ann,ann@example.com,ABCDA"
    tab.type("Rows", "{ann}\n\n{ann}\nBo,bo@example.com,A,BC,D,A")
    tab.click("Import")
    expect tab.is_visible(
      "Nothing was entered. Row 3: ann@example.com has already been entered. Row 4: Question 2 has more than one letter."
    )
    expect chief.send(Server.candidates.list(id)).is_empty()

    tab.type("Rows", ann)
    tab.click("Import")
    expect table_rows(tab) == ["Ann | ann@example.com | ABCDA | 10 / 10 | 100.0% | Merit"]
  })
}

test "only the first five problems are listed, and an import with no candidates is refused" {
  play(() => {
    seven = List.filled_by(7, i => "P{i},p{i}@example.com").join("\n")
    five = List.filled_by(5, i => "Row {i + 1}: It needs a name, an email address and answers.")
    (rows, expected) = each(
      (seven, "Nothing was entered. {five.join(" ")} In all, 7 rows have problems."),
      ("Name,Email,Answers", "There are no candidates in that."),
    )
    expect cys_marks(rows) == expected
  })
}

test "a file is opened and imported, and the next import starts empty" with test_tabs {
  play(() => {
    TestExam { id, chief } = empty_quiz()
    tab = chief.open_tab("/exams/{id}/candidates")
    tab.click("Import a spreadsheet")
    tab.add_file("a.csv", "text/csv", "Ann,ann@example.com,ABCDA")
    tab.type(css("input[type=file]"), "a.csv")
    tab.type("Rows", tab.value("Rows") + "\nBo,bo@example.com,ABCCA")
    tab.click("Import")
    expect tab.is_visible("Entered 2 candidates.")
    tab.click("Import a spreadsheet")
    expect tab.value("Rows") == ""
  })
}

test "a cell that has only a comma is refused" {
  play(() => {
    TestExam { id, chief } = empty_quiz()
    row = "Ann\tann@example.com\tA\t,\tC\tD\tA\t"
    expect chief.send(Server.spreadsheets.enter(id, row)) fails e
      and e.message.ends_with("Row 1: Question 2 has “,”, which isn't one of the choices.")
  })
}

test "whatever one cell has, the other answers keep their questions or the row is refused" {
  for code in 0..0x10000 {
    character = Char.of(code) else continue
    for cell in ["{character}", "C{character}"] {
      answers = letters.read_answers(join_answers(["A", cell, "B"]), 4) catch _ { continue }
      expect (cell, answers.size, answers[0], answers.last()) == (cell, 3, some(:a), some(some(:b)))
    }
  }
}

test "a pasted row is read when its answers have commas between them" {
  play(() => {
    TestExam { id, chief } = empty_quiz()
    expect chief.send(Server.spreadsheets.enter(id, "Ann\tann@example.com\tA,B,C,D,A")) == 1
  })
}

test "a row reads back as it was written, however it's laid out" {
  separator: csv.Separator = each('\t', ',', ';')
  name = each("Ann", "Lee, Ann", "Lee, Ann, Jr., BSc", "Lee; Ann; 7B; resit")
  answers: List<Text> = ["A", "B", "-", "D", "A"]
  between = each(none, some(""), some(" "), some(","), some(", "))

  var writer = csv.Writer.for_programs(separator)
  if each(false, true) { writer.write_row(["Name", "Email", "Answers"]) }
  var cells: List<Text> = [name, "ann@example.com"]
  if between is some(gap) { cells.push(answers.join(gap)) } else { cells.extend(answers) }
  writer.write_row(cells)

  expect read_rows(writer.take_text()).last() == cells
}

// ## Headings

// Returns Cy's marks in Biology after Eve imports these rows, or else why they were refused.
fn cys_marks(rows: Str) -> Text {
  (id, (eve, _)) = (sat_biology().id, invited("eve", :examiner))
  _ = eve.send(Server.spreadsheets.enter(id, rows)) catch refusal {
    expect eve.send(Server.candidates.list(id)).size == 2
    return refusal.message
  }

  score = eve.send(Server.candidates.list(id))[2].outcome.score
  "{score.marks} of {score.out_of}"
}

test "columns that are headed out of order are refused" {
  play(() => {
    (heading, expected) = each(
      (
        "Name,Email,Q1,Q10,Q2,Q3,Q4,Q5,Q6,Q7,Q8,Q9\n",
        "Nothing was entered. The column for question 2 is headed “Q10”. Put the columns in order, or remove the heading row.",
      ),
      (
        "Name,Email,Total,Q1,Q2,Q3,Q4,Q5,Q6,Q7,Q8,Q9\n",
        "Nothing was entered. The column for question 2 is headed “Q1”. Put the columns in order, or remove the heading row.",
      ),
      ("", "2 of 10"),
    )
    expect cys_marks("{heading}Cy,cy@example.com,A,B,B,C,D,A,B,C,D,A") == expected
  })
}

test "columns that are headed in order, or with no numbers, are entered" {
  play(() => {
    style = each(0..4)
    headings = List.filled_by(10, i => match style {
      0 => "Q{i + 1}"
      1 => (i + 1).zero_pad(2)
      2 => "Question {i + 1} (1 mark)"
      else => "cell leaf root stem seed gene bone lung skin vein".words().list()[i]
    })

    expect cys_marks("Name,Email,{headings.join(",")}\nCy,cy@example.com,A,B,C,D,A,B,C,D,A,B")
      == "10 of 10"
  })
}

test "one heading over all the answers isn't checked" {
  play(() => {
    answers = each("ABCDABCDAB,,", "A,B,C,D,A,B,C,D,A,B")
    expect cys_marks("Name,Email,All 10 answers,,\nCy,cy@example.com,{answers}") == "10 of 10"
  })
}

test "a lone heading is checked, unless it's over the first answer column" {
  play(() => {
    (heading, expected) = each(
      (
        "Name,Email,,Q1",
        "Nothing was entered. The column for question 2 is headed “Q1”. Put the columns in order, or remove the heading row.",
      ),
      ("Name,Email,Q10", "10 of 10"),
    )
    expect cys_marks("{heading}\nCy,cy@example.com,A,B,C,D,A,B,C,D,A,B") == expected
  })
}

test "a heading's number is read whole, however long it is and whatever its script" {
  check_order(["Q{"0".repeat(30)}1", "問２", "س٣"])
  for wrong in ["Q20", "Q0", "Q2{"0".repeat(30)}", "問１２", "2027 Q2"] {
    expect check_order(["Q1", wrong]) fails e and e.message.contains("2 is headed “{wrong}”")
  }
}

test "a refused heading is shown in the dialog, which keeps the rows" with test_tabs {
  play(() => {
    TestExam { id, chief } = empty_quiz()
    tab = chief.open_tab("/exams/{id}/candidates")
    tab.click("Import a spreadsheet")
    rows = "Name, Email, Q2, Q1, Q3, Q4, Q5\nAnn,ann@example.com,B,A,C,D,A"
    tab.type("Rows", rows)
    tab.click("Import")
    expect tab.screen().contains("The column for question 1 is headed “Q2”.")
    expect tab.value("Rows") == rows
  })
}

type Heading = blank | word | own_number | number(u8)

test "an answer is only entered for the question that its heading numbers" (
  headings: [Heading; 5],
  style: u8,
) {
  set_time_limit(5m)
  var cells: List<Text> = ["Name", "Email"], misplaced = List<Int>()
  for i, heading in headings {
    number = if heading is :number(n) { Int(n) % 12 } else { i + 1 }
    if number != i + 1 { misplaced.push(i + 1) }
    written: List<Text> = [
      "{number}",
      "Q{number}",
      "00{number}.",
      "Item #{number}, 2 marks",
      "問{number}",
    ]
    cells.push(match heading {
      :blank => " "
      :word => "Bones"
      else => written[style % 5]
    })
  }

  separators: List<csv.Separator> = ['\t', ',', ';']
  var writer = csv.Writer.for_programs(separators[style % 3])
  writer.write_row(cells)
  writer.write_row(["Ann", "ann@example.com", "A", "B", "C", "D", "-"])
  rows = writer.take_text()
  is_one_title = headings[1..].all(it => it is :blank)

  play(() => {
    TestExam { id, chief } = empty_quiz()
    entering = Server.spreadsheets.enter(id, rows)
    if misplaced.first() is some(question) and not is_one_title {
      expect chief.send(entering) fails e
        and e.message.contains("question {question} is headed “{cells[question + 1]}”.")
      expect chief.send(Server.candidates.list(id)).is_empty()
    } else {
      expect chief.send(entering) == 1
      expect chief.send(Server.candidates.list(id))[0].entry.answers == "ABCD-"
    }
  })
}
