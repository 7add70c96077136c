// Answers that come from a spreadsheet.
import calls
import csv
import email { Email }
import unicode
import server/backend { Staff, Tx }
import ./access
import ./candidates { Entry }
import ./records { PersonName }
import ./state { State }

const most_problems_shown = 5

// Enters every row, or else none of them. Returns how many there were.
export mutation enter(staff: Staff, edit db: State, edit tx: Tx, exam_id: Text, rows: Text) -> Int {
  desk = access.desk_to_edit(db, staff, tx, exam_id)
  var entered = 0, problems = List<Text>()
  for i, cells in read_rows(rows) {
    invariant state.edits_only_unreleased(old db.sheets, db.sheets, desk.exam_id)
    invariant if (old db).is_rightly_marked() { db.is_rightly_marked() }

    if cells.all(cell => cell.is_blank()) { continue }
    if i == 0 and is_heading(cells) {
      check_order(cells[2..])
      continue
    }

    candidates.enter(edit db, edit tx, desk, read_entry(cells)) catch refusal {
      problems.push("Row {i + 1}: {refusal.message}")
    }

    entered += 1
  }

  if not problems.is_empty() { fail calls.invalid(describe(problems), field: "rows") }
  if entered == 0 {
    fail calls.invalid("There are no candidates in that.", field: "rows")
  }

  entered
}

// Blank lines are kept, so that the rows are numbered as they are in the spreadsheet.
fn read_rows(text: Str) -> List<List<Text>> {
  separator = separator_in(text)
  repaired = csv.repair(text, separator)
  var reader = csv.reader_with_blank_lines(repaired, separator)
  reader.read_all() catch problem {
    fail calls.invalid("That can't be read: {problem}", field: "rows")
  }
}

// The library's guess goes by the number of cells, so commas in a name or between the answers can
// mislead it. The right separator leaves an address in the second cell.
fn separator_in(text: Str) -> csv.Separator {
  guess = csv.guess_separator(text)
  row = text.lines().first_where(line => line.has('@')) else return guess
  likely: List<csv.Separator> = [guess, '\t', ';', ',']
  likely.first_where(separator => address_in(row, separator) is not none) else guess
}

fn address_in(row: Str, separator: csv.Separator) -> Email? {
  rows = csv.rows(row, separator) catch _ { return none }
  Email.read(try rows.first()?.get(1)?.trim())
}

fn is_heading(cells: [Text]) -> Bool {
  (cells.get(1) else "").trim().lower_ascii().replace("-", "") is "email" | "email address"
}

// The columns are always read in order, so their headings mustn't say otherwise.
fn check_order(headings: [Text]) {
  // One that's alone at the start, such as "All 10 answers", is about them all.
  if headings.find_last_where(heading => not heading.is_blank()) == 0 { return }

  for i, heading in headings {
    if first_digits(heading) is some(digits) and digits.to_int() != i + 1 {
      fail calls.invalid(
        "Nothing was entered. The column for question {i + 1} is headed “{heading.trim()}”. Put the columns in order, or remove the heading row.",
        field: "rows",
      )
    }
  }
}

// The first run of digits, of any script, written with 0 to 9. It may be too long for an Int.
fn first_digits(text: Str) -> Text? {
  var digits = ""
  for character in text.chars {
    if unicode.digit_value(character) is some(digit) {
      digits += "{digit}"
    } else if not digits.is_empty() {
      break
    }
  }

  if digits.is_empty() { none } else { digits }
}

fn read_entry(cells: [Text]) -> Entry {
  if cells.size < 3 {
    fail calls.invalid("It needs a name, an email address and answers.")
  }

  name = PersonName.of(cells[0].trim())
    else fail calls.invalid("It needs a name of up to 100 characters.")
  Entry { name, email: cells[1], answers: join_answers(cells[2..]) }
}

// The answers are either all in one cell, or each in its own.
fn join_answers(cells: [Text]) -> Text {
  crowded = cells.find_where(cell => cell.trim().char_count() > 1)
  if crowded == 0 and cells[1..].all(cell => cell.is_blank()) { return cells[0] }

  // Letting either of these through would move every later answer to the wrong question.
  if crowded is some(i) {
    fail calls.invalid("Question {i + 1} has more than one letter.")
  }

  if cells.find_where(cell => cell.has(',')) is some(i) {
    fail calls.invalid("Question {i + 1} has “,”, which isn't one of the choices.")
  }

  cells.map(cell => if cell.is_blank() { "-" } else { cell }).join("")
}

fn describe(problems: [Text]) -> Text {
  shown = min(problems.size, most_problems_shown)
  var message = "Nothing was entered. {problems[..shown].join(" ")}"
  if problems.size > shown { message += " In all, {problems.size} rows have problems." }
  message
}
