#!/usr/bin/env python3
"""Publishes 10,000 candidates on 100 questions 200 times, through the built server. Each release
but the first and the last amends one sheet, and the last drops a question."""
import csv
import io

from client import EMAIL, call, publish, server_for

CANDIDATES, RELEASES = 10_000, 200


def release_first():
    """Everyone has only question 1 wrong. Returns the exam's id and the sheets'."""
    details = {"title": "Finals", "sat_on": "2027-01-04"}
    exam_id = call("exams/add", details=details, choice_count=4, key="A" * 100)
    rows = "\n".join(f"C{i},c{i}@example.com,B{'A' * 99}" for i in range(CANDIDATES))
    call("spreadsheets/enter", exam_id=exam_id, rows=rows)
    publish(exam_id, [])
    return exam_id, [it["id"] for it in call("candidates/list", exam_id=exam_id)]


def draft_amendment(exam_id, sheet_id):
    made = {"question": 1, "answer": "a", "reason": "A faint mark."}
    call("amendments/add", exam_id=exam_id, sheet_id=sheet_id, **made)
    return f"1.{sheet_id}"


def draft_correction(exam_id, question, choice="drop"):
    change = choice if choice == "drop" else {"accept": choice}
    call("drafts/add", exam_id=exam_id, question=question, change=change, reason="A misprint.")
    return f"{question}{choice}"


def download(exam_id):
    """Each row without its name and address."""
    rows = list(csv.reader(io.StringIO(call("history/spreadsheet", exam_id=exam_id))))
    return [" ".join(row[2:]) for row in rows[1:]]


def accounts(exam_id, sheet_id):
    breakdowns = call("history/statement_of", exam_id=exam_id, id=sheet_id)["breakdowns"]
    return [(it["release"], it["outcome"]["score"]["marks"]) for it in breakdowns]


def main():
    amended = RELEASES - 2
    with server_for(EMAIL):
        exam_id, sheets = release_first()
        assert download(exam_id) == ["99 100 99.0 A no 1"] * CANDIDATES
        for sheet_id in sheets[:amended]:
            publish(exam_id, [draft_amendment(exam_id, sheet_id)])
        full, rest = ["100 100 100.0 A no 199"], ["99 100 99.0 A no 199"]
        assert download(exam_id) == full * amended + rest * (CANDIDATES - amended)
        publish(exam_id, [draft_correction(exam_id, 1)])

    with server_for(EMAIL):
        assert download(exam_id) == ["99 99 100.0 A no 200"] * CANDIDATES
        for i in [*range(amended + 1), CANDIDATES - 1]:
            own = [(i + 2, 100)] if i < amended else []
            assert accounts(exam_id, sheets[i]) == [(200, 99), *own, (1, 99)]
        releases = call("history/releases", exam_id=exam_id)
        assert [it["result_count"] for it in releases] == [CANDIDATES] * RELEASES
        assert [len(it["amendments"]) for it in releases] == [0] + [1] * amended + [0]


if __name__ == "__main__":
    main()
