#!/usr/bin/env python3
"""Regrades 3,000 candidates on the longest paper, through the built server, and compares every
result with one that's worked out here in exact fractions. Then it amends every sheet, has a
request about every question of one cancelled, made again and answered, and moves every tenth result."""
import csv
import io
import math
import random
from fractions import Fraction

from client import EMAIL, call, publish, server_for

QUESTIONS, CANDIDATES = 500, 3000
BOUNDARIES, GRADES = [50, 60, 70, 80], "FDCBA"
DROPPED, ALSO_E = range(0, 30), range(30, 40)
COUNTED = [i for i in range(QUESTIONS) if i not in DROPPED]
ASKER = 1


def percent(marks, out_of):
    return Fraction(math.floor(Fraction(1000 * marks, out_of) + Fraction(1, 2)), 10)


def rank(percentage):
    return sum(percentage >= boundary for boundary in BOUNDARIES)


def expected_result(key, answers):
    first = percent(sum(a == k for a, k in zip(answers, key)), QUESTIONS)
    return corrected_result(key, answers, rank(first))


def corrected_result(key, answers, released):
    marks = sum(answers[i] == key[i] or (i in ALSO_E and answers[i] == "E") for i in COUNTED)
    second = percent(marks, len(COUNTED))
    return second, GRADES[max(released, rank(second))], rank(second) < released


def sit(key):
    skill = random.uniform(0.3, 0.9)
    return "".join(k if random.random() < skill else random.choice("ABCDE-") for k in key)


def given_results(exam_id):
    table = csv.DictReader(io.StringIO(call("history/spreadsheet", exam_id=exam_id)))
    return [(Fraction(row["Percent"]), row["Grade"], row["Held"] == "yes") for row in table]


def regrade():
    key = "".join(random.choices("ABCD", k=QUESTIONS))
    sheets = [sit(key) for _ in range(CANDIDATES)]
    details = {"title": "Finals", "sat_on": "2027-01-04"}
    exam_id = call("exams/add", details=details, choice_count=5, key=key)
    rows = "\n".join(f"C{i},c{i}@example.com,{answers}" for i, answers in enumerate(sheets))
    call("spreadsheets/enter", exam_id=exam_id, rows=rows)

    # The page would never send boundaries with no grade from 0%, but a caller could.
    scale = call("exams/setup", exam_id=exam_id)["scale"]
    call("exams/set_scale", exam_id=exam_id, change={"was": scale, "now": scale})
    call("exams/set_scale", 400, exam_id=exam_id, change={"was": scale, "now": scale[:-1]})
    publish(exam_id, [])

    changes = [(i, "drop") for i in DROPPED] + [(i, {"accept": "e"}) for i in ALSO_E]
    for i, change in changes:
        call("drafts/add", exam_id=exam_id, question=i + 1, change=change, reason="A misprint.")
    publish(exam_id, [f"{i + 1}drop" for i in DROPPED] + [f"{i + 1}e" for i in ALSO_E])

    assert len(call("questions/list", exam_id=exam_id)) == QUESTIONS
    assert len(call("candidates/list", exam_id=exam_id)) == CANDIDATES
    results = given_results(exam_id)
    assert results == [expected_result(key, answers) for answers in sheets]
    assert any(is_held for _, _, is_held in results)
    return exam_id, key, sheets


def other_than(letter):
    return random.choice([it for it in [*"abcde", None] if (it or "-") != letter.lower()])


def request_rechecks(exam_id, answers):
    for i in COUNTED:
        call("requests/add", exam_id=exam_id, question=i + 1, claimed=other_than(answers[i]))


def cancel_requests(exam_id, are_first):
    """Only the first request about a question can be cancelled."""
    listed = call("requests/mine", exam_id=exam_id)[-len(COUNTED) :]
    assert [it["may_cancel"] for it in listed] == [are_first] * len(COUNTED)
    for it in listed:
        which = {"question": it["request"]["question"], "asked_at": it["request"]["asked_at"]}
        call("requests/cancel", 200 if are_first else 400, exam_id=exam_id, **which)


def amend(exam_id, key, sheets):
    """Amends one answer on each sheet, and all but one on the asker's, with the longest reason."""
    reason, codes, expected = "é" * 500, [], []
    for number, listed in enumerate(call("candidates/list", exam_id=exam_id)):
        answers = list(sheets[number])
        for i in COUNTED[1:] if number == ASKER else [random.choice(COUNTED)]:
            made = {"question": i + 1, "answer": other_than(answers[i]), "reason": reason}
            call("amendments/add", exam_id=exam_id, sheet_id=listed["id"], **made)
            answers[i] = (made["answer"] or "-").upper()
            codes.append(f"{i + 1}.{listed['id']}")
        released = GRADES.index(listed["outcome"]["grade"]["name"])
        expected.append(corrected_result(key, answers, released))

    oldest = call("rechecks/list", exam_id=exam_id)[0]["recheck"]
    ids = {"exam_id": exam_id, "sheet_id": oldest["sheet_id"], "id": oldest["id"]}
    for status, given in [(400, " "), (400, reason + "é"), (200, reason)]:
        call("rechecks/decline", status, reason=given, **ids)

    assert len(call("amendments/list", exam_id=exam_id)) == len(codes)
    publish(exam_id, codes)
    assert given_results(exam_id) == expected
    assert len(call("history/releases", exam_id=exam_id)[0]["amendments"]) == len(codes)


def check_own_result(exam_id):
    states = [it["request"]["state"] for it in call("requests/mine", exam_id=exam_id)]
    answered = [{"declined": "é" * 500}] + ["amended"] * (len(COUNTED) - 1)
    assert states == ["cancelled"] * len(COUNTED) + answered
    latest = call("results/one", exam_id=exam_id)["breakdowns"][0]
    assert [it["question"] - 1 for it in latest["amendments"]] == COUNTED[1:]


def move_results(exam_id):
    """Uses the longest address and the longest reason."""
    domain = ".".join(["d" * 61] * 3) + ".com"
    expected = []
    for i, listed in enumerate(call("candidates/list", exam_id=exam_id)[::10]):
        was, address, reason = listed["entry"], f"{i:064}@{domain}", f"{i:é>500}"
        change = {"was": was, "now": {**was, "email": address}}
        call("candidates/update", exam_id=exam_id, id=listed["id"], change=change, reason=reason)
        expected.append((was["email"], address, listed["outcome"]["grade"], reason))

    moves = [(it["old_address"], it["details"]) for it in call("history/moves", exam_id=exam_id)]
    recorded = [(old, it["new_address"], it["grade"], it["reason"]) for old, it in moves]
    assert recorded == expected[::-1]


def main():
    random.seed(1)
    with server_for(EMAIL):
        exam_id, key, sheets = regrade()
    with server_for(f"c{ASKER}@example.com"):
        for are_first in [True, False]:
            request_rechecks(exam_id, sheets[ASKER])
            cancel_requests(exam_id, are_first)
    with server_for(EMAIL):
        amend(exam_id, key, sheets)
        move_results(exam_id)
    with server_for(f"c{ASKER}@example.com"):
        check_own_result(exam_id)


main()
