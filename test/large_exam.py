#!/usr/bin/env python3
"""Regrades 3,000 candidates on the longest paper, through the built server, and compares every
result with one that's worked out here in exact fractions. Then it moves every tenth result."""
import csv
import http.client
import io
import json
import math
import os
import random
import subprocess
import time
import uuid
from fractions import Fraction

QUESTIONS, CANDIDATES = 500, 3000
BOUNDARIES, GRADES = [50, 60, 70, 80], "FDCBA"
DROPPED, ALSO_E = range(0, 30), range(30, 40)
EMAIL, PASSWORD = "chief@example.com", "a-long-password"
cookie = ""


def call(export, status=200, **arguments):
    global cookie
    connection = http.client.HTTPConnection("127.0.0.1", int(os.environ["PORT"]), timeout=60)
    headers = {
        "content-type": "application/json",
        "cookie": cookie,
        "origin": os.environ["URL"].rstrip("/"),
        "idempotency-key": str(uuid.uuid4()),
    }
    connection.request("POST", f"/_calls/{export}", json.dumps(arguments), headers)
    reply = connection.getresponse()
    body = reply.read()
    assert reply.status == status, (export, reply.status, body[:300])
    cookie = reply.getheader("set-cookie", cookie).split(";")[0]
    return json.loads(body)


def wait_for_server():
    for _ in range(300):
        try:
            return http.client.HTTPConnection("127.0.0.1", int(os.environ["PORT"])).connect()
        except ConnectionRefusedError:
            time.sleep(0.1)


def publish(exam_id, codes):
    preview = call("publishing/preview", exam_id=exam_id, left_out=[])
    call("publishing/publish", exam_id=exam_id, codes=codes, fingerprint=preview["fingerprint"])


def percent(marks, out_of):
    return Fraction(math.floor(Fraction(1000 * marks, out_of) + Fraction(1, 2)), 10)


def rank(percentage):
    return sum(percentage >= boundary for boundary in BOUNDARIES)


def expected_result(key, answers):
    first = percent(sum(a == k for a, k in zip(answers, key)), QUESTIONS)
    counted = [i for i in range(QUESTIONS) if i not in DROPPED]
    marks = sum(answers[i] == key[i] or (i in ALSO_E and answers[i] == "E") for i in counted)
    second = percent(marks, len(counted))
    return second, GRADES[max(rank(first), rank(second))], rank(second) < rank(first)


def sit(key):
    skill = random.uniform(0.3, 0.9)
    return "".join(k if random.random() < skill else random.choice("ABCDE-") for k in key)


def regrade():
    key = "".join(random.choices("ABCD", k=QUESTIONS))
    sheets = [sit(key) for _ in range(CANDIDATES)]
    call("account/sign_in", email=EMAIL, password=PASSWORD)
    details = {"title": "Finals", "sat_on": "2027-01-04"}
    exam_id = call("exams/add", details=details, choice_count=5, key=key)
    rows = "\n".join(f"C{i},c{i}@example.com,{answers}" for i, answers in enumerate(sheets))
    call("spreadsheets/enter", exam_id=exam_id, rows=rows)

    # The page would never send boundaries with no grade from 0%, but a caller could.
    scale = call("exams/setup", exam_id=exam_id)["scale"]
    call("exams/set_scale", exam_id=exam_id, change={"was": scale, "now": scale})
    call("exams/set_scale", 400, exam_id=exam_id, change={"was": scale, "now": scale[:-1]})
    publish(exam_id, [])

    changes = [(i, "drop") for i in DROPPED] + [(i, {"accept": "e"}) for i in ALSO_E]
    for i, change in changes:
        call("drafts/add", exam_id=exam_id, question=i + 1, change=change, reason="A misprint.")
    publish(exam_id, [f"{i + 1}drop" for i in DROPPED] + [f"{i + 1}e" for i in ALSO_E])

    assert len(call("questions/list", exam_id=exam_id)) == QUESTIONS
    assert len(call("candidates/list", exam_id=exam_id)) == CANDIDATES
    table = csv.DictReader(io.StringIO(call("history/spreadsheet", exam_id=exam_id)))
    results = [(Fraction(row["Percent"]), row["Grade"], row["Held"] == "yes") for row in table]
    assert results == [expected_result(key, answers) for answers in sheets]
    assert any(is_held for _, _, is_held in results)
    return exam_id


def move_results(exam_id):
    """Uses the longest address and the longest reason."""
    domain = ".".join(["d" * 61] * 3) + ".com"
    expected = []
    for i, listed in enumerate(call("candidates/list", exam_id=exam_id)[::10]):
        was, address, reason = listed["entry"], f"{i:064}@{domain}", f"{i:é>500}"
        change = {"was": was, "now": {**was, "email": address}}
        call("candidates/update", exam_id=exam_id, id=listed["id"], change=change, reason=reason)
        expected.append((was["email"], address, listed["outcome"]["grade"], reason))

    moves = [(it["old_address"], it["details"]) for it in call("history/moves", exam_id=exam_id)]
    recorded = [(old, it["new_address"], it["grade"], it["reason"]) for old, it in moves]
    assert recorded == expected[::-1]


random.seed(1)
settings = {**os.environ, "ADMIN_EMAIL": EMAIL, "ADMIN_PASSWORD": PASSWORD}
with open("server.log", "w") as log:
    server = subprocess.Popen([os.environ["PROGRAM"]], env=settings, stdout=log, stderr=log)
    try:
        wait_for_server()
        move_results(regrade())
    finally:
        server.kill()
        server.wait()
