#!/usr/bin/env python3
"""Has the version that saved `is_first` queue each kind of mail while it can't send any. Then this
version opens that data, and has to send just that mail.

It builds both versions: PORT=8090 slow/waiting_mail.py"""
import os
import pathlib
import re
import time

from versions import scratch_folder, use_old_version, use_this_version

from client import EMAIL, PASSWORD, call, publish, server_for

OLD_VERSION = "1a843fe"
PRINTED_MAIL = r'not sent, to "(.*)@example.com": "(.*)"\n.*mail: +(.*)'


def printed_mail(count):
    """Waits for this many mails. Each is a name, a subject and a first line."""
    for _ in range(300):
        mails = re.findall(PRINTED_MAIL, pathlib.Path("server.log").read_text())
        if len(mails) >= count:
            return mails
        time.sleep(0.1)
    raise TimeoutError(mails)


def sign_in(email):
    call("account/sign_in", email=email, password=PASSWORD)


def join(names):
    for i, name in enumerate(names):
        form = {"name": name, "email": f"{name}@example.com", "password": PASSWORD}
        call("account/join", **form)
        call("account/join", **form, code=printed_mail(i + 1)[i][2])


def queue_mail():
    details = {"title": "Biology", "sat_on": "2027-01-04"}
    exam = {"exam_id": call("exams/add", details=details, choice_count=4, key="ABCDABCDAB")}
    rows = "Ann,ann@example.com,ABCDABC-CC\nBo,bo@example.com,ABCDABCDCC"
    call("spreadsheets/enter", **exam, rows=rows)
    publish(**exam, codes=[])

    ann, bo = call("candidates/list", **exam)
    call("amendments/add", **exam, sheet_id=bo["id"], question=9, answer="a", reason="A smudge.")
    publish(**exam, codes=[f"9.{bo['id']}"])
    call("drafts/add", **exam, question=1, change="drop", reason="A misprint.")
    publish(**exam, codes=["1drop"])

    sign_in("bo@example.com")
    call("requests/add", **exam, question=10, claimed="b")
    sign_in(EMAIL)
    request_id = call("rechecks/list", **exam)[0]["recheck"]["id"]
    call("rechecks/decline", **exam, sheet_id=bo["id"], id=request_id, reason="It shows C.")

    change = {"was": ann["entry"], "now": {**ann["entry"], "email": "ann.wu@example.com"}}
    call("candidates/update", **exam, id=ann["id"], change=change, reason="It was mistyped.")


def main():
    os.environ.update(SMTP="log", MAIL_FROM="app@example.com")
    use_old_version(OLD_VERSION)
    with server_for(EMAIL):
        join(["ann", "bo"])

    os.environ["MAIL_FROM"] = ""
    with server_for(EMAIL):
        queue_mail()

    os.environ["MAIL_FROM"] = "app@example.com"
    os.remove("server.log")
    use_this_version()
    with server_for(EMAIL):
        printed_mail(6)
        time.sleep(3)  # A seventh would have come by now.
        assert sorted((name, subject) for name, subject, _ in printed_mail(6)) == [
            ("ann", "A result has been withdrawn"),
            ("ann.wu", "Your result is out"),
            ("bo", "A recheck that you requested has been declined"),
            ("bo", "The answer key has been corrected"),
            ("bo", "Your answer sheet has been amended"),
            ("bo", "Your result is out"),
        ]


with scratch_folder():
    main()
