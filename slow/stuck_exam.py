#!/usr/bin/env python3
"""Has the version that saved every result again publish amendments until it refuses one. Then this
version opens that data, which has to read the same, and publishes the amendment and a drop.

It takes a few minutes, and builds both versions: PORT=8090 slow/stuck_exam.py"""
import os
import pathlib
import subprocess
import sys
import tempfile

PROJECT = pathlib.Path(__file__).resolve().parent.parent
sys.path.append(str(PROJECT / "test"))

from client import EMAIL, call, publish, server_for
from many_releases import CANDIDATES, accounts, download, draft_amendment, draft_correction
from many_releases import release_first

OLD_VERSION, AMENDED = "4232c9e", 62


def use_build_of(project):
    subprocess.run(["stet", "build"], cwd=project, check=True)
    os.environ["PROGRAM"] = os.path.abspath(f"{project}/tmp/main")


def everything(exam_id, sheets):
    lists = ["history/spreadsheet", "history/releases", "candidates/list", "amendments/list"]
    statements = [call("history/statement_of", exam_id=exam_id, id=it) for it in sheets]
    return [call(export, exam_id=exam_id) for export in lists], statements


def main():
    subprocess.run(["git", "clone", "-q", PROJECT, "old"], check=True)
    subprocess.run(["git", "checkout", "-q", OLD_VERSION], cwd="old", check=True)
    use_build_of("old")
    with server_for(EMAIL):
        exam_id, sheets = release_first()
        for sheet_id in sheets[:AMENDED]:
            publish(exam_id, [draft_amendment(exam_id, sheet_id)])
        waiting = draft_amendment(exam_id, sheets[AMENDED])
        publish(exam_id, [waiting], status=413)
        before = everything(exam_id, sheets[:200])

    use_build_of(PROJECT)
    with server_for(EMAIL):
        assert everything(exam_id, sheets[:200]) == before
        publish(exam_id, [waiting])
        publish(exam_id, [draft_correction(exam_id, 1)])

    with server_for(EMAIL):
        assert download(exam_id) == ["99 99 100.0 A no 65"] * CANDIDATES
        assert accounts(exam_id, sheets[AMENDED]) == [(65, 99), (64, 100), (1, 99)]
        assert accounts(exam_id, sheets[-1]) == [(65, 99), (1, 99)]


with tempfile.TemporaryDirectory() as folder:
    os.chdir(folder)
    os.environ["URL"] = f"http://127.0.0.1:{os.environ['PORT']}"
    main()
