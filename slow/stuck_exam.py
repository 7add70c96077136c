#!/usr/bin/env python3
"""Has the version that saved every result again publish amendments until it refuses one. Then this
version opens that data, which has to read the same, and publishes the amendment and a drop.

It takes a few minutes, and builds both versions: PORT=8090 slow/stuck_exam.py"""
from versions import scratch_folder, use_old_version, use_this_version

from client import EMAIL, call, publish, server_for
from many_releases import CANDIDATES, accounts, download, draft_amendment, draft_correction
from many_releases import release_first

OLD_VERSION, AMENDED = "4232c9e", 62


def everything(exam_id, sheets):
    lists = ["history/spreadsheet", "history/releases", "candidates/list", "amendments/list"]
    statements = [call("history/statement_of", exam_id=exam_id, id=it) for it in sheets]
    return [call(export, exam_id=exam_id) for export in lists], statements


def main():
    use_old_version(OLD_VERSION)
    with server_for(EMAIL):
        exam_id, sheets = release_first()
        for sheet_id in sheets[:AMENDED]:
            publish(exam_id, [draft_amendment(exam_id, sheet_id)])
        waiting = draft_amendment(exam_id, sheets[AMENDED])
        publish(exam_id, [waiting], status=413)
        before = everything(exam_id, sheets[:200])

    use_this_version()
    with server_for(EMAIL):
        assert everything(exam_id, sheets[:200]) == before
        publish(exam_id, [waiting])
        publish(exam_id, [draft_correction(exam_id, 1)])

    with server_for(EMAIL):
        assert download(exam_id) == ["99 99 100.0 A no 65"] * CANDIDATES
        assert accounts(exam_id, sheets[AMENDED]) == [(65, 99), (64, 100), (1, 99)]
        assert accounts(exam_id, sheets[-1]) == [(65, 99), (1, 99)]


with scratch_folder():
    main()
