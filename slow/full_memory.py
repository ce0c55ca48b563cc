#!/usr/bin/env python3
"""Fills 512 MB with files that each borrow 5,000 pieces, and then makes the largest removals.

It does that twice, which takes about six minutes. PROGRAM is the built server's full path, and PORT
is a free port.
"""
import itertools
import json
import os
import pathlib
import sys
import tempfile
from concurrent.futures import ThreadPoolExecutor

sys.dont_write_bytecode = True
sys.path.insert(0, str(pathlib.Path(__file__).resolve().parent.parent / "test"))
import large
from large import call, complete, completion, join_slices, open_session, send, wait_for

PART = 4096


def store_10_000_parts():
    session = open_session()
    with ThreadPoolExecutor(16) as pool:
        return complete(session, list(pool.map(
            lambda number: call(200, "PUT", f"/sessions/{session}/parts/{number}", b"x" * PART),
            range(1, 10_001))))


def borrow(file, length):
    session = open_session()
    call(200, "PUT", f"/sessions/{session}/parts/1/slice", {"file": file, "offset": 0, "length": length})
    return session


def add_uploader(name):
    login = {**large.LOGIN, "name": name}
    call(201, "POST", "/admin/members", {**login, "role": "uploader"})
    return call(200, "POST", "/login", login)["token"]


class Full(Exception):
    pass


def call_unless_full(status, *request):
    reply = send(*request)
    body = json.loads(reply.read())
    if (reply.status, body.get("error")) == (507, "memory"):
        raise Full
    assert reply.status == status, (request, reply.status, body)
    return body


def fill(source):
    """Returns the files that fitted. It leaves no session open."""
    owner, files = large.token, []
    uploaders = [add_uploader(f"u{number}") for number in range(4)]
    try:
        for count in itertools.count():
            large.token, session = uploaders[count // 199], None
            session = call_unless_full(201, "POST", "/sessions", {"name": "a.bin"})["id"]
            part = call_unless_full(200, "PUT", f"/sessions/{session}/parts/1/slice",
                                    {"file": source, "offset": 0, "length": 5_000 * PART})
            files.append(call_unless_full(201, "POST", f"/sessions/{session}/complete", completion([part]))["id"])
    except Full:
        if session:
            call(204, "DELETE", f"/sessions/{session}")
    large.token = owner
    return files


def the_largest_removals_work(keeps_sources):
    sources = [store_10_000_parts(), store_10_000_parts()]
    largest = join_slices([(file, 0, 10_000 * PART) for file in sources])
    sessions = [borrow(largest, 20_000 * PART) for _ in range(3)]
    for file in [] if keeps_sources else sources:
        call(204, "DELETE", f"/files/{file}")

    files = fill(largest)
    print(len(files), "files fitted")
    assert len(files) >= 400
    call(204, "DELETE", f"/files/{largest}")
    call(204, "DELETE", f"/admin/sessions/{sessions[0]}")
    call(204, "DELETE", f"/sessions/{sessions[1]}")
    assert call(200, "POST", "/admin/sessions/clear", {"idle_seconds": 0}) == {"cleared": 1}
    needed = 20_000 if keeps_sources else 5_000
    wait_for(lambda: len(os.listdir("data/pieces")) == needed, "the wrong pieces are left")

    for file in files[:100]:
        call(204, "DELETE", f"/files/{file}")
    session = open_session()
    complete(session, [call(200, "PUT", f"/sessions/{session}/parts/1", b"x")])


large.SETTINGS["STET_MEMORY"] = "512M"
for keeps_sources in (True, False):
    with tempfile.TemporaryDirectory() as folder:
        os.chdir(folder)
        server = large.start()
        try:
            large.token = None
            large.token = call(200, "POST", "/login", large.LOGIN)["token"]
            the_largest_removals_work(keeps_sources)
        finally:
            server.kill()
            server.wait()
