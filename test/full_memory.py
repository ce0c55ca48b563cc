#!/usr/bin/env python3
"""Has the built server make each of the largest removals with its 512 MB full, and then take new data.

It fills the memory with parts, and later with files. Many requests come at once, so that all of them
find room before any has been saved. Their extents point into one piece, which makes that quick.
It's run as large.py is.
"""
import os
from concurrent.futures import ThreadPoolExecutor

import large
from large import call, column, complete, completion, join_slices, open_session, send, store_numbers, wait_for

UPLOADERS = 8
SESSIONS_EACH = 45  # At 20,000 extents each, that's within an uploader's limit.
AT_ONCE = 120


def borrow(session, file, length):
    return call(200, "PUT", f"/sessions/{session}/parts/1/slice", {"file": file, "offset": 0, "length": length})


def add_uploader(name):
    login = {**large.LOGIN, "name": name}
    call(201, "POST", "/admin/members", {**login, "role": "uploader"})
    return call(200, "POST", "/login", login)["token"]


def adding_a_part(session):
    return "PUT", f"/sessions/{session}/parts/1/slice", {"file": filler, "offset": 0, "length": 20_000}


def adding_a_file(session):
    return "POST", f"/sessions/{session}/complete", completion([borrow(session, filler, 100)] * 200)


def fill_memory(adding):
    """Returns the sessions that it used, some of which may now be files."""
    owner, sessions, requests = large.token, [], []
    for large.token in uploaders:
        for _ in range(SESSIONS_EACH):
            sessions.append(open_session())
            requests.append((*adding(sessions[-1]), {"authorization": f"Bearer {large.token}"}))

    large.token = None
    with ThreadPoolExecutor(AT_ONCE) as pool:
        statuses = list(pool.map(lambda request: send(*request).status, requests))
    large.token = owner
    assert 507 in statuses and set(statuses) <= {200, 201, 507}, statuses
    assert len(statuses) - statuses.count(507) >= 100, "too little fitted"
    return sessions


large.SETTINGS["STET_MEMORY"] = "512M"
server = large.start()
try:
    large.token = call(200, "POST", "/login", large.LOGIN)["token"]
    uploaders = [add_uploader(f"u{number}") for number in range(UPLOADERS)]
    session = open_session()
    half = complete(session, [call(200, "PUT", f"/sessions/{session}/parts/1", b"x")] * 10_000)
    filler = join_slices([(half, 0, 10_000)] * 2)

    sources = [(file, 0, len(body)) for file, body in [store_numbers(range(10_000)) for _ in range(2)]]
    largest, size = [join_slices(sources) for _ in range(2)], sum(length for _, _, length in sources)
    borrowers = [open_session() for _ in range(3)]
    for session in borrowers:
        borrow(session, largest[0], size)
    for file, _, _ in sources:
        call(204, "DELETE", f"/files/{file}")

    filled = fill_memory(adding_a_part)
    call(204, "DELETE", f"/files/{largest[0]}")
    call(204, "DELETE", f"/sessions/{borrowers[0]}")
    for session in filled:
        call(204, "DELETE", f"/admin/sessions/{session}")

    # The clearing frees all 20,000 pieces.
    filled = fill_memory(adding_a_file)
    call(204, "DELETE", f"/files/{largest[1]}")
    call(204, "DELETE", f"/admin/sessions/{borrowers[1]}")
    call(200, "POST", "/admin/sessions/clear", {"idle_seconds": 0})
    assert column("/admin/sessions", "id") == []
    wait_for(lambda: len(os.listdir("data/pieces")) == 1, "the freed pieces are still on the disk")

    for file in set(column("/files", "id")) & set(filled):
        call(204, "DELETE", f"/files/{file}")
    store_numbers([1])
finally:
    server.kill()
