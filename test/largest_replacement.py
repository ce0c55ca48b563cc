#!/usr/bin/env python3
"""Has the built server make the largest change that a completion can, and then kills it.

That one change saves a file of 20,000 extents, drops 10,000 parts, deletes another file of 20,000
extents, and frees all but two of 40,000 pieces. It's run as large.py is.
"""
import os
from concurrent.futures import ThreadPoolExecutor

import large
from large import call, column, complete, download, join_slices, open_session, sha256, store_numbers, wait_for

WIDTH = len(b"10000,")


def store_20_000_pieces(first):
    sources = [store_numbers(range(at, at + 10_000))[0] for at in (first, first + 10_000)]
    joined = join_slices([(file, 0, 10_000 * WIDTH) for file in sources])
    for file in sources:
        call(204, "DELETE", f"/files/{file}")
    return joined


server = large.start()
try:
    large.token = call(200, "POST", "/login", large.LOGIN)["token"]
    replaced, lender, session = store_20_000_pieces(10_000), store_20_000_pieces(30_000), open_session()
    with ThreadPoolExecutor(16) as pool:
        parts = list(pool.map(
            lambda at: call(200, "PUT", f"/sessions/{session}/parts/{at + 1}/slice",
                            {"file": lender, "offset": at * 2 * WIDTH, "length": 2 * WIDTH}),
            range(10_000)))
    call(204, "DELETE", f"/files/{lender}")

    expected = b"30000,30001," * 10_000
    file = complete(session, [parts[0]] * 10_000, sha256=sha256([expected]), replaces=replaced)
    wait_for(lambda: len(os.listdir("data/pieces")) == 2, "the freed pieces are still on the disk")

    server.kill()
    server.wait()
    server = large.start()
    assert column("/files", "id") == [file] and b"".join(download(file)) == expected
    assert column("/admin/pieces", "size") == [WIDTH] * 2
finally:
    server.kill()
