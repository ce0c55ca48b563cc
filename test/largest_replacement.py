#!/usr/bin/env python3
"""Has the built server make the largest change that a completion can, and then kills it.

That one change saves a file of 20,000 extents, drops 10,000 parts, deletes another file of 20,000
extents, and frees all but two of 40,000 pieces.
"""
from harness import Server, in_parallel, sha256, wait_for_pieces

WIDTH = len(b"10000,")


def store_20_000_pieces(olga, first):
    sources = [olga.store_numbers(range(at, at + 10_000))[0] for at in (first, first + 10_000)]
    joined = olga.join_slices([(file, 0, 10_000 * WIDTH) for file in sources])
    for file in sources:
        olga.delete_file(file)
    return joined


with Server() as server:
    olga = server.owner
    replaced, lender = store_20_000_pieces(olga, 10_000), store_20_000_pieces(olga, 30_000)
    session = olga.open_session()
    parts = in_parallel(lambda at: olga.send_slice(session, at + 1, lender, at * 2 * WIDTH, 2 * WIDTH), range(10_000))
    olga.delete_file(lender)

    expected = b"30000,30001," * 10_000
    file = olga.complete(session, [parts[0]] * 10_000, sha256=sha256([expected]), replaces=replaced)
    wait_for_pieces(2)

    server.kill()
    server.start()
    assert olga.column("/files", "id") == [file] and b"".join(olga.download(file)) == expected
    assert olga.column("/admin/pieces", "size") == [WIDTH] * 2
