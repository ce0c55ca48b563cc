#!/usr/bin/env python3
"""Has a member log in, and the owner add another, once the built server's 512 MB is full.

A scene can't show this, since the only shortage that it simulates is past the store's own limit.
"""
from harness import Refused, Server, log_in

with Server(STET_MEMORY="512M") as server:
    olga = server.owner
    session = olga.open_session()
    half = olga.complete(session, [olga.send_part(session, 1, b"x")] * 10_000)
    filler = olga.join_slices([(half, 0, 10_000)] * 2)
    uploaders = [server.add_uploader(f"u{number}") for number in range(8)]
    try:
        for uploader in uploaders * 45:  # At 20,000 extents each, that's within an uploader's limit.
            uploader.open_borrower(filler, 20_000)
    except Refused as refusal:
        assert refusal.is_for_memory(), refusal
    else:
        raise AssertionError("the memory didn't fill")

    for client in [log_in("u0"), server.add_uploader("bo")]:
        assert client.column("/files", "id") == [half, filler]
