#!/usr/bin/env python3
"""Has the built server make each of the largest removals with its 512 MB full, and then take new data.

It fills the memory with parts, and later with files. Many requests come at once, so that all of them
find room before any has been saved. Their extents point into one piece, which makes that quick.
"""
from harness import Server, completion, in_parallel, wait_for_pieces

UPLOADERS = 8
SESSIONS_EACH = 45  # At 20,000 extents each, that's within an uploader's limit.
AT_ONCE = 120


# Each of these returns a request that adds 20,000 extents, which it takes from `filler`.
def adding_a_part(_uploader, session, filler):
    return "PUT", f"/sessions/{session}/parts/1/slice", {"file": filler, "offset": 0, "length": 20_000}


def adding_a_file(uploader, session, filler):
    part = uploader.send_slice(session, 1, filler, 0, 100)
    return "POST", f"/sessions/{session}/complete", completion([part] * 200)


def fill_memory(uploaders, filler, adding):
    """Returns the sessions that it used, some of which may now be files."""
    sessions, requests = [], []
    for uploader in uploaders:
        for _ in range(SESSIONS_EACH):
            sessions.append(uploader.open_session())
            requests.append((uploader, adding(uploader, sessions[-1], filler)))

    def status_of(sender_and_request):
        sender, request = sender_and_request
        return sender.send(*request).status

    statuses = in_parallel(status_of, requests, AT_ONCE)
    assert 507 in statuses and set(statuses) <= {200, 201, 507}, statuses
    assert len(statuses) - statuses.count(507) >= 100, "too little fitted"
    return sessions


with Server(STET_MEMORY="512M") as server:
    olga = server.owner
    uploaders = [server.add_uploader(f"u{number}") for number in range(UPLOADERS)]
    session = olga.open_session()
    half = olga.complete(session, [olga.send_part(session, 1, b"x")] * 10_000)
    filler = olga.join_slices([(half, 0, 10_000)] * 2)

    sources = [(file, 0, len(body)) for file, body in [olga.store_numbers(range(10_000)) for _ in range(2)]]
    largest, size = [olga.join_slices(sources) for _ in range(2)], sum(length for _, _, length in sources)
    borrowers = [olga.open_borrower(largest[0], size) for _ in range(3)]
    for file, _, _ in sources:
        olga.delete_file(file)

    filled = fill_memory(uploaders, filler, adding_a_part)
    olga.delete_file(largest[0])
    olga.call(204, "DELETE", f"/sessions/{borrowers[0]}")
    for session in filled:
        olga.call(204, "DELETE", f"/admin/sessions/{session}")

    # The clearing frees all 20,000 pieces.
    filled = fill_memory(uploaders, filler, adding_a_file)
    olga.delete_file(largest[1])
    olga.call(204, "DELETE", f"/admin/sessions/{borrowers[1]}")
    olga.clear_sessions()
    assert olga.column("/admin/sessions", "id") == []
    wait_for_pieces(1)

    for file in set(olga.column("/files", "id")) & set(filled):
        olga.delete_file(file)
    olga.store_numbers([1])
