#!/usr/bin/env python3
"""Tries the built server at its limits, on real sockets and a real disk.

PART_MIB is the size of the large part, which slow/largest_part.sh raises to the limit.
"""
import base64
import hashlib
import os
import pathlib
import subprocess

from harness import MIB, Server, completion, sha256, wait_for

PART_MIB = int(os.environ.get("PART_MIB", 64))


def bytes_on_disk():
    total = 0
    for path in pathlib.Path("data").rglob("*"):
        try:
            total += path.stat().st_size
        except FileNotFoundError:
            pass  # The server has just freed it.
    return total


def large_body(mib=PART_MIB):
    noise = hashlib.shake_128(b"noise").digest(MIB - 8)
    return (index.to_bytes(8, "big") + noise for index in range(mib))


def a_large_part_is_borrowed_without_a_copy(olga):
    size, session, expected = PART_MIB * MIB, olga.open_session(), sha256(large_body())
    olga.call(413, "PUT", f"/sessions/{session}/parts/1", b"", {"content-length": str((5 << 30) + 1)})
    digest = f"sha-256=:{base64.b64encode(bytes.fromhex(expected)).decode()}:"
    part = olga.send_part(session, 1, large_body(), {"content-length": str(size), "content-digest": digest})
    assert part["sha256"] == expected
    source = olga.complete(session, [part])

    before = bytes_on_disk()
    borrower = olga.join_slices([(source, 0, size - 7), (source, size - 7, 7)])
    repeated = olga.join_slices([(source, 0, size)] * 20)
    assert bytes_on_disk() - before < size // 10

    # The source is deleted partway through the borrower's download.
    chunks = olga.download(borrower)
    first = next(chunks)
    olga.delete_file(source)
    assert sha256(chunk for some in ([first], chunks) for chunk in some) == expected
    olga.delete_file(borrower)

    # A download of a file that's itself deleted ends short of its stated length.
    reply = olga.send("GET", f"/files/{repeated}/content")
    olga.delete_file(repeated)
    received = sum(len(chunk) for chunk in iter(lambda: reply.read(MIB), b""))
    assert received < int(reply.headers["content-length"]) == size * 20

    wait_for(lambda: bytes_on_disk() < size, "the piece is still on the disk")


def open_pieces(server):
    found = 0
    for link in pathlib.Path(f"/proc/{server.process.pid}/fd").iterdir():
        try:
            found += "/pieces/" in os.readlink(link)
        except FileNotFoundError:
            pass  # The server has just closed it.
    return found


def a_part_is_hashed_twenty_times_and_checked_once(server):
    olga = server.owner
    mib, session = PART_MIB // 5, olga.open_session()
    part = olga.send_part(session, 1, large_body(mib), {"content-length": str(mib * MIB)})
    expected = sha256(chunk for _ in range(20) for chunk in large_body(mib))

    # This reading would take minutes. Others are served meanwhile, and it ends with its connection.
    endless = olga.begin("POST", f"/sessions/{session}/complete", completion([part] * 10_000, sha256=expected))
    wait_for(lambda: open_pieces(server), "the reading didn't begin")
    olga.send_part(session, 2, b"not listed")
    endless.close()
    wait_for(lambda: not any(open_pieces(server) for _ in range(100)), "the reading didn't stop")

    file = olga.complete(session, [part] * 20, sha256=expected)
    assert olga.call(200, "GET", f"/admin/files/{file}/check") == {"pieces": 1, "damaged": []}
    olga.delete_file(file)


def a_damaged_piece_is_never_sent_as_whole(olga):
    file, _ = olga.store_numbers([1, 2])
    piece = olga.call(200, "GET", "/admin/pieces")["items"][0]["id"]
    os.truncate(f"data/pieces/{piece}", 1)
    olga.call(500, "GET", f"/files/{file}/content")
    olga.delete_file(file)


def starts_without_the_store_are_refused(server):
    """Moves the store's files aside for two starts, as happens halfway through a restore."""
    pieces = set(os.listdir("data/pieces"))
    store = [name for name in os.listdir("data") if name != "pieces"]
    for name in store:
        os.renames(f"data/{name}", f"aside/{name}")
    for _ in range(2):
        refused = subprocess.run([os.environ["PROGRAM"]], env=server.settings, capture_output=True, timeout=60)
        assert refused.returncode == 1 and b"Restore the store" in refused.stderr, refused
        assert set(os.listdir("data/pieces")) == pieces
    for name in store:
        os.replace(f"aside/{name}", f"data/{name}")


def completion_looks_at_every_piece(olga, file, size):
    session = olga.open_session()
    part = olga.send_slice(session, 1, file, 0, size)
    last = f"data/pieces/{max(os.listdir('data/pieces'))}"
    os.rename(last, "piece")
    assert olga.ask_to_complete(409, session, [part] * 10_000)["error"] == "part_missing"

    # A link to itself is a file that the disk can't look up.
    os.symlink(os.path.basename(last), last)
    olga.ask_to_complete(500, session, [part])
    os.replace("piece", last)
    olga.delete_file(olga.complete(session, [part]))


def every_piece_is_hashed_and_checked(olga, file, body):
    session = olga.open_session()
    part = olga.send_slice(session, 1, file, 0, len(body))
    hashed = olga.complete(session, [part], sha256=sha256([body]))
    assert olga.call(200, "GET", f"/admin/files/{hashed}/check") == {"pieces": 20_000, "damaged": []}

    os.rename("data/pieces", "pieces")
    report = olga.call(200, "GET", f"/admin/files/{hashed}/check")
    os.rename("pieces", "data/pieces")
    assert [item["condition"] for item in report["damaged"]] == ["missing"] * 20_000
    olga.delete_file(hashed)


def the_most_parts_and_extents_survive_a_kill(server):
    olga = server.owner
    sources = [olga.store_numbers(range(10_000)), olga.store_numbers(range(10_000, 20_000))]
    joined = olga.join_slices([(file, 1, len(body) - 1) for file, body in sources])
    expected = b"".join(body[1:] for _, body in sources)
    for file, _ in sources:
        olga.delete_file(file)

    server.kill()
    starts_without_the_store_are_refused(server)
    server.start()
    assert b"".join(olga.download(joined)) == expected
    assert len(olga.column("/admin/pieces", "id")) == 1000
    completion_looks_at_every_piece(olga, joined, len(expected))
    every_piece_is_hashed_and_checked(olga, joined, expected)

    # An abandoned session is the last to need all 20,000 pieces.
    olga.open_borrower(joined, len(expected))
    olga.delete_file(joined)
    assert olga.clear_sessions() == 1
    assert olga.column("/admin/pieces", "id") == []


def open_widest_session(uploader, source):
    """Returns a new session that has all 10,000 of the source's extents twice, and its two parts."""
    session = uploader.open_session()
    return session, [uploader.send_slice(session, number, source, 0, 30_000) for number in (1, 2)]


def every_report_works_with_a_million_extents_for_each_uploader(server):
    olga = server.owner
    session = olga.open_session()
    source = olga.complete(session, [olga.send_part(session, 1, b"abc")] * 10_000)
    ann, bo, cy, di = [server.add_uploader(name) for name in ("ann", "bo", "cy", "di")]
    for uploader in [ann] * 50 + [bo] * 50:
        uploader.complete(*open_widest_session(uploader, source))
    for uploader in [cy] * 50 + [di] * 49:
        open_widest_session(uploader, source)
    session, parts = open_widest_session(di, source)

    assert di.column("/sessions", "size") == [60_000] * 50
    assert di.column(f"/sessions/{session}/parts", "size") == [30_000] * 2
    assert olga.column("/admin/sessions", "size") == [60_000] * 100
    assert olga.column("/files", "size") == [30_000] + [60_000] * 100
    [piece] = olga.column("/admin/pieces", "id")
    assert olga.column(f"/admin/pieces/{piece}/files", "needed_bytes") == [3] * 101
    assert olga.column(f"/admin/pieces/{piece}/parts", "needed_bytes") == [3] * 200
    assert olga.call(200, "GET", f"/admin/pieces/{piece}")["needed_bytes"] == 3

    # A completion that would pass the million is refused before it's found to have the wrong hash.
    too_many = [parts[1]] + [di.send_slice(session, 1, source, 0, 3)] * 9_999
    di.open_borrower(source, 6)
    assert di.ask_to_complete(409, session, too_many, sha256="0" * 64) == di.ask_to_complete(409, session, too_many)


with Server() as server:
    a_large_part_is_borrowed_without_a_copy(server.owner)
    a_part_is_hashed_twenty_times_and_checked_once(server)
    a_damaged_piece_is_never_sent_as_whole(server.owner)
    the_most_parts_and_extents_survive_a_kill(server)
    every_report_works_with_a_million_extents_for_each_uploader(server)
    server.process.terminate()
    assert server.process.wait(60) == 0, "the server didn't stop cleanly"
