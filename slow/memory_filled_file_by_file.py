#!/usr/bin/env python3
"""Fills 512 MB with files that each borrow 5,000 pieces, one at a time, and then makes the largest removals.

It does that twice, which takes about six minutes. PROGRAM is the built server's full path, and PORT
is a free port.
"""
import itertools
import os
import pathlib
import sys
import tempfile

sys.dont_write_bytecode = True
sys.path.insert(0, str(pathlib.Path(__file__).resolve().parent.parent / "test"))
from harness import Refused, Server, wait_for_pieces

PART = 4096


def fill_memory(server, source):
    """Returns the files that fitted. It leaves no session open."""
    files, uploaders = [], [server.add_uploader(f"u{number}") for number in range(4)]
    for count in itertools.count():
        uploader, session = uploaders[count // 199], None
        try:
            session = uploader.open_session()
            files.append(uploader.complete(session, [uploader.send_slice(session, 1, source, 0, 5_000 * PART)]))
        except Refused as refusal:
            assert refusal.is_for_memory(), refusal
            if session:
                uploader.call(204, "DELETE", f"/sessions/{session}")
            return files


def the_largest_removals_work(server, keeps_sources):
    olga = server.owner
    sources = [olga.store_parts([b"x" * PART] * 10_000) for _ in range(2)]
    largest = olga.join_slices([(file, 0, 10_000 * PART) for file in sources])
    sessions = [olga.open_borrower(largest, 20_000 * PART) for _ in range(3)]
    for file in [] if keeps_sources else sources:
        olga.delete_file(file)

    files = fill_memory(server, largest)
    print(len(files), "files fitted")
    assert len(files) >= 400
    olga.delete_file(largest)
    olga.call(204, "DELETE", f"/admin/sessions/{sessions[0]}")
    olga.call(204, "DELETE", f"/sessions/{sessions[1]}")
    assert olga.clear_sessions() == 1
    wait_for_pieces(20_000 if keeps_sources else 5_000)

    for file in files[:100]:
        olga.delete_file(file)
    olga.store_parts([b"x"])


for keeps_sources in (True, False):
    with tempfile.TemporaryDirectory() as folder:
        os.chdir(folder)
        with Server(STET_MEMORY="512M") as server:
            the_largest_removals_work(server, keeps_sources)
