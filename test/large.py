#!/usr/bin/env python3
"""Tries the built server at its limits, on real sockets and a real disk.

It runs in an empty folder, with the server's path in PROGRAM and a free port in PORT. PART_MIB is
the size of the large part, which slow/largest_part.sh raises to the limit.
"""
import hashlib
import http.client
import json
import os
import pathlib
import subprocess
import time
from concurrent.futures import ThreadPoolExecutor

MIB = 1 << 20
PART_MIB = int(os.environ.get("PART_MIB", 64))
LOGIN = {"name": "olga", "password": "a long password"}
SETTINGS = {**os.environ, "OWNER_NAME": LOGIN["name"], "OWNER_PASSWORD": LOGIN["password"]}
token = None


def start():
    with open("server.log", "a") as log:
        server = subprocess.Popen([os.environ["PROGRAM"]], env=SETTINGS, stdout=subprocess.PIPE, stderr=log)
    assert server.stdout.readline(), "the server didn't start"
    return server


def send(method, path, body=None, headers={}):
    headers = {**headers, "authorization": f"Bearer {token}"} if token else dict(headers)
    if isinstance(body, dict):
        body, headers["content-type"] = json.dumps(body), "application/json"
    connection = http.client.HTTPConnection("127.0.0.1", int(os.environ["PORT"]), timeout=120)
    connection.request(method, path, body, headers)
    return connection.getresponse()


def call(status, method, path, body=None, headers={}):
    reply = send(method, path, body, headers)
    text = reply.read()
    assert reply.status == status, (method, path, reply.status, text)
    return json.loads(text) if text else None


def open_session():
    return call(201, "POST", "/sessions", {"name": "a.bin"})["id"]


def ask_to_complete(status, session, parts):
    listing = [{"number": part["number"], "attempt": part["attempt"]} for part in parts]
    return call(status, "POST", f"/sessions/{session}/complete", {"parts": listing})


def complete(session, parts):
    return ask_to_complete(201, session, parts)["id"]


def join_slices(slices):
    session = open_session()
    return complete(session, [
        call(200, "PUT", f"/sessions/{session}/parts/{number}/slice",
             {"file": file, "offset": offset, "length": length})
        for number, (file, offset, length) in enumerate(slices, 1)
    ])


def sha256(chunks):
    digest = hashlib.sha256()
    for chunk in chunks:
        digest.update(chunk)
    return digest.hexdigest()


def download(file):
    reply = send("GET", f"/files/{file}/content")
    assert reply.status == 200, reply.read()
    return iter(lambda: reply.read(MIB), b"")


def bytes_on_disk():
    total = 0
    for path in pathlib.Path("data").rglob("*"):
        try:
            total += path.stat().st_size
        except FileNotFoundError:
            pass  # The server has just freed it.
    return total


def large_body():
    noise = hashlib.shake_128(b"noise").digest(MIB - 8)
    return (index.to_bytes(8, "big") + noise for index in range(PART_MIB))


def a_large_part_is_borrowed_without_a_copy():
    size, session, expected = PART_MIB * MIB, open_session(), sha256(large_body())
    path = f"/sessions/{session}/parts/1"
    call(413, "PUT", path, b"", {"content-length": str((5 << 30) + 1)})
    part = call(200, "PUT", path, large_body(), {"content-length": str(size)})
    assert part["sha256"] == expected
    source = complete(session, [part])

    before = bytes_on_disk()
    borrower = join_slices([(source, 0, size - 7), (source, size - 7, 7)])
    repeated = join_slices([(source, 0, size)] * 20)
    assert bytes_on_disk() - before < size // 10

    # The source is deleted partway through the borrower's download.
    chunks = download(borrower)
    first = next(chunks)
    call(204, "DELETE", f"/files/{source}")
    assert sha256(chunk for some in ([first], chunks) for chunk in some) == expected
    call(204, "DELETE", f"/files/{borrower}")

    # A download of a file that's itself deleted ends short of its stated length.
    reply = send("GET", f"/files/{repeated}/content")
    call(204, "DELETE", f"/files/{repeated}")
    received = sum(len(chunk) for chunk in iter(lambda: reply.read(MIB), b""))
    assert received < int(reply.headers["content-length"]) == size * 20

    deadline = time.monotonic() + 60
    while bytes_on_disk() >= size:
        assert time.monotonic() < deadline, "the piece is still on the disk"
        time.sleep(0.2)


def a_damaged_piece_is_never_sent_as_whole():
    file, _ = store_numbers([1, 2])
    piece = call(200, "GET", "/admin/pieces")["items"][0]["id"]
    os.truncate(f"data/pieces/{piece}", 1)
    call(500, "GET", f"/files/{file}/content")
    call(204, "DELETE", f"/files/{file}")


def store_numbers(numbers):
    """Returns a file with a part for each of the numbers, and its bytes."""
    session, bodies = open_session(), [b"%d," % number for number in numbers]
    with ThreadPoolExecutor(16) as pool:
        parts = list(pool.map(
            lambda at: call(200, "PUT", f"/sessions/{session}/parts/{at + 1}", bodies[at]),
            range(len(bodies))))
    return complete(session, parts), b"".join(bodies)


def starts_without_the_store_are_refused():
    """Moves the store's files aside for two starts, as happens halfway through a restore."""
    pieces = set(os.listdir("data/pieces"))
    store = [name for name in os.listdir("data") if name != "pieces"]
    for name in store:
        os.renames(f"data/{name}", f"aside/{name}")
    for _ in range(2):
        refused = subprocess.run([os.environ["PROGRAM"]], env=SETTINGS, capture_output=True, timeout=60)
        assert refused.returncode == 1 and b"Restore the store" in refused.stderr, refused
        assert set(os.listdir("data/pieces")) == pieces
    for name in store:
        os.replace(f"aside/{name}", f"data/{name}")


def completion_looks_at_every_piece(file, size):
    session = open_session()
    part = call(200, "PUT", f"/sessions/{session}/parts/1/slice", {"file": file, "offset": 0, "length": size})
    last = f"data/pieces/{max(os.listdir('data/pieces'))}"
    os.rename(last, "piece")
    assert ask_to_complete(409, session, [part] * 10_000)["error"] == "part_missing"

    # A link to itself is a file that the disk can't look up.
    os.symlink(os.path.basename(last), last)
    ask_to_complete(500, session, [part])
    os.replace("piece", last)
    call(204, "DELETE", f"/files/{complete(session, [part])}")


def the_most_parts_and_extents_survive_a_kill():
    global server
    sources = [store_numbers(range(10_000)), store_numbers(range(10_000, 20_000))]
    joined = join_slices([(file, 1, len(body) - 1) for file, body in sources])
    expected = b"".join(body[1:] for _, body in sources)
    for file, _ in sources:
        call(204, "DELETE", f"/files/{file}")

    server.kill()
    server.wait()
    starts_without_the_store_are_refused()
    server = start()
    assert b"".join(download(joined)) == expected
    assert len(call(200, "GET", "/admin/pieces?limit=1000")["items"]) == 1000
    completion_looks_at_every_piece(joined, len(expected))

    # An abandoned session is the last to need all 20,000 pieces.
    everything = {"file": joined, "offset": 0, "length": len(expected)}
    call(200, "PUT", f"/sessions/{open_session()}/parts/1/slice", everything)
    call(204, "DELETE", f"/files/{joined}")
    assert call(200, "POST", "/admin/sessions/clear", {"idle_seconds": 0}) == {"cleared": 1}
    assert call(200, "GET", "/admin/pieces")["items"] == []


def column(path, field):
    return [item[field] for item in call(200, "GET", f"{path}?limit=1000")["items"]]


def every_report_works_with_a_million_extents_for_each_uploader():
    global token
    owner, session = token, open_session()
    part = call(200, "PUT", f"/sessions/{session}/parts/1", b"abc")
    source = complete(session, [part] * 10_000)
    whole = {"file": source, "offset": 0, "length": 30_000}
    for name, finishes in [("ann", True), ("bo", True), ("cy", False), ("di", False)]:
        token, login = owner, {**LOGIN, "name": name}
        call(201, "POST", "/admin/members", {**login, "role": "uploader"})
        token = call(200, "POST", "/login", login)["token"]
        for _ in range(50):
            session = open_session()
            parts = [call(200, "PUT", f"/sessions/{session}/parts/{n}/slice", whole) for n in (1, 2)]
            if finishes:
                complete(session, parts)

    assert column("/sessions", "size") == [60_000] * 50
    assert column(f"/sessions/{session}/parts", "size") == [30_000] * 2
    token = owner
    assert column("/admin/sessions", "size") == [60_000] * 100
    assert column("/files", "size") == [30_000] + [60_000] * 100
    [piece] = column("/admin/pieces", "id")
    assert column(f"/admin/pieces/{piece}/files", "needed_bytes") == [3] * 101
    assert column(f"/admin/pieces/{piece}/parts", "needed_bytes") == [3] * 200
    assert call(200, "GET", f"/admin/pieces/{piece}")["needed_bytes"] == 3


server = start()
try:
    token = call(200, "POST", "/login", LOGIN)["token"]
    a_large_part_is_borrowed_without_a_copy()
    a_damaged_piece_is_never_sent_as_whole()
    the_most_parts_and_extents_survive_a_kill()
    every_report_works_with_a_million_extents_for_each_uploader()
    server.terminate()
    assert server.wait(60) == 0, "the server didn't stop cleanly"
finally:
    server.kill()
