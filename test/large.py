#!/usr/bin/env python3
"""Tries the built server at its limits, on real sockets and a real disk.

It runs in an empty folder, with the server's path in PROGRAM and a free port in PORT. PART_MIB is
the size of the large part, which slow/largest_part.sh raises to the limit.
"""
import base64
import hashlib
import http.client
import json
import os
import pathlib
import subprocess
import time
from concurrent.futures import ThreadPoolExecutor

MIB = 1 << 20
PART_MIB = int(os.environ.get("PART_MIB", 64))
LOGIN = {"name": "olga", "password": "a long password"}
SETTINGS = {**os.environ, "OWNER_NAME": LOGIN["name"], "OWNER_PASSWORD": LOGIN["password"]}
token = None


def start():
    with open("server.log", "a") as log:
        server = subprocess.Popen([os.environ["PROGRAM"]], env=SETTINGS, stdout=subprocess.PIPE, stderr=log)
    assert server.stdout.readline(), "the server didn't start"
    return server


def begin(method, path, body=None, headers={}):
    headers = {**headers, "authorization": f"Bearer {token}"} if token else dict(headers)
    if isinstance(body, dict):
        body, headers["content-type"] = json.dumps(body), "application/json"
    connection = http.client.HTTPConnection("127.0.0.1", int(os.environ["PORT"]), timeout=120)
    connection.request(method, path, body, headers)
    return connection


def send(method, path, body=None, headers={}):
    return begin(method, path, body, headers).getresponse()


def call(status, method, path, body=None, headers={}):
    reply = send(method, path, body, headers)
    text = reply.read()
    assert reply.status == status, (method, path, reply.status, text)
    return json.loads(text) if text else None


def open_session():
    return call(201, "POST", "/sessions", {"name": "a.bin"})["id"]


def completion(parts, **more):
    return {"parts": [{"number": part["number"], "attempt": part["attempt"]} for part in parts], **more}


def ask_to_complete(status, session, parts, **more):
    return call(status, "POST", f"/sessions/{session}/complete", completion(parts, **more))


def complete(session, parts, **more):
    return ask_to_complete(201, session, parts, **more)["id"]


def join_slices(slices):
    session = open_session()
    return complete(session, [
        call(200, "PUT", f"/sessions/{session}/parts/{number}/slice",
             {"file": file, "offset": offset, "length": length})
        for number, (file, offset, length) in enumerate(slices, 1)
    ])


def sha256(chunks):
    digest = hashlib.sha256()
    for chunk in chunks:
        digest.update(chunk)
    return digest.hexdigest()


def download(file):
    reply = send("GET", f"/files/{file}/content")
    assert reply.status == 200, reply.read()
    return iter(lambda: reply.read(MIB), b"")


def bytes_on_disk():
    total = 0
    for path in pathlib.Path("data").rglob("*"):
        try:
            total += path.stat().st_size
        except FileNotFoundError:
            pass  # The server has just freed it.
    return total


def large_body(mib=PART_MIB):
    noise = hashlib.shake_128(b"noise").digest(MIB - 8)
    return (index.to_bytes(8, "big") + noise for index in range(mib))


def a_large_part_is_borrowed_without_a_copy():
    size, session, expected = PART_MIB * MIB, open_session(), sha256(large_body())
    path = f"/sessions/{session}/parts/1"
    call(413, "PUT", path, b"", {"content-length": str((5 << 30) + 1)})
    digest = f"sha-256=:{base64.b64encode(bytes.fromhex(expected)).decode()}:"
    part = call(200, "PUT", path, large_body(), {"content-length": str(size), "content-digest": digest})
    assert part["sha256"] == expected
    source = complete(session, [part])

    before = bytes_on_disk()
    borrower = join_slices([(source, 0, size - 7), (source, size - 7, 7)])
    repeated = join_slices([(source, 0, size)] * 20)
    assert bytes_on_disk() - before < size // 10

    # The source is deleted partway through the borrower's download.
    chunks = download(borrower)
    first = next(chunks)
    call(204, "DELETE", f"/files/{source}")
    assert sha256(chunk for some in ([first], chunks) for chunk in some) == expected
    call(204, "DELETE", f"/files/{borrower}")

    # A download of a file that's itself deleted ends short of its stated length.
    reply = send("GET", f"/files/{repeated}/content")
    call(204, "DELETE", f"/files/{repeated}")
    received = sum(len(chunk) for chunk in iter(lambda: reply.read(MIB), b""))
    assert received < int(reply.headers["content-length"]) == size * 20

    wait_for(lambda: bytes_on_disk() < size, "the piece is still on the disk")


def wait_for(condition, failure):
    deadline = time.monotonic() + 60
    while not condition():
        assert time.monotonic() < deadline, failure
        time.sleep(0.2)


def open_pieces():
    found = 0
    for link in pathlib.Path(f"/proc/{server.pid}/fd").iterdir():
        try:
            found += "/pieces/" in os.readlink(link)
        except FileNotFoundError:
            pass  # The server has just closed it.
    return found


def a_part_is_hashed_twenty_times_and_checked_once():
    mib, session = PART_MIB // 5, open_session()
    part = call(200, "PUT", f"/sessions/{session}/parts/1", large_body(mib), {"content-length": str(mib * MIB)})
    expected = sha256(chunk for _ in range(20) for chunk in large_body(mib))

    # This reading would take minutes. Others are served meanwhile, and it ends with its connection.
    endless = begin("POST", f"/sessions/{session}/complete", completion([part] * 10_000, sha256=expected))
    wait_for(open_pieces, "the reading didn't begin")
    call(200, "PUT", f"/sessions/{session}/parts/2", b"not listed")
    endless.close()
    wait_for(lambda: not any(open_pieces() for _ in range(100)), "the reading didn't stop")

    file = complete(session, [part] * 20, sha256=expected)
    assert call(200, "GET", f"/admin/files/{file}/check") == {"pieces": 1, "damaged": []}
    call(204, "DELETE", f"/files/{file}")


def a_damaged_piece_is_never_sent_as_whole():
    file, _ = store_numbers([1, 2])
    piece = call(200, "GET", "/admin/pieces")["items"][0]["id"]
    os.truncate(f"data/pieces/{piece}", 1)
    call(500, "GET", f"/files/{file}/content")
    call(204, "DELETE", f"/files/{file}")


def store_numbers(numbers):
    """Returns a file with a part for each of the numbers, and its bytes."""
    session, bodies = open_session(), [b"%d," % number for number in numbers]
    with ThreadPoolExecutor(16) as pool:
        parts = list(pool.map(
            lambda at: call(200, "PUT", f"/sessions/{session}/parts/{at + 1}", bodies[at]),
            range(len(bodies))))
    return complete(session, parts), b"".join(bodies)


def starts_without_the_store_are_refused():
    """Moves the store's files aside for two starts, as happens halfway through a restore."""
    pieces = set(os.listdir("data/pieces"))
    store = [name for name in os.listdir("data") if name != "pieces"]
    for name in store:
        os.renames(f"data/{name}", f"aside/{name}")
    for _ in range(2):
        refused = subprocess.run([os.environ["PROGRAM"]], env=SETTINGS, capture_output=True, timeout=60)
        assert refused.returncode == 1 and b"Restore the store" in refused.stderr, refused
        assert set(os.listdir("data/pieces")) == pieces
    for name in store:
        os.replace(f"aside/{name}", f"data/{name}")


def completion_looks_at_every_piece(file, size):
    session = open_session()
    part = call(200, "PUT", f"/sessions/{session}/parts/1/slice", {"file": file, "offset": 0, "length": size})
    last = f"data/pieces/{max(os.listdir('data/pieces'))}"
    os.rename(last, "piece")
    assert ask_to_complete(409, session, [part] * 10_000)["error"] == "part_missing"

    # A link to itself is a file that the disk can't look up.
    os.symlink(os.path.basename(last), last)
    ask_to_complete(500, session, [part])
    os.replace("piece", last)
    call(204, "DELETE", f"/files/{complete(session, [part])}")


def every_piece_is_hashed_and_checked(file, body):
    session = open_session()
    part = call(200, "PUT", f"/sessions/{session}/parts/1/slice", {"file": file, "offset": 0, "length": len(body)})
    hashed = complete(session, [part], sha256=sha256([body]))
    assert call(200, "GET", f"/admin/files/{hashed}/check") == {"pieces": 20_000, "damaged": []}

    os.rename("data/pieces", "pieces")
    report = call(200, "GET", f"/admin/files/{hashed}/check")
    os.rename("pieces", "data/pieces")
    assert [item["condition"] for item in report["damaged"]] == ["missing"] * 20_000
    call(204, "DELETE", f"/files/{hashed}")


def the_most_parts_and_extents_survive_a_kill():
    global server
    sources = [store_numbers(range(10_000)), store_numbers(range(10_000, 20_000))]
    joined = join_slices([(file, 1, len(body) - 1) for file, body in sources])
    expected = b"".join(body[1:] for _, body in sources)
    for file, _ in sources:
        call(204, "DELETE", f"/files/{file}")

    server.kill()
    server.wait()
    starts_without_the_store_are_refused()
    server = start()
    assert b"".join(download(joined)) == expected
    assert len(call(200, "GET", "/admin/pieces?limit=1000")["items"]) == 1000
    completion_looks_at_every_piece(joined, len(expected))
    every_piece_is_hashed_and_checked(joined, expected)

    # An abandoned session is the last to need all 20,000 pieces.
    everything = {"file": joined, "offset": 0, "length": len(expected)}
    call(200, "PUT", f"/sessions/{open_session()}/parts/1/slice", everything)
    call(204, "DELETE", f"/files/{joined}")
    assert call(200, "POST", "/admin/sessions/clear", {"idle_seconds": 0}) == {"cleared": 1}
    assert call(200, "GET", "/admin/pieces")["items"] == []


def column(path, field):
    return [item[field] for item in call(200, "GET", f"{path}?limit=1000")["items"]]


def every_report_works_with_a_million_extents_for_each_uploader():
    global token
    owner, session = token, open_session()
    part = call(200, "PUT", f"/sessions/{session}/parts/1", b"abc")
    source = complete(session, [part] * 10_000)
    whole = {"file": source, "offset": 0, "length": 30_000}
    for name, finishes in [("ann", True), ("bo", True), ("cy", False), ("di", False)]:
        token, login = owner, {**LOGIN, "name": name}
        call(201, "POST", "/admin/members", {**login, "role": "uploader"})
        token = call(200, "POST", "/login", login)["token"]
        for _ in range(50):
            session = open_session()
            parts = [call(200, "PUT", f"/sessions/{session}/parts/{n}/slice", whole) for n in (1, 2)]
            if finishes:
                complete(session, parts)

    assert column("/sessions", "size") == [60_000] * 50
    assert column(f"/sessions/{session}/parts", "size") == [30_000] * 2
    di = token
    token = owner
    assert column("/admin/sessions", "size") == [60_000] * 100
    assert column("/files", "size") == [30_000] + [60_000] * 100
    [piece] = column("/admin/pieces", "id")
    assert column(f"/admin/pieces/{piece}/files", "needed_bytes") == [3] * 101
    assert column(f"/admin/pieces/{piece}/parts", "needed_bytes") == [3] * 200
    assert call(200, "GET", f"/admin/pieces/{piece}")["needed_bytes"] == 3

    # A completion that would pass the million is refused before it's found to have the wrong hash.
    token = di
    part = call(200, "PUT", f"/sessions/{session}/parts/1/slice", {**whole, "length": 3})
    too_many = [parts[1]] + [part] * 9_999
    call(200, "PUT", f"/sessions/{open_session()}/parts/1/slice", {**whole, "length": 6})
    assert ask_to_complete(409, session, too_many, sha256="0" * 64) == ask_to_complete(409, session, too_many)


if __name__ == "__main__":
    server = start()
    try:
        token = call(200, "POST", "/login", LOGIN)["token"]
        a_large_part_is_borrowed_without_a_copy()
        a_part_is_hashed_twenty_times_and_checked_once()
        a_damaged_piece_is_never_sent_as_whole()
        the_most_parts_and_extents_survive_a_kill()
        every_report_works_with_a_million_extents_for_each_uploader()
        server.terminate()
        assert server.wait(60) == 0, "the server didn't stop cleanly"
    finally:
        server.kill()
