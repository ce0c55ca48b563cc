"""What the scripts in test/ and slow/ share: the built server, and clients that call it.

A script runs in an empty folder, with the server's full path in PROGRAM and a free port in PORT.
"""
import hashlib
import http.client
import json
import os
import subprocess
import time
from concurrent.futures import ThreadPoolExecutor

MIB = 1 << 20
OWNER = "olga"
PASSWORD = "a long password"


class Server:
    """Runs for the length of a `with` block, with its data in the current folder.

    `owner` is a client who is logged in as its first account.
    """

    def __init__(self, **settings):
        self.settings = {**os.environ, "OWNER_NAME": OWNER, "OWNER_PASSWORD": PASSWORD, **settings}

    def __enter__(self):
        try:
            self.start()
            self.owner = log_in(OWNER)
        except BaseException:
            self.kill()
            raise
        return self

    def __exit__(self, *_):
        self.kill()

    def start(self):
        with open("server.log", "a") as log:
            self.process = subprocess.Popen([os.environ["PROGRAM"]], env=self.settings,
                                            stdout=subprocess.PIPE, stderr=log)
        assert self.process.stdout.readline(), "the server didn't start"

    def kill(self):
        self.process.kill()
        self.process.wait()

    def add_uploader(self, name):
        self.owner.call(201, "POST", "/admin/members", {"name": name, "password": PASSWORD, "role": "uploader"})
        return log_in(name)


def log_in(name):
    return Client(Client().call(200, "POST", "/login", {"name": name, "password": PASSWORD})["token"])


class Refused(AssertionError):
    """A reply didn't have the expected status."""

    def __init__(self, method, path, status, text):
        super().__init__(method, path, status, text)
        self.status, self.text = status, text

    def is_for_memory(self):
        return self.status == 507 and json.loads(self.text)["error"] == "memory"


class Client:
    """One caller. Each request has its own connection, so threads may share a client."""

    def __init__(self, token=None):
        self.headers = {"authorization": f"Bearer {token}"} if token else {}

    def begin(self, method, path, body=None, headers={}):
        """Sends a request, and returns its connection without waiting for the reply."""
        headers = {**self.headers, **headers}
        if isinstance(body, dict):
            body, headers["content-type"] = json.dumps(body), "application/json"
        connection = http.client.HTTPConnection("127.0.0.1", int(os.environ["PORT"]), timeout=120)
        connection.request(method, path, body, headers)
        return connection

    def send(self, method, path, body=None, headers={}):
        return self.begin(method, path, body, headers).getresponse()

    def call(self, status, method, path, body=None, headers={}):
        """Returns the reply's JSON, which has to come with this status."""
        reply = self.send(method, path, body, headers)
        text = reply.read()
        if reply.status != status:
            raise Refused(method, path, reply.status, text)
        return json.loads(text) if text else None

    def column(self, path, field):
        return [item[field] for item in self.call(200, "GET", f"{path}?limit=1000")["items"]]

    def open_session(self):
        return self.call(201, "POST", "/sessions", {"name": "a.bin"})["id"]

    def send_part(self, session, number, body, headers={}):
        return self.call(200, "PUT", f"/sessions/{session}/parts/{number}", body, headers)

    def send_slice(self, session, number, file, offset, length):
        return self.call(200, "PUT", f"/sessions/{session}/parts/{number}/slice",
                         {"file": file, "offset": offset, "length": length})

    def ask_to_complete(self, status, session, parts, **more):
        return self.call(status, "POST", f"/sessions/{session}/complete", completion(parts, **more))

    def complete(self, session, parts, **more):
        return self.ask_to_complete(201, session, parts, **more)["id"]

    def open_borrower(self, file, length):
        """Returns a new session whose one part is the first `length` bytes of the file."""
        session = self.open_session()
        self.send_slice(session, 1, file, 0, length)
        return session

    def store_parts(self, bodies):
        """Returns a new file that has a part for each of the bodies."""
        session = self.open_session()
        return self.complete(session, in_parallel(
            lambda at: self.send_part(session, at + 1, bodies[at]), range(len(bodies))))

    def store_numbers(self, numbers):
        """Returns a new file that has a part for each of the numbers, and its bytes."""
        bodies = [b"%d," % number for number in numbers]
        return self.store_parts(bodies), b"".join(bodies)

    def join_slices(self, slices):
        """Returns a new file of these slices, each of which is a file, an offset and a length."""
        session = self.open_session()
        return self.complete(session, [
            self.send_slice(session, number, *each) for number, each in enumerate(slices, 1)])

    def download(self, file):
        reply = self.send("GET", f"/files/{file}/content")
        assert reply.status == 200, reply.read()
        return iter(lambda: reply.read(MIB), b"")

    def delete_file(self, file):
        self.call(204, "DELETE", f"/files/{file}")

    def clear_sessions(self):
        """Drops every session, and returns how many there were."""
        return self.call(200, "POST", "/admin/sessions/clear", {"idle_seconds": 0})["cleared"]


def completion(parts, **more):
    return {"parts": [{"number": part["number"], "attempt": part["attempt"]} for part in parts], **more}


def in_parallel(work, items, at_once=16):
    with ThreadPoolExecutor(at_once) as pool:
        return list(pool.map(work, items))


def sha256(chunks):
    digest = hashlib.sha256()
    for chunk in chunks:
        digest.update(chunk)
    return digest.hexdigest()


def wait_for(condition, failure):
    deadline = time.monotonic() + 60
    while not condition():
        assert time.monotonic() < deadline, failure
        time.sleep(0.2)


def wait_for_pieces(count):
    wait_for(lambda: len(os.listdir("data/pieces")) == count, f"the disk doesn't have just {count} pieces")
