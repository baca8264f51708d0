"""Starts and calls the built server, whose path is in PROGRAM, on the port in PORT."""
import json
import os
import socket
import subprocess
import tempfile
import time

PORT = int(os.environ["PORT"])
DAY = 86_400
NO_MEMORY = (507, {"error": "memory"})
FEW = 8  # calls at once. A server with little memory may turn more away with 503.


def token_of(name):
    return f"token-of-{name}-for-tests"


class Server:
    """Use it in a `with`, which starts it on an empty folder and kills it at the end."""

    def __init__(self, callers, **more_settings):
        self.more_settings = more_settings
        self.tokens = ",".join(f"{name}:{token_of(name)}" for name in ["admin", *callers])

    def __enter__(self):
        self.folder = tempfile.TemporaryDirectory()
        self.log_path = os.path.join(self.folder.name, "log")
        self.start()
        return self

    def __exit__(self, failure, *_):
        self.kill()
        if failure:
            with open(self.log_path) as log:
                print(*[line for line in log if " audit: " not in line][-20:], sep="")
        self.folder.cleanup()

    def start(self):
        data = os.path.join(self.folder.name, "data")
        settings = {"PORT": str(PORT), "DATA": data, "TOKENS": self.tokens, **self.more_settings}
        with open(self.log_path, "a") as log:
            self.process = subprocess.Popen([os.environ["PROGRAM"]], env=settings, stdout=log, stderr=log)
        deadline = time.monotonic() + 120
        while self.process.poll() is None and time.monotonic() < deadline:
            try:
                socket.create_connection(("127.0.0.1", PORT)).close()
                return
            except ConnectionRefusedError:
                time.sleep(0.02)
        self.kill()
        raise AssertionError("the server didn't start")

    def kill(self):
        self.process.kill()
        self.process.wait()


class Connection:
    """An answer is its status and its JSON."""

    def __init__(self):
        self.socket = socket.create_connection(("127.0.0.1", PORT), timeout=60)
        self.answers = self.socket.makefile("rb")

    def send(self, caller, method, path, body=None):
        text = "" if body is None else body if isinstance(body, str) else json.dumps(body)
        self.socket.sendall(
            f"{method} {path} HTTP/1.1\r\nhost: localhost\r\nauthorization: Bearer {token_of(caller)}\r\n"
            f"content-length: {len(text)}\r\n\r\n{text}".encode()
        )

    def receive(self):
        status_line, size = self.answers.readline(), 0
        while (line := self.answers.readline()) != b"\r\n":
            if not line:
                raise ConnectionError("the server closed the connection")
            if line.lower().startswith(b"content-length:"):
                size = int(line.split(b":")[1])
        return int(status_line.split()[1]), json.loads(self.answers.read(size))


class Client:
    """One caller, who makes one call at a time."""

    def __init__(self, name):
        self.name, self.connection = name, Connection()

    def call(self, method, path, body=None):
        self.connection.send(self.name, method, path, body)
        return self.connection.receive()

    def ok(self, method, path, body=None):
        status, answer = self.call(method, path, body)
        assert status in (200, 201), (method, path, status, answer)
        return answer


def connect(count):
    return [Connection() for _ in range(count)]


def together(calls, connections=None):
    """Makes each (caller, call), as many at once as there are connections, and returns their answers in order."""
    connections, answers = connections or connect(min(FEW, len(calls))), []
    while len(answers) < len(calls):
        batch = list(zip(connections, calls[len(answers) : len(answers) + len(connections)]))
        for connection, (caller, call) in batch:
            connection.send(caller, *call)
        answers += [connection.receive() for connection, _ in batch]
    return answers


def all_succeed(calls, connections=None, status=200):
    """Makes the calls together, expects this status of each, and returns their JSON."""
    answers = together(calls, connections)
    for call, answer in zip(calls, answers):
        assert answer[0] == status, (call, answer)
    return [body for _, body in answers]


def caps(daily_ml=10_000_000, daily_fills=100):
    return {"daily_ml": daily_ml, "daily_fills": daily_fills, "blocked": False}


def asking(ref, driver, ml=1):
    return "POST", "/holds", {"ref": ref, "driver": driver, "ml": ml}


def soon_granted(pump, call):
    """Repeats a request while it's refused for memory, and returns the hold, which has to come in 5 s."""
    deadline = time.monotonic() + 5
    while (answer := pump.call(*call)) == NO_MEMORY and time.monotonic() < deadline:
        time.sleep(0.02)
    assert answer[0] == 201, answer
    return answer[1]
