# Starts the built server and talks to it. The test runner sets PROGRAM and PORT.
import contextlib
import os
import socket
import subprocess
import time

PORT = int(os.environ["PORT"])


def token(name):
    return f"{name}-token-that-is-only-for-tests"


# Runs the server on the folder `data`, and kills it when the block ends.
@contextlib.contextmanager
def running_server(**settings):
    committee = ",".join(f"{name}:{token(name)}" for name in ["ada", "bola"])
    server = subprocess.Popen(
        [os.environ["PROGRAM"], "--listen", f"127.0.0.1:{PORT}", "--data", "data"],
        env=dict(os.environ, COMMITTEE=committee, USHERS=f"door:{token('door')}", **settings),
        stdout=subprocess.PIPE,
    )
    try:
        assert server.stdout.readline().startswith(b"listening"), "the server didn't start"
        yield server
    finally:
        server.kill()
        server.wait()


# The server has no room for another connection.
class Busy(Exception):
    pass


class Client:
    def __init__(self, name):
        connection = socket.create_connection(("127.0.0.1", PORT), timeout=120)
        self.stream = connection.makefile("rw", encoding="utf-8")
        self.check(f"LOGIN {token(name)}", f"OK {name}")

    # Returns the reply's rows, and its last line.
    def send(self, request):
        print(request, file=self.stream, flush=True)
        rows = []
        while (line := self.stream.readline().rstrip("\n")).startswith("* "):
            rows.append(line[2:])
        if line == "ERR busy":
            raise Busy
        return rows, line

    # Sends a request, checks the last line of the reply, and returns the rows before it.
    def check(self, request, expected="OK"):
        rows, line = self.send(request)
        assert line == expected, f"{request[:100]} gave {line!r} and not {expected!r}"
        return rows

    def latest_version(self):
        _, status = self.send("STATUS")
        return int(status.split()[1].removeprefix("latest="))

    # An edit takes longer in a large draft, so this commits as it goes. Returns the last version.
    def commit_all(self, requests):
        version = self.latest_version()
        for count, request in enumerate(requests, start=1):
            self.check(request)
            if count % 500 == 0 or count == len(requests):
                version += 1
                self.check("COMMIT", f"OK {version}")
        return version

    def check_in_time(self, request, expected):
        start = time.monotonic()
        rows = self.check(request, expected)
        seconds = time.monotonic() - start
        print(f"{request} took {seconds:.2f} s")
        assert seconds < 5
        return rows
