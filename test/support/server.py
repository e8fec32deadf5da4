# Starts the built server and talks to it. The test runner sets PROGRAM and PORT.
import os
import socket
import subprocess
import time

PORT = int(os.environ["PORT"])


def token(name):
    return f"{name}-token-that-is-only-for-tests"


def start_server(**settings):
    committee = ",".join(f"{name}:{token(name)}" for name in ["ada", "bola"])
    server = subprocess.Popen(
        [os.environ["PROGRAM"], "--listen", f"127.0.0.1:{PORT}", "--data", "data"],
        env=dict(os.environ, COMMITTEE=committee, USHERS=f"door:{token('door')}", **settings),
        stdout=subprocess.PIPE,
    )
    assert server.stdout.readline().startswith(b"listening"), "the server didn't start"
    return server


# The server has no room for another connection.
class Busy(Exception):
    pass


class Client:
    def __init__(self, name):
        connection = socket.create_connection(("127.0.0.1", PORT), timeout=120)
        self.stream = connection.makefile("rw", encoding="utf-8")
        self.check(f"LOGIN {token(name)}", f"OK {name}")

    # Sends a request, checks the last line of the reply, and returns the rows before it.
    def check(self, request, expected="OK"):
        print(request, file=self.stream, flush=True)
        rows = []
        while (line := self.stream.readline().rstrip("\n")).startswith("* "):
            rows.append(line[2:])
        if line == "ERR busy":
            raise Busy
        assert line == expected, f"{request[:100]} gave {line!r} and not {expected!r}"
        return rows


# An edit takes longer in a large draft, so this commits as it goes.
def commit_all(ada, requests):
    for count, request in enumerate(requests, start=1):
        ada.check(request)
        if count % 500 == 0 or count == len(requests):
            ada.version += 1
            ada.check("COMMIT", f"OK {ada.version}")


def check_in_time(ada, request, expected):
    start = time.monotonic()
    rows = ada.check(request, expected)
    seconds = time.monotonic() - start
    print(f"{request} took {seconds:.2f} s")
    assert seconds < 5
    return rows
