# Starts the built server and talks to it. The test runner sets PROGRAM and PORT.
import os
import socket
import subprocess

PORT = int(os.environ["PORT"])


def token(name):
    return f"{name}-token-that-is-only-for-tests"


def start_server(**settings):
    committee = ",".join(f"{name}:{token(name)}" for name in ["ada", "bola"])
    server = subprocess.Popen(
        [os.environ["PROGRAM"], "--listen", f"127.0.0.1:{PORT}", "--data", "data"],
        env=dict(os.environ, COMMITTEE=committee, USHERS=f"door:{token('door')}", **settings),
        stdout=subprocess.PIPE,
    )
    assert server.stdout.readline().startswith(b"listening"), "the server didn't start"
    return server


# The server has no room for another connection.
class Busy(Exception):
    pass


class Client:
    def __init__(self, name):
        connection = socket.create_connection(("127.0.0.1", PORT), timeout=120)
        self.stream = connection.makefile("rw", encoding="utf-8")
        self.check(f"LOGIN {token(name)}", f"OK {name}")

    # Sends a request, checks the last line of the reply, and returns the rows before it.
    def check(self, request, expected="OK"):
        print(request, file=self.stream, flush=True)
        rows = []
        while (line := self.stream.readline().rstrip("\n")).startswith("* "):
            rows.append(line[2:])
        if line == "ERR busy":
            raise Busy
        assert line == expected, f"{request[:100]} gave {line!r} and not {expected!r}"
        return rows
