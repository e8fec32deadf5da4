#!/usr/bin/env python3
# Checks that the last edits, the REBASE and the COMMIT of a draft with a long trail each take under
# five seconds. The draft joins half of the households to the rest, and gives each freed id to a new
# one. With --largest, which slow/trail.sh passes, there are 10,000 households and 20,000 guests.
import sys

from support.server import Client, check_in_time, commit_all, start_server

PAIRS = 5_000 if "--largest" in sys.argv else 400


def id_of(number):
    return f"h{number:039}"


def listing(number, count, kind="old"):
    guests = "; ".join(f"{'Ọ̀' * 20} {kind} {number:06} {seat}" for seat in range(count))
    return f"ADD HOUSEHOLD {id_of(number)} bride: {guests}"


def join_and_reuse(first):
    return [f"JOIN {id_of(first)} {id_of(first + 1)}", listing(first + 1, 1, "new")]


firsts = range(0, 2 * PAIRS, 2)
server = start_server(STET_MEMORY="512M")
try:
    ada, bola = Client("ada"), Client("bola")
    ada.version = 0
    commit_all(ada, [listing(n, 1 + n % 2) for n in range(2 * PAIRS)])
    commit_all(ada, [f"APART {id_of(n + 1)} {id_of(n + 2)}" for n in firsts[::2]])

    for first in firsts[:-1]:
        for request in join_and_reuse(first):
            ada.check(request)
    for request in join_and_reuse(firsts[-1]):
        check_in_time(ada, request, "OK")

    # Bola's group is for the last household that Ada joined away, so just that JOIN is given up.
    last = id_of(2 * PAIRS - 1)
    bola.check(f"GROUP choir {last}")
    bola.check("COMMIT", f"OK {ada.version + 1}")
    bola.check(f"GROUP choir {id_of(1)}")
    assert check_in_time(ada, "COMMIT", "ERR conflict") == [f"clash household {last}"]
    check_in_time(ada, "REBASE", "OK 2")
    check_in_time(ada, "COMMIT", f"OK {ada.version + 2}")

    # And now the long trail is that of the commits since Bola's draft began.
    assert check_in_time(bola, "COMMIT", "ERR conflict") == [f"clash group {id_of(1)}"]
    check_in_time(bola, "REBASE", "OK 1")
    bola.check("OPEN name", f"OK 1 version={ada.version + 2} guests={4 * PAIRS - 1}")
finally:
    server.kill()
    server.wait()
