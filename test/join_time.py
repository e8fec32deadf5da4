#!/usr/bin/env python3
# Checks that a JOIN, its REBASE and its COMMIT each take under five seconds, in a plan of 20,000
# guests where the second household asked to be apart from every other. With --largest, which
# slow/join.sh passes, there are nearly 10,000 of those, and they take minutes to load.
import sys

from support.server import Client, check_in_time, commit_all, start_server

OTHERS, SIZE = (9_950, 2) if "--largest" in sys.argv else (995, 20)


def id_of(number):
    return f"h{number:039}"


def guests(number, count):
    return [f"{'Ọ̀' * 22} {number:06} {seat:02}" for seat in range(count)]


def listing(number, count):
    return f"ADD HOUSEHOLD {id_of(number)} bride: {'; '.join(guests(number, count))}"


first, second = id_of(0), id_of(1)
others = range(2, 2 + OTHERS)
server = start_server(STET_MEMORY="512M")
try:
    ada, bola = Client("ada"), Client("bola")
    ada.version = 0
    commit_all(ada, ["ADD TABLE t1 100", listing(0, 50), listing(1, 50), f"SEAT {first} t1"])
    commit_all(ada, [listing(n, SIZE) for n in others])
    commit_all(ada, [f"APART {second} {id_of(n)}" for n in others])

    # Bola seats one of those households at the table, so the first try is given up.
    check_in_time(ada, f"JOIN {first} {second}", "OK")
    bola.check(f"SEAT {id_of(2)} t1")
    bola.check("COMMIT", f"OK {ada.version + 1}")
    check_in_time(ada, "COMMIT", "ERR conflict")
    check_in_time(ada, "REBASE", f"OK {2 * OTHERS + 2}")
    ada.check("DIFF", "OK 0")

    ada.check(f"UNSEAT {id_of(2)}")
    check_in_time(ada, f"JOIN {first} {second}", "OK")
    check_in_time(ada, "COMMIT", f"OK {ada.version + 2}")
    shown = bola.check(f"SHOW {first}", "OK 101")
    assert shown[1:] == [f"guest {name}" for name in guests(0, 50) + guests(1, 50)]
    assert bola.check("REQUESTS", f"OK {OTHERS}") == [f"apart {first} {id_of(n)}" for n in others]
finally:
    server.kill()
    server.wait()
