#!/usr/bin/env python3
# Checks that a JOIN, its REBASE and its COMMIT each take under five seconds, in a plan of 20,000
# guests where the second household asked to be apart from every other. With --slow, which
# slow/quotas.sh passes, there are nearly 10,000 of those, and they take minutes to load.
import sys

from support.longest import add_household, guest_names, household_id
from support.server import Client, running_server

OTHERS, SIZE = (9_950, 2) if "--slow" in sys.argv else (995, 20)

first, second = household_id(0), household_id(1)
others = range(2, 2 + OTHERS)
with running_server(STET_MEMORY="512M"):
    ada, bola = Client("ada"), Client("bola")
    both = [add_household(n, range(50)) for n in [0, 1]]
    ada.commit_all(["ADD TABLE t1 100", *both, f"SEAT {first} t1"])
    ada.commit_all([add_household(n, range(SIZE)) for n in others])
    version = ada.commit_all([f"APART {second} {household_id(n)}" for n in others])

    # Bola seats one of those households at the table, so the first try is given up.
    ada.check_in_time(f"JOIN {first} {second}", "OK")
    bola.check(f"SEAT {household_id(2)} t1")
    bola.check("COMMIT", f"OK {version + 1}")
    ada.check_in_time("COMMIT", "ERR conflict")
    ada.check_in_time("REBASE", f"OK {2 * OTHERS + 2}")
    ada.check("DIFF", "OK 0")

    ada.check(f"UNSEAT {household_id(2)}")
    ada.check_in_time(f"JOIN {first} {second}", "OK")
    ada.check_in_time("COMMIT", f"OK {version + 2}")
    joined = guest_names(0, range(50)) + guest_names(1, range(50))
    shown = bola.check(f"SHOW {first}", "OK 101")
    assert shown[1:] == [f"guest {name}" for name in joined]
    requests = bola.check("REQUESTS", f"OK {OTHERS}")
    assert requests == [f"apart {first} {household_id(n)}" for n in others]
