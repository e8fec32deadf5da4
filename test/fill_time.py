#!/usr/bin/env python3
# Checks that FILL and its ACCEPT each take under five seconds, with 2,000 tables and 20,000 guests.
# With --largest, which slow/fill.sh passes, there are also as many households and requests as the
# quotas allow, and those take minutes to load.
import sys

from support.server import Client, check_in_time, commit_all, start_server

TABLES, GUESTS = 2000, 20_000
HOUSEHOLDS, REQUESTS = (10_000, 10_000) if "--largest" in sys.argv else (2_000, 200)


# Ids are as long as they can be, and differ only at the end.
def id_of(kind, number):
    return f"{kind}{number % HOUSEHOLDS:039}"


def listing(number):
    side = ["bride", "groom"][number % 2]
    guests = "; ".join(f"Eze {number:04}{seat}" for seat in range(GUESTS // HOUSEHOLDS))
    return f"ADD HOUSEHOLD {id_of('h', number)} {side}: {guests}"


def grouping(group, numbers):
    return f"GROUP {id_of('g', group)} {' '.join(id_of('h', number) for number in numbers)}"


def fill(ada):
    moves = check_in_time(ada, "FILL", f"OK {HOUSEHOLDS} left=0")
    assert [move.split()[1] for move in moves] == [id_of("h", n) for n in range(HOUSEHOLDS)]
    check_in_time(ada, "ACCEPT", "OK")
    ada.check("WAITING", "OK 0")


server = start_server(STET_MEMORY="512M")
try:
    ada = Client("ada")
    ada.version = 0

    # With chairs to spare, every turn has nearly every table to choose from.
    commit_all(ada, [f"ADD TABLE {id_of('t', n)} 100" for n in range(TABLES)])
    commit_all(ada, [listing(n) for n in range(HOUSEHOLDS)])
    commit_all(ada, [f"APART {id_of('h', n)} {id_of('h', n + 1)}" for n in range(REQUESTS)])
    fill(ada)
    ada.check("DISCARD")

    groups = HOUSEHOLDS // 250
    commit_all(ada, [grouping(n, range(250 * n, 250 * (n + 1))) for n in range(groups)])
    commit_all(ada, [f"RESERVE {id_of('t', n)} {id_of('g', n)}" for n in range(groups)])
    fill(ada)
    ada.check("GROUPS", f"OK {groups}")
    ada.check("COMMIT", f"OK {ada.version + 1}")
finally:
    server.kill()
    server.wait()
