#!/usr/bin/env python3
# Checks that FILL and its ACCEPT each take under five seconds, with 2,000 tables and 20,000 guests.
# With --slow, which slow/quotas.sh passes, there are also as many households and requests as the
# quotas allow, and those take minutes to load.
import sys

from support.longest import group_id, household_id, table_id
from support.server import Client, running_server

TABLES, GUESTS = 2000, 20_000
HOUSEHOLDS, REQUESTS = (10_000, 10_000) if "--slow" in sys.argv else (2_000, 200)


def listing(number):
    side = ["bride", "groom"][number % 2]
    guests = "; ".join(f"Eze {number:04}{seat}" for seat in range(GUESTS // HOUSEHOLDS))
    return f"ADD HOUSEHOLD {household_id(number)} {side}: {guests}"


def apart_from_next(number):
    return f"APART {household_id(number)} {household_id((number + 1) % HOUSEHOLDS)}"


def grouping(group, numbers):
    return f"GROUP {group_id(group)} {' '.join(household_id(number) for number in numbers)}"


def fill(ada):
    moves = ada.check_in_time("FILL", f"OK {HOUSEHOLDS} left=0")
    assert [move.split()[1] for move in moves] == [household_id(n) for n in range(HOUSEHOLDS)]
    ada.check_in_time("ACCEPT", "OK")
    ada.check("WAITING", "OK 0")


with running_server(STET_MEMORY="512M"):
    ada = Client("ada")

    # With chairs to spare, every turn has nearly every table to choose from.
    ada.commit_all([f"ADD TABLE {table_id(n)} 100" for n in range(TABLES)])
    ada.commit_all([listing(n) for n in range(HOUSEHOLDS)])
    ada.commit_all([apart_from_next(n) for n in range(REQUESTS)])
    fill(ada)
    ada.check("DISCARD")

    groups = HOUSEHOLDS // 250
    ada.commit_all([grouping(n, range(250 * n, 250 * (n + 1))) for n in range(groups)])
    version = ada.commit_all([f"RESERVE {table_id(n)} {group_id(n)}" for n in range(groups)])
    fill(ada)
    ada.check("GROUPS", f"OK {groups}")
    ada.check("COMMIT", f"OK {version + 1}")
