#!/usr/bin/env python3
# Checks that the last edits, the REBASE and the COMMIT of a draft with a long trail each take under
# five seconds. The draft joins half of the households to the rest, and gives each freed id to a new
# one. With --slow, which slow/quotas.sh passes, there are 10,000 households and 20,000 guests.
import sys

from support.longest import add_household, household_id
from support.server import Client, running_server

PAIRS = 5_000 if "--slow" in sys.argv else 400


# The new household's guest has a seat number that none of the old ones had.
def join_and_reuse(first):
    return [f"JOIN {household_id(first)} {household_id(first + 1)}", add_household(first + 1, [2])]


firsts = range(0, 2 * PAIRS, 2)
with running_server(STET_MEMORY="512M"):
    ada, bola = Client("ada"), Client("bola")
    ada.commit_all([add_household(n, range(1 + n % 2)) for n in range(2 * PAIRS)])
    requests = [f"APART {household_id(n + 1)} {household_id(n + 2)}" for n in firsts[::2]]
    version = ada.commit_all(requests)

    for first in firsts[:-1]:
        for request in join_and_reuse(first):
            ada.check(request)
    for request in join_and_reuse(firsts[-1]):
        ada.check_in_time(request, "OK")

    # Bola's group is for the last household that Ada joined away, so just that JOIN is given up.
    last = household_id(2 * PAIRS - 1)
    bola.check(f"GROUP choir {last}")
    bola.check("COMMIT", f"OK {version + 1}")
    bola.check(f"GROUP choir {household_id(1)}")
    assert ada.check_in_time("COMMIT", "ERR conflict") == [f"clash household {last}"]
    ada.check_in_time("REBASE", "OK 2")
    ada.check_in_time("COMMIT", f"OK {version + 2}")

    # And now the long trail is that of the commits since Bola's draft began.
    assert bola.check_in_time("COMMIT", "ERR conflict") == [f"clash group {household_id(1)}"]
    bola.check_in_time("REBASE", "OK 1")
    bola.check("OPEN name", f"OK 1 version={version + 2} guests={4 * PAIRS - 1}")
