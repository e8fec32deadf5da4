#!/usr/bin/env python3
# Runs the largest wedding that the quotas allow through the built server: 2,000 full tables and
# 20,000 guests, with the longest ids and names.
import sys

from support.longest import add_household, guest_names, household_id, table_id
from support.server import Busy, Client, running_server

TABLES = 2000
SEATS = range(10)


def load(ada):
    for number in range(TABLES):
        ada.check(f"ADD TABLE {table_id(number)} 10")
        ada.check(add_household(number, SEATS))
        ada.check(f"SEAT {household_id(number)} {table_id(number)}")
    ada.check("ADD TABLE more 10", "ERR full tables")
    ada.check("ADD HOUSEHOLD more bride: One More", "ERR full guests")
    ada.check("DIFF", f"OK {3 * TABLES}")
    ada.check("COMMIT", "OK 1")


def read_lists(client):
    client.check("TABLES", f"OK {TABLES}")
    client.check("HOUSEHOLDS", f"OK {TABLES}")
    expected = [
        f"{table_id(n)} {household_id(n)} {name}"
        for n in range(TABLES)
        for name in guest_names(n, SEATS)
    ]
    for cursor, order in enumerate(["name", "table"] * 4, start=1):
        client.check(f"OPEN {order}", f"OK {cursor} version=1 guests=20000")
        rows = []
        for left in range(19000, -1, -1000):
            rows += client.check(f"FETCH {cursor} 1000", f"OK 1000 left={left}")
        assert rows == expected, f"the list by {order} is wrong"


def swap(ada):
    ada.check(f"SUGGEST {household_id(0)} {table_id(TABLES - 1)}", "OK 2")
    ada.check("ACCEPT")
    ada.check("DISCARD")


# Every move in Ada's draft relies on the one before, and then Bola pins the first household.
def tangle(ada, bola):
    ada.check(f"UNSEAT {household_id(0)}")
    for number in range(1, TABLES):
        ada.check(f"SEAT {household_id(number)} {table_id(number - 1)}")
    bola.check(f"PIN {household_id(0)}")
    bola.check("COMMIT", "OK 2")
    ada.check("COMMIT", "ERR conflict")
    ada.check("REBASE", "ERR tangled")
    ada.check("STATUS", f"OK latest=2 base=1 changes={TABLES}")


def as_many_ushers_as_fit():
    ushers = []
    for _ in range(500):
        try:
            ushers.append(Client("door"))
        except Busy:
            return ushers
    raise AssertionError("the server's memory doesn't limit its connections")


# However many ushers are let in, each can open all the lists that they may, and the committee can
# still work.
def crowd(ada):
    ushers = as_many_ushers_as_fit()
    assert len(ushers) >= 30, f"only {len(ushers)} ushers were let in"
    for usher in ushers:
        for cursor, order in enumerate(["name", "table"] * 4, start=1):
            usher.check(f"OPEN {order}", f"OK {cursor} version=1 guests=20000")
    ada.check(f"PIN {household_id(1)}")
    ada.check("COMMIT", "OK 2")
    for usher in ushers:
        usher.check("FETCH 8 1", "OK 1 left=19999")


with running_server():
    load(Client("ada"))

with running_server(STET_MEMORY="512M"):
    read_lists(Client("bola"))
    swap(Client("ada"))
    if "--slow" in sys.argv:  # slow/quotas.sh passes this.
        tangle(Client("ada"), Client("bola"))
    else:
        crowd(Client("ada"))
