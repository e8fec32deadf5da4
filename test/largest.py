#!/usr/bin/env python3
# Runs the largest wedding that the quotas allow through the built server: 2,000 full tables and
# 20,000 guests, with the longest ids and names.
import sys

from support.server import Busy, Client, start_server

TABLES = 2000


def table(number):
    return f"t{number:039}"


def household(number):
    return f"h{number:039}"


def guests(number):
    return [f"{'Ọ̀' * 22} {number:07} {seat}" for seat in range(10)]


def load(ada):
    for number in range(TABLES):
        ada.check(f"ADD TABLE {table(number)} 10")
        ada.check(f"ADD HOUSEHOLD {household(number)} bride: {'; '.join(guests(number))}")
        ada.check(f"SEAT {household(number)} {table(number)}")
    ada.check("ADD TABLE more 10", "ERR full tables")
    ada.check("ADD HOUSEHOLD more bride: One More", "ERR full guests")
    ada.check("DIFF", f"OK {3 * TABLES}")
    ada.check("COMMIT", "OK 1")


def read_lists(client):
    client.check("TABLES", f"OK {TABLES}")
    client.check("HOUSEHOLDS", f"OK {TABLES}")
    expected = [f"{table(n)} {household(n)} {name}" for n in range(TABLES) for name in guests(n)]
    for cursor, order in enumerate(["name", "table"] * 4, start=1):
        client.check(f"OPEN {order}", f"OK {cursor} version=1 guests=20000")
        rows = []
        for left in range(19000, -1, -1000):
            rows += client.check(f"FETCH {cursor} 1000", f"OK 1000 left={left}")
        assert rows == expected, f"the list by {order} is wrong"


def swap(ada):
    ada.check(f"SUGGEST {household(0)} {table(TABLES - 1)}", "OK 2")
    ada.check("ACCEPT")
    ada.check("DISCARD")


# Every move in Ada's draft relies on the one before, and then Bola pins the first household.
def tangle(ada, bola):
    ada.check(f"UNSEAT {household(0)}")
    for number in range(1, TABLES):
        ada.check(f"SEAT {household(number)} {table(number - 1)}")
    bola.check(f"PIN {household(0)}")
    bola.check("COMMIT", "OK 2")
    ada.check("COMMIT", "ERR conflict")
    ada.check("REBASE", "ERR tangled")
    ada.check("STATUS", f"OK latest=2 base=1 changes={TABLES}")


def as_many_ushers_as_fit():
    ushers = []
    for _ in range(500):
        try:
            ushers.append(Client("door"))
        except Busy:
            return ushers
    raise AssertionError("the server's memory doesn't limit its connections")


# However many ushers are let in, each can open all the lists that they may, and the committee can
# still work.
def crowd(ada):
    ushers = as_many_ushers_as_fit()
    assert len(ushers) >= 30, f"only {len(ushers)} ushers were let in"
    for usher in ushers:
        for cursor, order in enumerate(["name", "table"] * 4, start=1):
            usher.check(f"OPEN {order}", f"OK {cursor} version=1 guests=20000")
    ada.check(f"PIN {household(1)}")
    ada.check("COMMIT", "OK 2")
    for usher in ushers:
        usher.check("FETCH 8 1", "OK 1 left=19999")


server = start_server()
try:
    load(Client("ada"))
    server.kill()
    server.wait()
    server = start_server(STET_MEMORY="512M")
    read_lists(Client("bola"))
    swap(Client("ada"))
    if "--tangle" in sys.argv:  # slow/tangle.sh passes this.
        tangle(Client("ada"), Client("bola"))
    else:
        crowd(Client("ada"))
finally:
    server.kill()
    server.wait()
