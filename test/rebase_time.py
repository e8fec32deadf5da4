#!/usr/bin/env python3
# Other writers wait while a REBASE runs. Checks that one that reaches its limit on work takes about
# as long with any kind of name as it does with short ones.
from support.server import Client, running_server

MOVES = 1500

# The first is the one to compare with, and the rest are as long as a name can be.
SURNAMES = {
    "short": "Eze",
    "plain": "a" * 114,
    "many words": "a " * 57,
    "letters of their own": "ɛ" * 57,
    "ligatures": "\ufdfa" * 38,
}


# The processor time so far, which other programs on this machine don't add to.
def ticks(server):
    with open(f"/proc/{server.pid}/stat") as stat:
        user, system = stat.read().rpartition(")")[2].split()[11:13]
    return int(user) + int(system)


# Every move in Ada's draft relies on the one before, and then Bola pins the first household.
def tangle(ada, bola):
    for number in range(MOVES):
        ada.check(f"ADD TABLE t{number} 1")
        ada.check(f"ADD HOUSEHOLD h{number} bride: Guest {number}")
        ada.check(f"SEAT h{number} t{number}")
    ada.check("COMMIT", "OK 1")
    ada.check("UNSEAT h0")
    for number in range(1, MOVES):
        ada.check(f"SEAT h{number} t{number - 1}")
    bola.check("PIN h0")


# Bola adds or replaces 10,000 guests.
def list_guests(bola, verb, surname):
    for number in range(100):
        guests = "; ".join(f"{surname} {number:02}{seat:02}" for seat in range(100))
        bola.check(f"{verb} HOUSEHOLD club{number} groom: {guests}")


with running_server() as server:
    ada, bola = Client("ada"), Client("bola")
    tangle(ada, bola)
    costs = {}
    for kind, surname in SURNAMES.items():
        list_guests(bola, "SET" if costs else "ADD", surname)
        bola.check("COMMIT", f"OK {2 + len(costs)}")
        before = ticks(server)
        ada.check("REBASE", "ERR tangled")
        costs[kind] = ticks(server) - before
    assert max(costs.values()) <= 3 * costs["short"], f"some names take far longer: {costs}"
