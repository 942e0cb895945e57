#!/usr/bin/env -S python3 -B
"""Checks which snapshots expire when they and a new catalog don't all fit in memory.

SEED may choose other random steps.
"""
import os
import random

from helpers.catalogs import catalog_of_size
from helpers.clients import EXPIRED, open_session
from helpers.server import EXPIRED_EARLY, read_log, running_server, wait_for_log


def check_silent_sessions():
    with running_server(catalog_of_size(8000), memory="64M") as server:
        sessions = [open_session(8000)]
        for total in range(8001, 8013):
            server.load(catalog_of_size(total))
            sessions.append(open_session(total))

            replies = [session.ask("STATUS") for session in sessions]
            expired = replies.count(EXPIRED)
            totals = [reply.get("total") for reply in replies[expired:]]
            assert totals == list(range(8000 + expired, total + 1)), replies

            # About six of these snapshots fit, and those that do are kept.
            assert len(totals) >= min(len(sessions), 4), replies

        assert EXPIRED_EARLY in read_log()


# What a client may have sent when a reload comes. The last has more replies than a socket holds.
STALLS = ["", "", "", "STA", "STA", "COUNTS\n" * 8000]


def total_after_stall(client, stall):
    """Reads what the client is owed, and returns its total, or None if it has expired."""
    for _ in range(stall.count("\n")):
        client.reply()
    reply = client.ask("TUS" if stall == "STA" else "STATUS")
    return None if reply == EXPIRED else reply["total"]


def check_random_reloads(rng, keep):
    """Whatever sessions do, a catalog that fits gets in, and only lack of memory expires any early."""
    with running_server(catalog_of_size(10), "--keep-snapshots", str(keep), memory="64M") as server:
        totals = [10]  # of each snapshot so far
        sessions = []  # each with its snapshot's position in `totals`
        oldest_usable = 0

        # Any two of the large catalogs fit together, and five don't.
        for kinds in 2 * [6 * ["large"] + ["small", "bad"], ["small", "bad", "huge"]]:
            for kind in rng.sample(kinds, len(kinds)):
                newest, usable_before = len(totals) - 1, oldest_usable
                for _ in range(rng.choice([0, 1, 1, 1, 2, 2])):
                    sessions.append((newest, open_session(totals[newest])))
                if sessions and rng.random() < 0.2:
                    sessions.pop(rng.randrange(len(sessions)))[1].close()
                stalls = [rng.choice(STALLS) if at >= oldest_usable else "" for at, _ in sessions]
                for (_, client), stall in zip(sessions, stalls):
                    client.send(stall)

                since = len(read_log())
                if kind == "bad":
                    server.publish(rng.choice(["{", "[]", '{"products": []}']))
                    wait_for_log("--catalog: ", since)
                elif kind == "huge":
                    # The second can't even be read.
                    server.publish(rng.choice([catalog_of_size(60_000), " " * (64 << 20)]))
                    wait_for_log("loading stopped", since)
                    oldest_usable = newest
                else:
                    totals.append((11_000 if kind == "large" else 10) + len(totals))
                    server.load(catalog_of_size(totals[-1]))
                    oldest_usable = max(oldest_usable, len(totals) - keep)
                open_session(totals[-1]).close()

                found = [(at, total_after_stall(client, stall))
                         for (at, client), stall in zip(sessions, stalls)]

                # Only a large catalog can run out of memory, and the log has each snapshot it cost.
                if kind == "large":
                    in_use = sorted({at for at, _ in found if usable_before <= at < newest})
                    for at in in_use[:read_log()[since:].count(EXPIRED_EARLY)]:
                        oldest_usable = max(oldest_usable, at + 1)
                expected = [(at, totals[at] if at >= oldest_usable else None) for at, _ in found]
                assert found == expected, (kind, found, expected, read_log()[since:])


if __name__ == "__main__":
    check_silent_sessions()
    for keep in [4, 1000]:
        check_random_reloads(random.Random(int(os.environ.get("SEED", 0)) + keep), keep)
