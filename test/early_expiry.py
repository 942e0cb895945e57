#!/usr/bin/env python3
"""Runs the built server with too little memory for both its old snapshots and a new catalog.

PROGRAM is the server's path, and PORT is a free port.
"""
import sys

sys.dont_write_bytecode = True
from memory_limit import Client, read_log, running_server, wait_until

EXPIRED = {"error": "expired"}


def open_session(total):
    """Returns a new session, once those have this total."""
    client = Client()
    wait_until(lambda: client.ask("OPEN").get("total") == total, f"{total} products are served", 30)
    return client


def wait_for_log(text, since):
    wait_until(lambda: text in read_log()[since:], f"the log says {text!r}")


def check_silent_sessions():
    with running_server("64M", product_count=8000) as publish:
        sessions = [open_session(8000)]
        for total in range(8001, 8013):
            publish(total)
            sessions.append(open_session(total))

            replies = [session.ask("STATUS") for session in sessions]
            expired = replies.count(EXPIRED)
            totals = [reply.get("total") for reply in replies[expired:]]
            assert totals == list(range(8000 + expired, total + 1)), replies

            # About six of these snapshots fit, and those that do are kept.
            assert len(totals) >= min(len(sessions), 4), replies

        assert "ran out of memory, so the oldest snapshot in use expired early" in read_log()


def check_failed_reloads():
    with running_server("64M") as publish:
        a = open_session(10)
        publish(20)
        b = open_session(20)
        for number in range(7):
            filtered = b.ask(f"ADD category category {number}")
        assert filtered["total"] == 20

        since = len(read_log())
        publish("{")
        wait_for_log("--catalog", since)
        assert a.ask("STATUS")["total"] == 10
        assert b.ask("STATUS") == filtered
        assert Client().ask("OPEN")["total"] == 20

        publish(60_000)
        wait_for_log("loading stopped", since)
        assert a.ask("STATUS") == EXPIRED
        assert b.ask("STATUS") == filtered
        assert Client().ask("OPEN")["total"] == 20

        publish(30)
        c = open_session(30)
        publish(40)
        open_session(40)
        assert c.ask("STATUS")["total"] == 30
        assert b.ask("STATUS") == filtered
        assert a.ask("STATUS") == EXPIRED


if __name__ == "__main__":
    check_silent_sessions()
    check_failed_reloads()
