#!/usr/bin/env python3
"""Runs the built server with little memory, while its sessions move to each new catalog.

PROGRAM is the server's path, and PORT is a free port.
"""
import json
import sys

sys.dont_write_bytecode = True
from early_expiry import EXPIRED, EXPIRED_EARLY, open_session, wait_for_log
from memory_limit import read_log, running_server


def check_letting_go():
    """About six of these snapshots fit, so none expires only if the sessions let go of each."""
    with running_server("64M", "--keep-snapshots", "1000", catalog=8000) as publish:
        sessions = [open_session(8000)]
        for total in range(8001, 8013):
            publish(total)
            sessions.append(open_session(total))
            assert all(session.ask("REFRESH").get("total") == total for session in sessions)
        assert EXPIRED_EARLY not in read_log()

        # A catalog that can't fit expires every snapshot but the newest, which the others move to.
        publish(20)
        open_session(20)
        left_behind = sessions.pop()
        assert all(session.ask("REFRESH").get("total") == 20 for session in sessions)
        publish(60_000)
        wait_for_log("loading stopped", 0)
        assert left_behind.ask("REFRESH") == EXPIRED
        assert all(session.ask("STATUS").get("total") == 20 for session in sessions)


FACET = "f" * 32


def catalog_of(values):
    return json.dumps({"price_bands": [], "facets": [{"name": FACET}], "products": [
        {"id": f"p{n}", "name": "Kit", "category": "kits", "attributes": {FACET: value},
         "variants": [{"sku": f"p{n}", "price": n}]}
        for n, value in enumerate(values)]})


def check_full_sessions():
    """Each is at every limit. Its steps and saved selections would take 25 MB if spelled out."""
    values = [f"{n:0500}" for n in range(256)]
    filters = [{"facet": FACET, "value": value} for value in values]
    with running_server("16M") as publish:
        publish(catalog_of(values))
        sessions = [open_session(256) for _ in range(8)]
        for session in sessions:
            assert all("error" not in session.ask(f"ADD {FACET} {value}") for value in values)
            assert all("error" not in session.ask(f"SAVE {n}") for n in range(100))

        publish(catalog_of(["other"]))
        open_session(1).stream.close()
        for session in sessions:
            status = session.ask("REFRESH")
            assert (status["total"], status["filters"], status["dropped"]) == (1, [], filters)
            assert session.ask("BACK") == session.ask("RESTORE 0") == {"error": "no_such_choice"}

        publish(catalog_of(["other"] + values[::-1]))
        open_session(257).stream.close()
        for session in sessions:
            assert session.ask("REFRESH")["dropped"] == []
            for size in range(255, 155, -1):
                status = session.ask("BACK")
                assert (status["total"], status["filters"]) == (size, filters[:size])
            assert session.ask("BACK") == {"error": "no_earlier_step"}
            assert session.ask("RESTORE 99")["filters"] == filters


if __name__ == "__main__":
    check_letting_go()
    check_full_sessions()
