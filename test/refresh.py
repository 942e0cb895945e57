#!/usr/bin/env -S python3 -B
"""Runs the built server with little memory, while its sessions move to each new catalog."""
import json

from helpers.catalogs import catalog_of_size
from helpers.clients import EXPIRED, open_session
from helpers.server import EXPIRED_EARLY, read_log, running_server, wait_for_log


def check_letting_go():
    """About six of these snapshots fit, so none expires only if the sessions let go of each."""
    with running_server(catalog_of_size(8000), "--keep-snapshots", "1000", memory="64M") as server:
        sessions = [open_session(8000)]
        for total in range(8001, 8013):
            server.load(catalog_of_size(total))
            sessions.append(open_session(total))
            assert all(session.ask("REFRESH").get("total") == total for session in sessions)
        assert EXPIRED_EARLY not in read_log()

        # A catalog that can't fit expires every snapshot but the newest, which the others move to.
        server.load(catalog_of_size(20))
        open_session(20)
        left_behind = sessions.pop()
        assert all(session.ask("REFRESH").get("total") == 20 for session in sessions)
        server.publish(catalog_of_size(60_000))
        wait_for_log("loading stopped")
        assert left_behind.ask("REFRESH") == EXPIRED
        assert all(session.ask("STATUS").get("total") == 20 for session in sessions)


FACET = "f" * 32


def catalog_of(values):
    return json.dumps({"price_bands": [], "facets": [{"name": FACET}], "products": [
        {"id": f"p{n}", "name": "Kit", "category": "kits", "attributes": {FACET: value},
         "variants": [{"sku": f"p{n}", "price": n}]}
        for n, value in enumerate(values)]})


def check_full_sessions():
    """Each is at every limit. Its steps and saved selections would take 25 MB if spelled out."""
    values = [f"{n:0500}" for n in range(256)]
    filters = [{"facet": FACET, "value": value} for value in values]
    with running_server(catalog_of_size(10), memory="16M") as server:
        server.load(catalog_of(values))
        sessions = [open_session(256) for _ in range(8)]
        for session in sessions:
            for value in values:
                session.ask_ok(f"ADD {FACET} {value}")
            for n in range(100):
                session.ask_ok(f"SAVE {n}")

        server.load(catalog_of(["other"]))
        open_session(1).close()
        for session in sessions:
            status = session.ask("REFRESH")
            assert (status["total"], status["filters"], status["dropped"]) == (1, [], filters)
            assert session.ask("BACK") == session.ask("RESTORE 0") == {"error": "no_such_choice"}

        server.load(catalog_of(["other"] + values[::-1]))
        open_session(257).close()
        for session in sessions:
            assert session.ask("REFRESH")["dropped"] == []
            for size in range(255, 155, -1):
                status = session.ask("BACK")
                assert (status["total"], status["filters"]) == (size, filters[:size])
            assert session.ask("BACK") == {"error": "no_earlier_step"}
            assert session.ask("RESTORE 99")["filters"] == filters


if __name__ == "__main__":
    check_letting_go()
    check_full_sessions()
