#!/usr/bin/env -S python3 -B
"""Checks that a session lets go of its old snapshot when REFRESH moves it."""
from helpers.catalogs import catalog_of_size
from helpers.clients import EXPIRED, open_session
from helpers.server import EXPIRED_EARLY, read_log, running_server, wait_for_log


def check_letting_go():
    """About six of these snapshots fit, so none expires only if the sessions let go of each."""
    with running_server(catalog_of_size(8000), "--keep-snapshots", "1000", memory="64M") as server:
        sessions = [open_session(8000)]
        for total in range(8001, 8013):
            server.load(catalog_of_size(total))
            sessions.append(open_session(total))
            assert all(session.ask("REFRESH").get("total") == total for session in sessions)
        assert EXPIRED_EARLY not in read_log()

        # A catalog that can't fit expires every snapshot but the newest, which the others move to.
        server.load(catalog_of_size(20))
        open_session(20)
        left_behind = sessions.pop()
        assert all(session.ask("REFRESH").get("total") == 20 for session in sessions)
        server.publish(catalog_of_size(60_000))
        wait_for_log("loading stopped")
        assert left_behind.ask("REFRESH") == EXPIRED
        assert all(session.ask("STATUS").get("total") == 20 for session in sessions)


if __name__ == "__main__":
    check_letting_go()
