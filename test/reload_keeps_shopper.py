#!/usr/bin/env -S python3 -B
"""Checks that a shopper on the newest snapshot keeps its session while reloads run out of memory."""
from helpers.catalogs import check_patterned_page, patterned_catalog
from helpers.clients import open_session, repeating
from helpers.server import EXPIRED_EARLY, read_log, running_server


def view_page(shopper):
    assert shopper.ask("REFRESH").get("total") == 100_000
    check_patterned_page(shopper)


def check_shopper(memory, source):
    with running_server(source, memory=memory) as server:
        shopper, idle = open_session(), []
        for line in ["ADD category cat 7", "SAVE mine", "CLEAR"]:
            shopper.ask_ok(line)

        with repeating(view_page, [shopper]):
            for version in range(1, 13):
                idle.append(open_session())
                server.load(source + " " * version)

        assert shopper.ask("RESTORE mine")["total"] == 334
        assert EXPIRED_EARLY in read_log()


if __name__ == "__main__":
    catalog = patterned_catalog()
    for limit in ["1G", "900M"]:
        check_shopper(limit, catalog)
