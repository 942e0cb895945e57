#!/usr/bin/env python3
"""A shopper pages through a large catalog on the built server, while reloads run out of memory.

PROGRAM is the server's path, and PORT is a free port.
"""
import sys

sys.dont_write_bytecode = True
from busy_reload import check_first_page, large_catalog, load, new_session, repeating
from early_expiry import EXPIRED_EARLY
from memory_limit import read_log, running_server


def view_page(shopper):
    assert shopper.ask("REFRESH").get("total") == 100_000
    check_first_page(shopper)


def check_shopper(memory, source):
    with running_server(memory, catalog=source) as publish:
        shopper, idle = new_session(), []
        for line in ["ADD category cat 7", "SAVE mine", "CLEAR"]:
            assert "error" not in shopper.ask(line)

        with repeating(view_page, [shopper]):
            for version in range(1, 13):
                idle.append(new_session())
                load(publish, source + " " * version)

        assert shopper.ask("RESTORE mine")["total"] == 334
        assert EXPIRED_EARLY in read_log()


if __name__ == "__main__":
    catalog = large_catalog()
    for limit in ["1G", "900M"]:
        check_shopper(limit, catalog)
