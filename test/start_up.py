#!/usr/bin/env python3
"""Starts the built server with too little memory for its catalog, or only just enough.

PROGRAM is the server's path, and PORT is a free port.
"""
import sys

sys.dont_write_bytecode = True
from busy_reload import check_first_page, large_catalog
from memory_limit import Client, DidNotStart, running_server


def starts(megabytes, source, check):
    """Returns whether the server listens. If it does, it has to pass the check."""
    try:
        with running_server(f"{megabytes}M", catalog=source):
            check(Client())
    except DidNotStart as refusal:
        code, log = refusal.args
        assert code == 2 and "doesn't fit" in log and "STET_MEMORY" in log, refusal
        return False
    return True


def check_large_catalog():
    def check(client):
        assert client.ask("OPEN").get("total") == 100_000
        assert len(client.ask("COUNTS")["choices"]) == 2307
        check_first_page(client)

    source = large_catalog()
    assert not starts(128, source, check)
    for megabytes in [180, 200]:
        starts(megabytes, source, check)
    assert starts(256, source, check)


if __name__ == "__main__":
    check_large_catalog()
