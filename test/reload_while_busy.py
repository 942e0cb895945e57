#!/usr/bin/env -S python3 -B
"""Checks that a new catalog gets in while idle sessions fill the memory, and others page."""
from helpers.catalogs import catalog_of_size, check_patterned_page, patterned_catalog
from helpers.clients import Client, open_session, repeating
from helpers.server import running_server


def check_busy_server():
    source = patterned_catalog()
    with running_server(source, memory="2G") as server:
        idle = []
        for version in range(1, 7):
            idle.append(open_session())
            server.load(source + " " * version)

        with repeating(check_patterned_page, [open_session() for _ in range(8)]):
            server.load(source + " " * 7)


def check_opening():
    """An OPEN that has to wait for a reload doesn't get a session which that has already expired."""
    def reopen(client):
        assert client.ask("OPEN").get("total") == 11_000

    source = catalog_of_size(11_000)  # Loading it again takes over half of the memory.
    with running_server(source, "--keep-snapshots", "1", memory="64M") as server:
        with repeating(reopen, [Client() for _ in range(4)]):
            for version in range(1, 21):
                server.load(source + " " * version)


if __name__ == "__main__":
    check_busy_server()
    check_opening()
