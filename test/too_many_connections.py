#!/usr/bin/env -S python3 -B
"""Checks that a client gets server_full when the memory allows for no more connections."""
from helpers.catalogs import catalog_of_size
from helpers.clients import Client, open_session
from helpers.server import running_server, wait_until


def check_full_server():
    # Connections may take half of the memory, and each is allowed 512 KB.
    with running_server(catalog_of_size(10), memory="16M"):
        clients = [open_session(10) for _ in range(16)]

        refused = Client()
        assert refused.ask("OPEN") == {"error": "server_full"}
        assert refused.raw_reply() == b""

        # Nobody lost their place to the newcomer, and a place that's given up can be taken.
        assert all(client.ask("ADD category category 0")["total"] == 2 for client in clients)
        clients.pop().close()
        wait_until(lambda: Client().ask("OPEN").get("total") == 10, "a new client is let in")


if __name__ == "__main__":
    check_full_server()
