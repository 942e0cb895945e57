#!/usr/bin/env -S python3 -B
"""Checks that a bad or too large file leaves the newest snapshot and its sessions as they were."""
from helpers.catalogs import catalog_of_size
from helpers.clients import EXPIRED, Client, open_session
from helpers.server import read_log, running_server, wait_for_log, wait_until


def check_reload_out_of_memory():
    with running_server(catalog_of_size(10), memory="64M") as server:
        client = Client()
        opened = client.ask("OPEN")
        client.ask("ADD category category 0")
        panel = client.ask("COUNTS")

        # The file fits in memory, and what's built from it doesn't.
        server.publish(catalog_of_size(60_000))
        wait_for_log("loading stopped")
        assert client.ask("COUNTS") == panel
        assert Client().ask("OPEN") == opened

        server.publish(catalog_of_size(20))
        wait_until(lambda: client.ask("OPEN")["total"] == 20, "a smaller file is loaded")


def check_failed_reloads():
    with running_server(catalog_of_size(10), memory="64M") as server:
        a = open_session(10)
        server.load(catalog_of_size(20))
        b = open_session(20)
        for number in range(7):
            filtered = b.ask(f"ADD category category {number}")
        assert filtered["total"] == 20

        since = len(read_log())
        server.publish("{")
        wait_for_log("--catalog", since)
        assert a.ask("STATUS")["total"] == 10
        assert b.ask("STATUS") == filtered
        open_session(20)

        server.publish(catalog_of_size(60_000))
        wait_for_log("loading stopped", since)
        assert a.ask("STATUS") == EXPIRED
        assert b.ask("STATUS") == filtered
        open_session(20)

        server.load(catalog_of_size(30))
        c = open_session(30)
        server.load(catalog_of_size(40))
        open_session(40)
        assert c.ask("STATUS")["total"] == 30
        assert b.ask("STATUS") == filtered
        assert a.ask("STATUS") == EXPIRED


if __name__ == "__main__":
    check_reload_out_of_memory()
    check_failed_reloads()
