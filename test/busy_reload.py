#!/usr/bin/env python3
"""Reloads a large catalog while idle sessions fill the built server's memory, and others page.

PROGRAM is the server's path, and PORT is a free port.
"""
import hashlib
import json
import sys
import threading
from concurrent.futures import ThreadPoolExecutor
from contextlib import contextmanager

sys.dont_write_bytecode = True
from memory_limit import Client, catalog_of_size, running_server, wait_until


def large_catalog():
    return json.dumps({"price_bands": [5000], "products": [
        {"id": f"p{n}", "name": f"Item {n}", "category": f"cat {n % 300}", "variants": [
            {"sku": f"p{n}-{j}", "color": f"color {(5 * n + j) % 2000}", "size": f"s{j}",
             "price": (7919 * n + j) % 20000} for j in range(5)]}
        for n in range(100_000)]})


def check_first_page(client):
    """The client is on the large catalog, with no filters."""
    page = client.ask("PAGE price 1")
    assert page.get("total") == 100_000, page
    assert [(row["sku"], row["price"]) for row in page["products"][:3]] == [
        ("p0-0", 0), ("p20000-0", 0), ("p22321-1", 0)]


def new_session():
    client = Client()
    assert "error" not in client.ask("OPEN")
    return client


def load(publish, source):
    """Publishes the file, and returns its snapshot's name once OPEN gives that."""
    snapshot = hashlib.sha256(source.encode()).hexdigest()[:16]
    publish(source)
    client = Client()
    wait_until(lambda: client.ask("OPEN")["snapshot"] == snapshot, "the new file is served", 30)
    client.stream.close()
    return snapshot


@contextmanager
def repeating(step, clients):
    """Each client takes the step over and over, with no pause, until the block ends."""
    has_ended = threading.Event()

    def repeat(client):
        step(client)
        while not has_ended.is_set():
            step(client)

    with ThreadPoolExecutor(len(clients)) as pool:
        runs = [pool.submit(repeat, client) for client in clients]
        try:
            yield
        finally:
            has_ended.set()
            for run in runs:
                run.result()


def check_busy_server():
    source = large_catalog()
    with running_server("2G", catalog=source) as publish:
        idle = []
        for version in range(1, 7):
            idle.append(new_session())
            load(publish, source + " " * version)

        with repeating(check_first_page, [new_session() for _ in range(8)]):
            load(publish, source + " " * 7)


def check_opening():
    """An OPEN that has to wait for a reload doesn't get a session which that has already expired."""
    def reopen(client):
        assert client.ask("OPEN").get("total") == 11_000

    source = catalog_of_size(11_000)  # Loading it again takes over half of the memory.
    with running_server("64M", "--keep-snapshots", "1", catalog=source) as publish:
        with repeating(reopen, [Client() for _ in range(4)]):
            for version in range(1, 21):
                load(publish, source + " " * version)


if __name__ == "__main__":
    check_busy_server()
    check_opening()
