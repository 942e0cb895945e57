#!/usr/bin/env python3
"""Runs the built server with little memory, which a simulated one can't run out of.

PROGRAM is the server's path, and PORT is a free port.
"""
import json
import os
import signal
import socket
import subprocess
import time
from contextlib import contextmanager

PORT = int(os.environ["PORT"])


def catalog_of_size(product_count):
    """Once it's loaded, a product takes a little over 1 KB."""
    products = [
        {"id": f"p{n}", "name": f"Item {n}", "category": f"category {n % 7}", "variants": [
            {"sku": f"p{n}-{at}", "color": f"color {at}", "size": "M", "price": n} for at in range(5)]}
        for n in range(product_count)]
    return json.dumps({"price_bands": [1000], "products": products})


def write_catalog(catalog):
    """Takes a number of products, or the file's text."""
    with open("catalog.new", "w") as file:
        file.write(catalog if isinstance(catalog, str) else catalog_of_size(catalog))
    os.replace("catalog.new", "catalog.json")


def read_log():
    with open("server.log") as log:
        return log.read()


def wait_until(condition, what, seconds=60):
    deadline = time.monotonic() + seconds
    while not condition():
        assert time.monotonic() < deadline, f"gave up waiting until {what}. The log:\n{read_log()}"
        time.sleep(0.05)


class DidNotStart(Exception):
    """Holds the server's exit code, and its log."""


@contextmanager
def running_server(memory, *flags, catalog=10):
    """Gives a function that replaces the catalog, and has the server reload it."""
    def publish(replacement):
        write_catalog(replacement)
        server.send_signal(signal.SIGHUP)

    write_catalog(catalog)
    command = [os.environ["PROGRAM"], "--listen", f"127.0.0.1:{PORT}", "--catalog", "catalog.json"]
    with open("server.log", "w") as log:
        server = subprocess.Popen(
            [*command, *flags], env={**os.environ, "STET_MEMORY": memory},
            stdout=subprocess.PIPE, stderr=log)
    try:
        if not server.stdout.readline().startswith(b"listening"):
            raise DidNotStart(server.wait(20), read_log())
        yield publish
        server.terminate()
        assert server.wait(20) == 0, read_log()
    finally:
        server.kill()
        server.wait()


class Client:
    def __init__(self):
        with socket.create_connection(("127.0.0.1", PORT), timeout=60) as connection:
            self.stream = connection.makefile("rwb")

    def send(self, text):
        self.stream.write(text.encode())
        self.stream.flush()

    def reply(self):
        return json.loads(self.stream.readline())

    def ask(self, line):
        self.send(line + "\n")
        return self.reply()


def check_full_server():
    # Connections may take half of the memory, and each is allowed 512 KB.
    with running_server("16M"):
        clients = []
        for _ in range(16):
            clients.append(Client())
            assert clients[-1].ask("OPEN")["total"] == 10

        refused = Client()
        assert refused.ask("OPEN") == {"error": "server_full"}
        assert refused.stream.read() == b""

        # Nobody lost their place to the newcomer, and a place that's given up can be taken.
        assert all(client.ask("ADD category category 0")["total"] == 2 for client in clients)
        clients.pop().stream.close()
        wait_until(lambda: Client().ask("OPEN").get("total") == 10, "a new client is let in")


def check_reload_out_of_memory():
    with running_server("64M") as publish:
        client = Client()
        opened = client.ask("OPEN")
        client.ask("ADD category category 0")
        panel = client.ask("COUNTS")

        publish(60_000)  # The file fits in memory, and what's built from it doesn't.
        wait_until(lambda: "loading stopped" in read_log(), "the reload is given up")
        assert client.ask("COUNTS") == panel
        assert Client().ask("OPEN") == opened

        publish(20)
        wait_until(lambda: client.ask("OPEN")["total"] == 20, "a smaller file is loaded")


def check_stalled_clients(stalled_after):
    """Each client sends this text, and then neither sends nor reads while the catalog changes."""
    # These snapshots come to about three times the limit, so the later ones only load if the
    # stalled clients have let go of the earlier ones.
    with running_server("64M", "--keep-snapshots", "1") as publish:
        clients = []
        for product_count in range(5000, 5030):
            publish(product_count)
            client = Client()

            def is_loaded():
                assert "loading stopped" not in read_log(), (stalled_after[:20], read_log())
                return client.ask("OPEN").get("total") == product_count

            wait_until(is_loaded, "a reload ends")
            client.send(stalled_after)
            clients.append(client)

        assert "loading stopped" not in read_log(), read_log()

        # Each still gets a whole reply to every request, from its own snapshot until that expired.
        requests = stalled_after.split("\n")[:-1]
        for product_count, client in enumerate(clients[:-1], 5000):
            replies = [client.reply() for _ in requests]
            while replies and replies[-1] == {"error": "expired"}:
                replies.pop()
            for request, reply in zip(requests, replies):
                if request == "BACK":
                    assert reply == {"error": "no_earlier_step"}
                else:
                    assert reply["total"] == product_count
            assert client.ask("STATUS") == {"error": "expired"}


if __name__ == "__main__":
    check_full_server()
    check_reload_out_of_memory()
    check_stalled_clients("")
    check_stalled_clients(" ")  # partway through a line
    check_stalled_clients("PAGE name 1 1000\n" * 200)
    check_stalled_clients("PAGE name 1 1000\nBACK\nSTATUS\n" * 200)
