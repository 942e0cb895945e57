#!/usr/bin/env python3
"""Runs the built server with more large replies under way than fit in its memory.

PROGRAM is the server's path, and PORT is a free port.
"""
import json
import os
import socket
import subprocess
import sys
import time
from concurrent.futures import ThreadPoolExecutor

sys.dont_write_bytecode = True
from memory_limit import Client, running_server

PORT = int(os.environ["PORT"])
PRODUCT_COUNT = 20_000
CLIENT_COUNT = 80


def write_catalog():
    """Each product has its own color, so COUNTS has a reply of 1.3 MB."""
    products = [
        {"id": f"p{n}", "name": "Paint", "category": "paints", "variants": [
            {"sku": f"p{n}", "color": f"color {n}", "price": n}]}
        for n in range(PRODUCT_COUNT)]
    with open("catalog.json", "w") as file:
        json.dump({"price_bands": [], "products": products}, file)


def ask(stream, line):
    stream.write(line + b"\n")
    stream.flush()
    return stream.readline()


def open_session():
    with socket.create_connection(("127.0.0.1", PORT), timeout=120) as connection:
        stream = connection.makefile("rwb")
    assert json.loads(ask(stream, b"OPEN"))["total"] == PRODUCT_COUNT
    return stream


def check_crowd():
    """Clients that ask all at once get the replies that one gets alone."""
    streams = [open_session() for _ in range(CLIENT_COUNT)]
    alone = {line: ask(streams[0], line) for line in [b"COUNTS", b"PAGE price 1 1000"]}
    assert all(json.loads(reply)["total"] == PRODUCT_COUNT for reply in alone.values())

    def browse(stream):
        for line, reply in 2 * list(alone.items()):
            assert ask(stream, line) == reply

    with ThreadPoolExecutor(CLIENT_COUNT) as pool:
        list(pool.map(browse, streams))


def ask_for_long_names(name, pause=0):
    """Thirty clients ask at once for 1,000 products with this name. Returns how many get them."""
    products = [
        {"id": f"p{n}", "name": name, "category": "paints", "variants": [{"sku": "s", "price": 1}]}
        for n in range(1000)]

    def has_page(client):
        reply = client.reply()
        if reply == {"error": "server_full"}:
            return False
        assert [row["name"] for row in reply["products"]] == 1000 * [name]
        return True

    with running_server("64M", catalog=json.dumps({"price_bands": [], "products": products})):
        clients = [Client() for _ in range(30)]
        assert all(client.ask("OPEN")["total"] == 1000 for client in clients)
        for client in clients:
            client.send("PAGE name 1 1000\n")
        time.sleep(pause)
        with ThreadPoolExecutor(len(clients)) as pool:
            return sum(pool.map(has_page, clients))


def check_long_names():
    assert ask_for_long_names("a" * 2000) == 30
    assert ask_for_long_names("\x01" * 2000) >= 1


def check_slow_readers():
    """However short the unread replies make the memory, none of them is cut off."""
    for size in [1000, 2000, 4000]:
        assert ask_for_long_names("a" * size, pause=4) >= 1


def main():
    write_catalog()
    command = [os.environ["PROGRAM"], "--listen", f"127.0.0.1:{PORT}", "--catalog", "catalog.json"]
    server = subprocess.Popen(
        command, env={**os.environ, "STET_MEMORY": "96M"}, stdout=subprocess.PIPE)
    try:
        assert server.stdout.readline().startswith(b"listening"), "the server didn't start"
        check_crowd()
        server.terminate()
        assert server.wait(20) == 0, "the server didn't stop cleanly"
    finally:
        server.kill()
        server.wait()


if __name__ == "__main__":
    main()
    check_long_names()
    check_slow_readers()
