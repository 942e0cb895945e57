#!/usr/bin/env -S python3 -B
"""Checks the replies when more large ones are under way than fit in memory."""
import json
import time
from concurrent.futures import ThreadPoolExecutor

from helpers.clients import open_session
from helpers.server import running_server


def check_crowd():
    """Clients that ask all at once get the replies that one gets alone."""
    # Each product has its own color, so COUNTS has a reply of 1.3 MB.
    products = [
        {"id": f"p{n}", "name": "Paint", "category": "paints", "variants": [
            {"sku": f"p{n}", "color": f"color {n}", "price": n}]}
        for n in range(20_000)]

    def raw_reply_to(client, line):
        client.send(line + "\n")
        return client.raw_reply()

    with running_server(json.dumps({"price_bands": [], "products": products}), memory="96M"):
        clients = [open_session(len(products)) for _ in range(80)]
        alone = {line: raw_reply_to(clients[0], line) for line in ["COUNTS", "PAGE price 1 1000"]}
        assert all(json.loads(reply)["total"] == len(products) for reply in alone.values())

        def browse(client):
            for line, reply in 2 * list(alone.items()):
                assert raw_reply_to(client, line) == reply

        with ThreadPoolExecutor(len(clients)) as pool:
            list(pool.map(browse, clients))


def ask_for_long_names(name, pause=0):
    """Thirty clients ask at once for 1,000 products with this name. Returns how many get them."""
    products = [
        {"id": f"p{n}", "name": name, "category": "paints", "variants": [{"sku": "s", "price": 1}]}
        for n in range(1000)]

    def has_page(client):
        reply = client.reply()
        if reply == {"error": "server_full"}:
            return False
        assert [row["name"] for row in reply["products"]] == 1000 * [name]
        return True

    with running_server(json.dumps({"price_bands": [], "products": products}), memory="64M"):
        clients = [open_session(1000) for _ in range(30)]
        for client in clients:
            client.send("PAGE name 1 1000\n")
        time.sleep(pause)
        with ThreadPoolExecutor(len(clients)) as pool:
            return sum(pool.map(has_page, clients))


def check_long_names():
    assert ask_for_long_names("a" * 2000) == 30
    assert ask_for_long_names("\x01" * 2000) >= 1


def check_slow_readers():
    """However short the unread replies make the memory, none of them is cut off."""
    for size in [1000, 2000, 4000]:
        assert ask_for_long_names("a" * size, pause=4) >= 1


if __name__ == "__main__":
    check_crowd()
    check_long_names()
    check_slow_readers()
