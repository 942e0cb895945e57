#!/usr/bin/env python3
"""Runs the built server on a catalog of about half a million variants, over real sockets.

The answers are checked against a plain search of the same data. PROGRAM is the server's path, PORT
is a free port, and PRODUCTS may set another size.
"""
import bisect
import json
import os
import random
import socket
import subprocess
import time
from concurrent.futures import ThreadPoolExecutor

PORT = int(os.environ["PORT"])
PRODUCT_COUNT = int(os.environ.get("PRODUCTS", 100_000))
BAND_STARTS = [1000, 2500, 5000, 10000]
BAND_NAMES = ["0-999", "1000-2499", "2500-4999", "5000-9999", "10000+"]
COLORS = [f"color {n}" for n in range(2000)]
LONGEST_LABEL = "é" * 250


def make_products(rng):
    products = []
    for n in range(PRODUCT_COUNT):
        # The first product comes in every color. Among the rest, a few colors are the commonest.
        colors = COLORS if n == 0 else [
            COLORS[int(len(COLORS) * rng.random() ** 6)] for _ in range(rng.randint(1, 9))]
        products.append({
            "id": f"p{n}",
            "name": f"{rng.choice(['Item', 'item'])} {rng.randrange(PRODUCT_COUNT)}",
            "category": LONGEST_LABEL if n == 0 else f"category {rng.randrange(300)}",
            "variants": [
                {"sku": f"p{n}-{at}", "color": color, "size": f"size {rng.randrange(12)}",
                 "price": rng.randrange(15000)}
                for at, color in enumerate(colors)],
        })
    return products


def write_catalog(products):
    with open("catalog.new", "w") as file:
        file.write(json.dumps({"price_bands": BAND_STARTS, "products": products}))
    os.replace("catalog.new", "catalog.json")


def plain_search(products, wanted):
    """Returns (product, its cheapest matching variant) for each product that matches."""
    def value(product, variant, facet):
        if facet == "price":
            return BAND_NAMES[bisect.bisect(BAND_STARTS, variant["price"])]
        return product["category"] if facet == "category" else variant[facet]

    hits = []
    for product in products:
        variants = product["variants"]
        for facet, values in wanted.items():
            variants = [v for v in variants if value(product, v, facet) in values]
        if variants:
            hits.append((product, min(variants, key=lambda variant: variant["price"])))
    return hits


class Client:
    def __init__(self):
        self.stream = socket.create_connection(("127.0.0.1", PORT), timeout=120).makefile("rwb")
        self.opened = self.ask("OPEN")

    def ask(self, line):
        self.stream.write(line.encode() + b"\n")
        self.stream.flush()
        reply = json.loads(self.stream.readline())
        assert "error" not in reply, (line, reply)
        return reply

    def select(self, wanted):
        for facet, values in wanted.items():
            for value in values:
                status = self.ask(f"ADD {facet} {value}")
        return status


def check_counts_and_pages(products, rng):
    wanted = {"color": {"color 0", "color 7"}, "size": {"size 3"}, "price": set(BAND_NAMES[1:3])}
    hits = plain_search(products, wanted)
    client = Client()
    assert client.select(wanted)["total"] == len(hits) > 1000

    for choice in rng.sample(client.ask("COUNTS")["choices"], 200) + client.ask("COUNTS size")["choices"]:
        assert client.ask(f"ADD {choice['facet']} {choice['value']}")["total"] == choice["count"]
        if not choice["selected"]:
            client.ask("BACK")

    for order, sign in [("name", 0), ("price", 1), ("price_desc", -1)]:
        hits.sort(key=lambda hit: (sign * hit[1]["price"], hit[0]["name"].lower(), hit[0]["id"]))
        pages = range(1, client.ask(f"PAGE {order} 1 1000")["pages"] + 1)
        listed = [row["sku"] for n in pages for row in client.ask(f"PAGE {order} {n} 1000")["products"]]
        assert listed == [variant["sku"] for _, variant in hits]


def check_largest_session(products):
    wanted = {"color": set(COLORS[:255]), "category": {LONGEST_LABEL}}
    client = Client()
    assert client.select(wanted)["total"] == 1
    for n in range(100):
        client.ask(f"SAVE {n:0100}")
    choices = client.ask("COUNTS")["choices"]
    assert sum(choice["selected"] for choice in choices) == 256
    assert all(choice["count"] == (1 if choice["selected"] else None) for choice in choices)

    del wanted["category"]
    client.ask(f"REMOVE category {LONGEST_LABEL}")
    assert client.ask("PAGE price 1 1000")["total"] == len(plain_search(products, wanted))


def check_many_clients():
    clients = [Client() for _ in range(100)]
    colors = clients[0].ask("COUNTS color")["choices"]

    def browse(client, color):
        assert client.ask(f"ADD color {color['value']}")["total"] == color["count"]
        assert client.ask("COUNTS")["total"] == client.ask("PAGE price 1")["total"] == color["count"]

    with ThreadPoolExecutor(len(clients)) as pool:
        list(pool.map(browse, clients, colors))


def check_pipelined_replies():
    """A reply that's ready doesn't wait for the searches that were sent after it."""
    client, count = Client(), 100
    started = time.monotonic()
    client.ask("STATUS" + "\nPAGE price 1 1" * count)
    first = time.monotonic() - started
    for _ in range(count):
        assert len(json.loads(client.stream.readline())["products"]) == 1
    last = time.monotonic() - started
    assert first < last / 2, f"the first reply took {first:.2f} s, and the last {last:.2f} s"


def check_reload(products):
    before = Client()
    panel = before.ask("COUNTS")
    write_catalog(products[1:])
    deadline = time.monotonic() + 120
    while Client().opened["snapshot"] == before.opened["snapshot"]:
        assert time.monotonic() < deadline, "the new file wasn't loaded"
        time.sleep(0.2)
    assert Client().opened["total"] == len(products) - 1
    assert before.ask("COUNTS") == panel


def main():
    rng = random.Random(1)
    products = make_products(rng)
    write_catalog(products)
    command = [os.environ["PROGRAM"], "--listen", f"127.0.0.1:{PORT}", "--catalog", "catalog.json"]
    server = subprocess.Popen(command, stdout=subprocess.PIPE)
    try:
        assert server.stdout.readline().startswith(b"listening"), "the server didn't start"
        check_counts_and_pages(products, rng)
        check_largest_session(products)
        check_many_clients()
        check_pipelined_replies()
        check_reload(products)
        server.terminate()
        assert server.wait(20) == 0, "the server didn't stop cleanly"
    finally:
        server.kill()


if __name__ == "__main__":
    main()
