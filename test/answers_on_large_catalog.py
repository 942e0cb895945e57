#!/usr/bin/env -S python3 -B
"""Checks the answers on about half a million variants against a plain search of the same data."""
import bisect
import json
import random
import time
from concurrent.futures import ThreadPoolExecutor

from helpers.catalogs import BAND_STARTS, COLORS, LONGEST_LABEL, random_products
from helpers.clients import check_counts, open_session
from helpers.server import running_server, wait_until_served, write_catalog

BAND_NAMES = ["0-999", "1000-2499", "2500-4999", "5000-9999", "10000+"]


def catalog_of(products):
    return json.dumps({"price_bands": BAND_STARTS, "products": products})


def plain_search(products, wanted):
    """Returns (product, its cheapest matching variant) for each product that matches."""
    def value(product, variant, facet):
        if facet == "price":
            return BAND_NAMES[bisect.bisect(BAND_STARTS, variant["price"])]
        return product["category"] if facet == "category" else variant[facet]

    hits = []
    for product in products:
        variants = product["variants"]
        for facet, values in wanted.items():
            variants = [v for v in variants if value(product, v, facet) in values]
        if variants:
            hits.append((product, min(variants, key=lambda variant: variant["price"])))
    return hits


def check_counts_and_pages(products, rng):
    wanted = {"color": {"color 0", "color 7"}, "size": {"size 3"}, "price": set(BAND_NAMES[1:3])}
    hits = plain_search(products, wanted)
    client = open_session()
    assert client.select(wanted)["total"] == len(hits) > 1000

    check_counts(client, rng.sample(client.ask_ok("COUNTS")["choices"], 200))
    check_counts(client, client.ask_ok("COUNTS size")["choices"])

    for order, sign in [("name", 0), ("price", 1), ("price_desc", -1)]:
        hits.sort(key=lambda hit: (sign * hit[1]["price"], hit[0]["name"].lower(), hit[0]["id"]))
        pages = range(1, client.ask_ok(f"PAGE {order} 1 1000")["pages"] + 1)
        listed = [
            row["sku"] for n in pages for row in client.ask_ok(f"PAGE {order} {n} 1000")["products"]]
        assert listed == [variant["sku"] for _, variant in hits]


def check_largest_session(products):
    wanted = {"color": set(COLORS[:255]), "category": {LONGEST_LABEL}}
    client = open_session()
    assert client.select(wanted)["total"] == 1
    for n in range(100):
        client.ask_ok(f"SAVE {n:0100}")
    choices = client.ask_ok("COUNTS")["choices"]
    assert sum(choice["selected"] for choice in choices) == 256
    assert all(choice["count"] == (1 if choice["selected"] else None) for choice in choices)

    del wanted["category"]
    client.ask_ok(f"REMOVE category {LONGEST_LABEL}")
    assert client.ask_ok("PAGE price 1 1000")["total"] == len(plain_search(products, wanted))


def check_many_clients():
    clients = [open_session() for _ in range(100)]
    colors = clients[0].ask_ok("COUNTS color")["choices"]

    def browse(client, color):
        assert client.ask_ok(f"ADD color {color['value']}")["total"] == color["count"]
        for line in ["COUNTS", "PAGE price 1"]:
            assert client.ask_ok(line)["total"] == color["count"]

    with ThreadPoolExecutor(len(clients)) as pool:
        list(pool.map(browse, clients, colors))


def check_pipelined_replies():
    """A reply that's ready doesn't wait for the searches that were sent after it."""
    client, count = open_session(), 100
    started = time.monotonic()
    client.ask_ok("STATUS" + "\nPAGE price 1 1" * count)
    first = time.monotonic() - started
    for _ in range(count):
        assert len(client.reply()["products"]) == 1
    last = time.monotonic() - started
    assert first < last / 2, f"the first reply took {first:.2f} s, and the last {last:.2f} s"


def check_reload(products):
    """No signal is sent, so the server has to notice the new file for itself."""
    before = open_session()
    panel = before.ask_ok("COUNTS")
    source = catalog_of(products[1:])
    write_catalog(source)
    wait_until_served(source, seconds=120)
    open_session(len(products) - 1)
    assert before.ask("COUNTS") == panel


def main():
    rng = random.Random(1)
    products = random_products(rng)
    with running_server(catalog_of(products)):
        check_counts_and_pages(products, rng)
        check_largest_session(products)
        check_many_clients()
        check_pipelined_replies()
        check_reload(products)


if __name__ == "__main__":
    main()
