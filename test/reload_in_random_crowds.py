#!/usr/bin/env -S python3 -B
"""Draws memory limits, crowds and files, and reloads the server while the crowd shops.

However short memory gets, a file that fits is soon served, and a shopper on the newest snapshot gets
every answer. SEED may choose other cases.
"""
import os
import random

from helpers.catalogs import catalog_of_size
from helpers.clients import open_session, repeating
from helpers.server import read_log, running_server, wait_for_log, wait_until

REQUESTS = ["PAGE price 1", "PAGE name 2 1000", "COUNTS", "STATUS", "ADD size M", "CLEAR", "SAVE it"]


def check_crowd(rng):
    megabytes = rng.choice([32, 64, 128, 256])

    # Two of these catalogs fit together, and six don't.
    product_count = megabytes * rng.randrange(100, 140)
    source = catalog_of_size(product_count)
    too_large = catalog_of_size(megabytes * 600)

    def browse(shopper):
        for line in ["REFRESH", rng.choice(REQUESTS), "PAGE price_desc 1"]:
            reply = shopper.ask(line)
            assert reply.get("total") == product_count, (megabytes, line, reply)
            shopper.snapshot = reply.get("snapshot", shopper.snapshot)

    def look_in(_):
        open_session().close()

    with running_server(source, memory=f"{megabytes}M") as server:
        shoppers, idle = [open_session() for _ in range(rng.randint(6, 10))], []
        for shopper in shoppers:
            shopper.snapshot = None

        with repeating(browse, shoppers), repeating(look_in, [None]):
            for version in range(1, 7):
                idle.append(open_session())
                snapshot = server.load(source + " " * version)
                wait_until(lambda: all(s.snapshot == snapshot for s in shoppers), "all have moved")

            # Some of these can be read, and then leave almost no memory.
            for blank_size in [rng.randrange(megabytes << 18, megabytes << 20) for _ in range(10)]:
                since = len(read_log())
                server.publish(too_large if rng.random() < 0.4 else " " * blank_size)
                wait_for_log("reload: failed", since)


if __name__ == "__main__":
    for case in range(4):
        check_crowd(random.Random(10 * int(os.environ.get("SEED", 0)) + case))
