#!/usr/bin/env -S python3 -B
"""Checks that the server only starts with a memory limit that it can serve its catalog in.

SEED may choose other sizes.
"""
import json
import os
import random
import re

from helpers.catalogs import check_patterned_page, patterned_catalog
from helpers.clients import Client
from helpers.server import DidNotStart, running_server


def limit_lacked(megabytes, source, check):
    """Returns the limit that the server asks for, or None if it listens and passes the check."""
    try:
        with running_server(source, memory=f"{megabytes}M"):
            check(Client())
    except DidNotStart as refusal:
        code, log = refusal.args
        named = re.search(r"doesn't fit.*STET_MEMORY of at least (\d+)M", log)
        assert code == 2 and named, refusal
        return int(named[1])
    return None


def starts(megabytes, source, check):
    return limit_lacked(megabytes, source, check) is None


def check_large_catalog():
    def check(client):
        assert client.ask("OPEN").get("total") == 100_000
        counts = client.ask("COUNTS")
        assert (counts["total"], len(counts["choices"])) == (100_000, 2307)
        check_patterned_page(client)

    source = patterned_catalog()
    needed = limit_lacked(128, source, check)
    assert needed in range(215, 236), needed  # README.md says about 225M.
    assert starts(needed, source, check)

    for megabytes in [180, 200]:
        starts(megabytes, source, check)
    assert starts(256, source, check)


def shapes(rng):
    """Gives the products of catalogs in which different things take the memory."""
    def product(n, name="", variant_count=1, color=None):
        variants = [{"sku": "", "price": n, "color": color}] * variant_count
        return {"id": str(n), "name": name, "category": "c", "variants": variants}

    def about(size):
        return rng.randrange(size, 2 * size)

    yield [product(n) for n in range(about(50_000))]
    yield [product(0, variant_count=about(100_000))]
    yield [product(n, color=str(n)) for n in range(about(20_000))]
    yield [product(n, color='"' * 490 + str(n)) for n in range(about(3000))]
    yield [product(n, name="\x01" * about(50_000)) for n in range(30)]


def check_least_memory(products):
    """A search for the least memory that the server starts with only finds limits that work."""
    def check(client):
        for line in ["OPEN", "COUNTS", "PAGE price 1", "ADD category c", "COUNTS", "PAGE name 1"]:
            assert client.ask(line).get("total") == len(products), (line, megabytes)

    source = json.dumps({"price_bands": [], "products": products})
    too_little, enough = 15, 143  # STET_MEMORY can't be under 16M.
    while enough - too_little > 1:
        megabytes = (too_little + enough) // 2
        if starts(megabytes, source, check):
            enough = megabytes
        else:
            too_little = megabytes
    assert enough < 143, "it never started"


if __name__ == "__main__":
    check_large_catalog()
    for shape in shapes(random.Random(int(os.environ.get("SEED", 0)))):
        check_least_memory(shape)
