#!/usr/bin/env -S python3 -B
"""Checks the answers on large catalogs with facets of their own against a plain search."""
import json
import random

from helpers.catalogs import BAND_STARTS, random_products
from helpers.clients import check_counts, open_session
from helpers.server import running_server

# Each facet's match, how many choices it has, and how many of those a product may have.
TEN_FACETS = {
    "brand": ("any", 2000, 1), "material": ("any", 40, 3), "feature": ("all", 30, 6),
    "fit": ("any", 5, 1), "season": ("any", 4, 2), "style": ("any", 50, 2), "care": ("all", 12, 3),
    "origin": ("any", 60, 1), "pattern": ("any", 25, 1), "activity": ("all", 20, 3),
}


def ten_facet_catalog(rng):
    """Has 100,000 products. A fifth of their variants replace the product's features."""
    def values(facet):
        _, choice_count, most = TEN_FACETS[facet]
        drawn = [f"{facet} {rng.randrange(choice_count)}" for _ in range(rng.randint(1, most))]
        return drawn[0] if most == 1 else drawn

    products = random_products(rng)
    for product in products:
        product["attributes"] = {facet: values(facet) for facet in TEN_FACETS}
        for variant in product["variants"]:
            if rng.random() < 0.2:
                variant["attributes"] = {"feature": values("feature")[1:]}
    return {
        "price_bands": BAND_STARTS,
        "facets": [{"name": name, "match": match} for name, (match, _, _) in TEN_FACETS.items()],
        "choice_order": {"brand": [f"brand {n}" for n in range(2001)]},
        "products": products,
    }


def widest_catalog(rng, product_count):
    """Has 32 facets with the longest names, and a product has 50 of each one's 51 values."""
    facets = [{"name": f"{n:032}", "match": "all"} for n in range(32)]
    return {"price_bands": [], "facets": facets, "products": [
        {"id": f"p{n}", "name": "Kit", "category": "kits",
         "attributes": {f["name"]: [f"v{v}" for v in rng.sample(range(51), 50)] for f in facets},
         "variants": [{"sku": f"p{n}", "price": n}]}
        for n in range(product_count)]}


def plain_search(catalog, wanted):
    """Returns the SKU of each product's cheapest matching variant, for filters in own facets."""
    needs = {facet["name"]: all if facet["match"] == "all" else any for facet in catalog["facets"]}

    def passes(product, variant, facet):
        entry = variant.get("attributes", {}).get(facet, product["attributes"][facet])
        values = [entry] if isinstance(entry, str) else entry
        return needs[facet](value in values for value in wanted[facet])

    skus = []
    for product in catalog["products"]:
        variants = product["variants"]
        for facet in wanted:
            variants = [variant for variant in variants if passes(product, variant, facet)]
        if variants:
            skus.append(min(variants, key=lambda variant: variant["price"])["sku"])
    return skus


def check_results(client, catalog, wanted):
    skus = plain_search(catalog, wanted)
    assert 0 < client.select(wanted)["total"] == len(skus) <= 1000
    listed = [row["sku"] for row in client.ask_ok("PAGE price 1 1000")["products"]]
    assert sorted(listed) == sorted(skus)


def check_ten_facets(rng):
    catalog = ten_facet_catalog(rng)
    with running_server(json.dumps(catalog)):
        client = open_session()
        brands = [f"brand {n}" for n in range(2000)]
        assert [row["value"] for row in client.ask_ok("COUNTS brand")["choices"]] == brands

        wanted = {"feature": ["feature 1", "feature 2"], "season": ["season 0", "season 3"],
                  "brand": brands[:200]}
        check_results(client, catalog, wanted)
        check_counts(client, rng.sample(client.ask_ok("COUNTS")["choices"], 30))
        check_counts(client, client.ask_ok("COUNTS feature")["choices"])


def check_widest(rng):
    catalog = widest_catalog(rng, 1000)
    names = [facet["name"] for facet in catalog["facets"]]
    with running_server(json.dumps(catalog)):
        client = open_session()
        assert client.ask_ok("FACETS")["facets"][4:] == catalog["facets"]

        first = catalog["products"][0]["attributes"]
        check_results(client, catalog, {name: first[name][:8] for name in names})
        choices = client.ask_ok("COUNTS")["choices"]
        assert len(choices) == 2 + 32 * 51
        assert sum(choice["count"] is not None for choice in choices) == 256

        # No product has all 51 values of a facet, so only removing one of those can help.
        client.ask_ok("CLEAR")
        values = [f"v{v}" for v in range(51)]
        others = {name: first[name][:41] for name in names[1:6]}
        status = client.select({names[0]: values, **others})
        assert status["total"] == 0 and len(status["filters"]) == 256
        totals = {
            value: len(plain_search(catalog, {names[0]: set(values) - {value}, **others}))
            for value in values}
        assert status["try_removing"] == [
            {"facet": names[0], "value": value, "total": totals[value]}
            for value in sorted(values, key=lambda value: -totals[value]) if totals[value] > 0] != []


if __name__ == "__main__":
    check_ten_facets(random.Random(1))
    check_widest(random.Random(2))
