"""The catalogs that several scripts use."""
import json
import os

BAND_STARTS = [1000, 2500, 5000, 10000]
COLORS = [f"color {n}" for n in range(2000)]
LONGEST_LABEL = "é" * 250


def catalog_of_size(product_count):
    """Once it's loaded, a product takes a little over 1 KB."""
    products = [
        {"id": f"p{n}", "name": f"Item {n}", "category": f"category {n % 7}", "variants": [
            {"sku": f"p{n}-{at}", "color": f"color {at}", "size": "M", "price": n} for at in range(5)]}
        for n in range(product_count)]
    return json.dumps({"price_bands": [1000], "products": products})


def patterned_catalog():
    """Has 100,000 products of five variants each. README.md's 225M is for this one."""
    return json.dumps({"price_bands": [5000], "products": [
        {"id": f"p{n}", "name": f"Item {n}", "category": f"cat {n % 300}", "variants": [
            {"sku": f"p{n}-{j}", "color": f"color {(5 * n + j) % 2000}", "size": f"s{j}",
             "price": (7919 * n + j) % 20000} for j in range(5)]}
        for n in range(100_000)]})


def check_patterned_page(client):
    """The client is on the patterned catalog, with no filters."""
    page = client.ask("PAGE price 1")
    assert page.get("total") == 100_000, page
    assert [(row["sku"], row["price"]) for row in page["products"][:3]] == [
        ("p0-0", 0), ("p20000-0", 0), ("p22321-1", 0)]


def random_products(rng):
    """Returns 100,000 products, or as many as PRODUCTS says, with about five variants each."""
    product_count = int(os.environ.get("PRODUCTS", 100_000))
    products = []
    for n in range(product_count):
        # The first product comes in every color. Among the rest, a few colors are the commonest.
        colors = COLORS if n == 0 else [
            COLORS[int(len(COLORS) * rng.random() ** 6)] for _ in range(rng.randint(1, 9))]
        products.append({
            "id": f"p{n}",
            "name": f"{rng.choice(['Item', 'item'])} {rng.randrange(product_count)}",
            "category": LONGEST_LABEL if n == 0 else f"category {rng.randrange(300)}",
            "variants": [
                {"sku": f"p{n}-{at}", "color": color, "size": f"size {rng.randrange(12)}",
                 "price": rng.randrange(15000)}
                for at, color in enumerate(colors)],
        })
    return products
