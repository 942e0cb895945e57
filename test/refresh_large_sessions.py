#!/usr/bin/env -S python3 -B
"""Checks REFRESH in short memory, when large sessions lose some of their choices."""
import json
from concurrent.futures import ThreadPoolExecutor

from helpers.catalogs import catalog_of_size
from helpers.clients import open_session
from helpers.server import running_server


def label(number):
    return f"{number:0500}"


def sessions_that_saved(selections):
    """Returns twenty sessions, each of which has saved selection k as s<k>."""
    def prepare(session):
        for k, filters in enumerate(selections):
            adds = [f"ADD {filter['facet']} {filter['value']}" for filter in filters]
            lines = ["CLEAR", *adds, f"SAVE s{k}"]
            session.send("\n".join(lines) + "\n")
            assert all(session.raw_reply().startswith(b'{"snapshot"') for _ in lines)
        return session

    with ThreadPoolExecutor(4) as pool:
        return list(pool.map(prepare, [open_session() for _ in range(20)]))


def check_lost_band():
    tags = [[label(50 * k + n) for n in range(50)] for k in range(100)]
    band = {"facet": "price", "value": "0-4999"}
    selections = [[band] + [{"facet": "tag", "value": tag} for tag in own] for own in tags]

    def catalog(band_start, price):
        return json.dumps({"price_bands": [band_start], "facets": [{"name": "tag"}], "products": [
            {"id": f"p{k}", "name": "Kit", "category": "kits", "attributes": {"tag": tags[k]},
             "variants": [{"sku": f"p{k}", "price": price}]}
            for k in range(100)]})

    with running_server(catalog(5000, 1), memory="64M") as server:
        bystander = open_session()
        sessions = sessions_that_saved(selections)
        server.load(catalog(6000, 1))
        for session in sessions:
            status = session.ask("REFRESH")
            assert (status.get("total"), status.get("dropped")) == (1, [band]), status
            assert status["filters"] == selections[99][1:]
        assert bystander.ask("REFRESH")["total"] == 100

        server.load(catalog(5000, 3))
        choices = bystander.ask("COUNTS")["choices"]
        assert [row["count"] for row in choices if row["facet"] == "tag"] == 5000 * [1]
        for session in sessions:
            assert session.ask("REFRESH")["dropped"] == []
            status = session.ask("RESTORE s7")
            assert (status["total"], status["filters"]) == (1, selections[7])


def check_lost_colors():
    def catalog(colors):
        return json.dumps({"price_bands": [], "products": [
            {"id": f"p{n}", "name": "Paint", "category": "paints",
             "variants": [{"sku": f"p{n}", "color": color, "price": 1}]}
            for n, color in enumerate(colors)]})

    first = catalog(map(label, range(6400)))
    with running_server(first, memory="64M") as server:
        sessions = sessions_that_saved(
            [[{"facet": "color", "value": label(64 * k + n)} for n in range(64)] for k in range(100)])
        opened = sessions[0].ask("STATUS")["snapshot"]
        server.load(catalog(["other"]))
        for session in sessions:
            assert session.ask("REFRESH") == {"error": "session_too_large"}
            status = session.ask("RESTORE s0")
            assert (status["total"], status["snapshot"]) == (64, opened)
            for k in range(100):
                session.ask_ok(f"FORGET s{k}")
            assert session.ask("REFRESH")["total"] == 1
        server.load(first)


def check_full_sessions():
    """Each is at every limit. Its steps and saved selections would take 25 MB if spelled out."""
    facet = "f" * 32
    values = [label(n) for n in range(256)]
    filters = [{"facet": facet, "value": value} for value in values]

    def catalog(offered):
        return json.dumps({"price_bands": [], "facets": [{"name": facet}], "products": [
            {"id": f"p{n}", "name": "Kit", "category": "kits", "attributes": {facet: value},
             "variants": [{"sku": f"p{n}", "price": n}]}
            for n, value in enumerate(offered)]})

    with running_server(catalog_of_size(10), memory="16M") as server:
        server.load(catalog(values))
        sessions = [open_session(256) for _ in range(8)]
        for session in sessions:
            for value in values:
                session.ask_ok(f"ADD {facet} {value}")
            for n in range(100):
                session.ask_ok(f"SAVE {n}")

        server.load(catalog(["other"]))
        open_session(1).close()
        for session in sessions:
            status = session.ask("REFRESH")
            assert (status["total"], status["filters"], status["dropped"]) == (1, [], filters)
            assert session.ask("BACK") == session.ask("RESTORE 0") == {"error": "no_such_choice"}

        server.load(catalog(["other"] + values[::-1]))
        open_session(257).close()
        for session in sessions:
            assert session.ask("REFRESH")["dropped"] == []
            for size in range(255, 155, -1):
                status = session.ask("BACK")
                assert (status["total"], status["filters"]) == (size, filters[:size])
            assert session.ask("BACK") == {"error": "no_earlier_step"}
            assert session.ask("RESTORE 99")["filters"] == filters


if __name__ == "__main__":
    check_lost_band()
    check_lost_colors()
    check_full_sessions()
