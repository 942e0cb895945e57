#!/usr/bin/env -S python3 -B
"""Checks that clients which stop sending or reading still let go of expired snapshots."""
from helpers.catalogs import catalog_of_size
from helpers.clients import EXPIRED, Client
from helpers.server import read_log, running_server, wait_until


def check_stalled_clients(stalled_after):
    """Each client sends this text, and then neither sends nor reads while the catalog changes."""
    # These snapshots come to about three times the limit, so the later ones only load if the
    # stalled clients have let go of the earlier ones.
    with running_server(catalog_of_size(10), "--keep-snapshots", "1", memory="64M") as server:
        clients = []
        for product_count in range(5000, 5030):
            server.publish(catalog_of_size(product_count))
            client = Client()

            def is_loaded():
                assert "loading stopped" not in read_log(), (stalled_after[:20], read_log())
                return client.ask("OPEN").get("total") == product_count

            wait_until(is_loaded, "a reload ends")
            client.send(stalled_after)
            clients.append(client)

        assert "loading stopped" not in read_log(), read_log()

        # Each still gets a whole reply to every request, from its own snapshot until that expired.
        requests = stalled_after.split("\n")[:-1]
        for product_count, client in enumerate(clients[:-1], 5000):
            replies = [client.reply() for _ in requests]
            while replies and replies[-1] == EXPIRED:
                replies.pop()
            for request, reply in zip(requests, replies):
                if request == "BACK":
                    assert reply == {"error": "no_earlier_step"}
                else:
                    assert reply["total"] == product_count
            assert client.ask("STATUS") == EXPIRED


if __name__ == "__main__":
    check_stalled_clients("")
    check_stalled_clients(" ")  # partway through a line
    check_stalled_clients("PAGE name 1 1000\n" * 200)
    check_stalled_clients("PAGE name 1 1000\nBACK\nSTATUS\n" * 200)
