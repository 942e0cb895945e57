#!/usr/bin/env -S python3 -B
"""Runs the built server with little memory, which a simulated one can't run out of."""
from helpers.catalogs import catalog_of_size
from helpers.clients import EXPIRED, Client, open_session
from helpers.server import read_log, running_server, wait_for_log, wait_until


def check_full_server():
    # Connections may take half of the memory, and each is allowed 512 KB.
    with running_server(catalog_of_size(10), memory="16M"):
        clients = [open_session(10) for _ in range(16)]

        refused = Client()
        assert refused.ask("OPEN") == {"error": "server_full"}
        assert refused.raw_reply() == b""

        # Nobody lost their place to the newcomer, and a place that's given up can be taken.
        assert all(client.ask("ADD category category 0")["total"] == 2 for client in clients)
        clients.pop().close()
        wait_until(lambda: Client().ask("OPEN").get("total") == 10, "a new client is let in")


def check_reload_out_of_memory():
    with running_server(catalog_of_size(10), memory="64M") as server:
        client = Client()
        opened = client.ask("OPEN")
        client.ask("ADD category category 0")
        panel = client.ask("COUNTS")

        server.publish(catalog_of_size(60_000))  # The file fits in memory, and what's built from it doesn't.
        wait_for_log("loading stopped")
        assert client.ask("COUNTS") == panel
        assert Client().ask("OPEN") == opened

        server.publish(catalog_of_size(20))
        wait_until(lambda: client.ask("OPEN")["total"] == 20, "a smaller file is loaded")


def check_stalled_clients(stalled_after):
    """Each client sends this text, and then neither sends nor reads while the catalog changes."""
    # These snapshots come to about three times the limit, so the later ones only load if the
    # stalled clients have let go of the earlier ones.
    with running_server(catalog_of_size(10), "--keep-snapshots", "1", memory="64M") as server:
        clients = []
        for product_count in range(5000, 5030):
            server.publish(catalog_of_size(product_count))
            client = Client()

            def is_loaded():
                assert "loading stopped" not in read_log(), (stalled_after[:20], read_log())
                return client.ask("OPEN").get("total") == product_count

            wait_until(is_loaded, "a reload ends")
            client.send(stalled_after)
            clients.append(client)

        assert "loading stopped" not in read_log(), read_log()

        # Each still gets a whole reply to every request, from its own snapshot until that expired.
        requests = stalled_after.split("\n")[:-1]
        for product_count, client in enumerate(clients[:-1], 5000):
            replies = [client.reply() for _ in requests]
            while replies and replies[-1] == EXPIRED:
                replies.pop()
            for request, reply in zip(requests, replies):
                if request == "BACK":
                    assert reply == {"error": "no_earlier_step"}
                else:
                    assert reply["total"] == product_count
            assert client.ask("STATUS") == EXPIRED


if __name__ == "__main__":
    check_full_server()
    check_reload_out_of_memory()
    check_stalled_clients("")
    check_stalled_clients(" ")  # partway through a line
    check_stalled_clients("PAGE name 1 1000\n" * 200)
    check_stalled_clients("PAGE name 1 1000\nBACK\nSTATUS\n" * 200)
