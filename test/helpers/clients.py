"""Talks to the built server over real sockets."""
import json
import os
import socket
import threading
from concurrent.futures import ThreadPoolExecutor
from contextlib import contextmanager

PORT = int(os.environ["PORT"])
EXPIRED = {"error": "expired"}


class Client:
    def __init__(self):
        with socket.create_connection(("127.0.0.1", PORT), timeout=60) as connection:
            self.stream = connection.makefile("rwb")

    def send(self, text):
        self.stream.write(text.encode())
        self.stream.flush()

    def raw_reply(self):
        """Returns the next line's bytes, or none of them if the server has hung up."""
        return self.stream.readline()

    def reply(self):
        return json.loads(self.raw_reply())

    def ask(self, line):
        self.send(line + "\n")
        return self.reply()

    def ask_ok(self, line):
        """Asks for something that mustn't be refused."""
        reply = self.ask(line)
        assert "error" not in reply, (line, reply)
        return reply

    def select(self, wanted):
        """Adds each facet's values, and returns the last reply."""
        for facet, values in wanted.items():
            for value in values:
                status = self.ask_ok(f"ADD {facet} {value}")
        return status

    def close(self):
        self.stream.close()


def open_session(total=None):
    """Returns a client that has sent OPEN, and got this total if one is given."""
    client = Client()
    opened = client.ask_ok("OPEN")
    assert total in (None, opened["total"]), (total, opened)
    return client


def check_counts(client, choices):
    """Selecting each of these rows of COUNTS gives the count that it has."""
    for choice in choices:
        assert client.ask_ok(f"ADD {choice['facet']} {choice['value']}")["total"] == choice["count"]
        if not choice["selected"]:
            client.ask_ok("BACK")


@contextmanager
def repeating(step, clients):
    """Each client takes the step over and over, with no pause, until the block ends."""
    has_ended = threading.Event()

    def repeat(client):
        step(client)
        while not has_ended.is_set():
            step(client)

    with ThreadPoolExecutor(len(clients)) as pool:
        runs = [pool.submit(repeat, client) for client in clients]
        try:
            yield
        finally:
            has_ended.set()
            for run in runs:
                run.result()
