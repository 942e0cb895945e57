"""Starts the built server in the script's folder, and changes its catalog.

`stet test --scripts` puts the server's path in PROGRAM, and a free port in PORT.
"""
import hashlib
import os
import signal
import subprocess
import sys
import time
from contextlib import contextmanager

from .clients import PORT, Client

EXPIRED_EARLY = "ran out of memory, so the oldest snapshot in use expired early"


def write_catalog(source):
    with open("catalog.new", "w") as file:
        file.write(source)
    os.replace("catalog.new", "catalog.json")


def read_log():
    with open("server.log") as log:
        return log.read()


def wait_until(condition, what, seconds=60):
    deadline = time.monotonic() + seconds
    while not condition():
        assert time.monotonic() < deadline, f"gave up waiting until {what}"
        time.sleep(0.05)


def wait_for_log(text, since=0):
    wait_until(lambda: text in read_log()[since:], f"the log says {text!r}")


def wait_until_served(source, seconds=30):
    """Returns the name of this file's snapshot, once OPEN gives that."""
    snapshot = hashlib.sha256(source.encode()).hexdigest()[:16]
    client = Client()
    wait_until(lambda: client.ask("OPEN")["snapshot"] == snapshot, "the file is served", seconds)
    client.close()
    return snapshot


class Server:
    def __init__(self, process):
        self.process = process

    def publish(self, source):
        """Replaces the catalog and asks for a reload, without waiting for it."""
        write_catalog(source)
        self.process.send_signal(signal.SIGHUP)

    def load(self, source):
        """Publishes the file, and returns its snapshot's name once it's served."""
        self.publish(source)
        return wait_until_served(source)


class DidNotStart(Exception):
    """Holds the server's exit code, and its log."""


@contextmanager
def running_server(source, *flags, memory=None):
    """Gives a Server that's listening. It has to stop cleanly when the block ends."""
    write_catalog(source)
    command = [os.environ["PROGRAM"], "--listen", f"127.0.0.1:{PORT}", "--catalog", "catalog.json"]
    limit = {"STET_MEMORY": memory} if memory else {}
    with open("server.log", "w") as log:
        process = subprocess.Popen(
            [*command, *flags], env={**os.environ, **limit}, stdout=subprocess.PIPE, stderr=log)
    try:
        if not process.stdout.readline().startswith(b"listening"):
            raise DidNotStart(process.wait(20), read_log())
        try:
            yield Server(process)
            process.terminate()
            assert process.wait(20) == 0, "the server didn't stop cleanly"
        except Exception:
            print(f"The server's log:\n{read_log()}", file=sys.stderr)
            raise
    finally:
        process.kill()
        process.wait()
