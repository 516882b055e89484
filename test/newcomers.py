#!/usr/bin/env python3
"""Newcomers from other IP addresses take no memory that the admitted apps need.

This is in Python because Stet can't choose the address that a connection comes from.
"""
import contextlib
import os
import re
import resource
import socket
import subprocess
import time
from concurrent.futures import ThreadPoolExecutor

PORT = int(os.environ["PORT"])
WRITERS_PORT = PORT + 1


def start(allowance, memory, **options):
    flags = f"--listen 127.0.0.1:{PORT} --writers 127.0.0.1:{WRITERS_PORT} --allowance {allowance}"
    variables = {**os.environ, "STET_MEMORY": memory}
    return subprocess.Popen([os.environ["PROGRAM"], *flags.split()], env=variables, **options)


def least_memory(allowance):
    _, refusal = start(allowance, "16M", stderr=subprocess.PIPE, text=True).communicate(timeout=10)
    return re.search(r"needs (\d+) MiB", refusal)[1] + "M"


@contextlib.contextmanager
def broker(allowance, memory, **options):
    with start(allowance, memory, stdout=subprocess.PIPE, **options) as server:
        try:
            assert server.stdout.readline() and server.stdout.readline(), "it didn't start"
            yield
        finally:
            server.terminate()
    assert server.returncode == 0


class Peer:
    def __init__(self, port, source="127.0.0.1"):
        self.socket = socket.create_connection(("127.0.0.1", port), 60, (source, 0))
        self.lines = self.socket.makefile("r")

    def send(self, requests):
        self.socket.sendall("".join(f"{request}\n" for request in requests).encode())

    def exchange(self, request, expected):
        self.send([request])
        reply = self.lines.readline()
        assert reply == f"{expected}\n", f"expected {expected}, but got {reply}"


def announce_growing_names(writer, first):
    for i in range(first, 120_000, 100):
        writer.exchange("changed " + f"a{i:06}".ljust(101 + i * 924 // 120_000, "x"), "ok 0")


def check_burst():
    """The one app that fits fills its allowance, and reads slowly through a burst."""
    app = Peer(PORT)
    app.exchange("ping", "ok 0")
    Peer(PORT, "127.0.0.2").exchange("ping", "bye full")
    for i in range(10_000):
        app.exchange(f"watch z{i:01023}", f"ok {i + 1}")
    app.exchange("restate a", "ok 10000")

    with ThreadPoolExecutor(100) as pool:
        bursts = [pool.submit(announce_growing_names, Peer(WRITERS_PORT), i) for i in range(100)]
        while not all(burst.done() for burst in bursts):
            assert app.socket.recv(16384), "the app was disconnected"
            time.sleep(0.5)
    for burst in bursts:
        burst.result()

    app.send(["ping"])
    assert "ok 10000\n" in app.lines


def fill(port, source_of):
    """Connects until the address is full, and returns those who got in."""
    peers = []
    while True:
        peer = Peer(port, source_of(len(peers)))
        peer.send(["ping"])
        reply = peer.lines.readline()
        if reply == "bye full\n":
            return peers
        assert reply == "ok 0\n", reply
        peers.append(peer)


def count_places(source_of, allowance, memory):
    def limit_files():
        resource.setrlimit(resource.RLIMIT_NOFILE, (512, 512))

    with broker(allowance, memory, preexec_fn=limit_files):
        apps, writers = fill(PORT, source_of), fill(WRITERS_PORT, source_of)
    assert apps and len(writers) == 100, f"{len(apps)} apps and {len(writers)} writers got in"
    return len(apps)


def check_places(allowance, memory):
    """As many get in from many IP addresses as from one, whether memory or files run out."""
    from_one = count_places(lambda _: "127.0.0.1", allowance, memory)
    from_many = count_places(lambda i: f"127.0.{1 + i // 200}.{1 + i % 200}", allowance, memory)
    assert from_many == from_one, f"{from_many} apps got in where {from_one} fit"


for setting in [(1, "17M"), (1000, "64M"), (1000, "1G"), (100_000, "1G"), (1, "8G"), (1, "0")]:
    check_places(*setting)

with broker(10_000, least_memory(10_000)):
    check_burst()
