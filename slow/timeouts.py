#!/usr/bin/env python3
"""Tries the minute that a client is allowed, on real sockets. It takes 2.5 minutes.

    PROGRAM=tmp/thumbnails PORT=9000 slow/timeouts.py
"""
import select
import socket
import sys
import time
from concurrent.futures import ThreadPoolExecutor
from contextlib import suppress
from pathlib import Path

sys.path.insert(0, str(Path(__file__).resolve().parents[1] / "test"))
from common import COLOR, connect, read_to_end, running_server, solid_reply


def request(line):
    connection = connect(has_small_buffer=True, timeout=90)
    connection.sendall(line)
    return connection


def a_client_that_is_owed_over_4_mib_and_never_reads_is_reset():
    began = time.monotonic()
    with request(b"shrink 4000x3000 a=fit:2000x2000\n") as connection:
        # The listener throws input away just before it resets, so the stalled send may finish.
        with suppress(ConnectionResetError, BrokenPipeError):
            for _ in range(3000):
                connection.sendall(COLOR * 4000)

        assert time.monotonic() - began >= 60, "the server took in rows that it couldn't send back"
        ending = select.poll()
        ending.register(connection, select.POLLHUP)
        assert ending.poll(70_000), "it wasn't reset"
        assert time.monotonic() - began < 70, time.monotonic() - began


def a_long_scan_is_read_only_at_its_end():
    with request(b"shrink 1000x1000 a=fit:1000x1000\n") as connection:
        connection.sendall(COLOR * 1000 * 997)
        for _ in range(3):
            time.sleep(50)
            connection.sendall(COLOR * 1000)
        connection.shutdown(socket.SHUT_WR)
        assert read_to_end(connection) == solid_reply(1000, 1000)


def a_client_that_takes_little_at_a_time_is_not_reset():
    with request(b"shrink 1000x1000 a=fit:1000x1000\n") as connection:
        connection.sendall(COLOR * 1000 * 1000)
        connection.shutdown(socket.SHUT_WR)
        reply = b""
        for _ in range(30):
            time.sleep(5)
            reply += connection.recv(4096)
        assert reply + read_to_end(connection) == solid_reply(1000, 1000)


with running_server(), ThreadPoolExecutor(3) as pool:
    for client in [
        pool.submit(a_client_that_is_owed_over_4_mib_and_never_reads_is_reset),
        pool.submit(a_long_scan_is_read_only_at_its_end),
        pool.submit(a_client_that_takes_little_at_a_time_is_not_reset),
    ]:
        client.result()
