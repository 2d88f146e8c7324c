#!/usr/bin/env python3
"""Tries clients that take minutes to read their replies, on real sockets. It takes 4 minutes.

Each has a server of its own, on the ports from PORT up.

    PROGRAM=tmp/thumbnails PORT=9000 slow/slow_readers.py
"""
import socket
import sys
import time
from concurrent.futures import ThreadPoolExecutor
from contextlib import contextmanager
from itertools import count
from pathlib import Path

sys.path.insert(0, str(Path(__file__).resolve().parents[1] / "test"))
from common import BUSY, COLOR, PORT, connect, read_to_end, running_server, send_solid, solid_reply

PORTS = count(PORT)
SMALL_IMAGE = b"shrink 1x1 a=fit:1x1\n" + COLOR
TIMED_OUT = b"error timed_out nothing arrived for too long\n"


@contextmanager
def client_of_a_new_server(is_full, has_small_buffer):
    port = next(PORTS)
    settings = {"STET_MEMORY": "64M"} if is_full else {}
    with running_server(port, **settings):
        with connect(port=port, has_small_buffer=has_small_buffer, timeout=90) as connection:
            yield connection


def read_slowly(connection, pace, seconds, is_full):
    """Reads up to `pace` bytes every second. A full server turns another client away every ten."""
    replies = b""
    for second in range(1, seconds + 1):
        replies += connection.recv(pace)
        time.sleep(1)
        if is_full and second % 10 == 0:
            with connect(port=connection.getpeername()[1], timeout=10) as other:
                other.sendall(SMALL_IMAGE)
                assert other.recv(100) == BUSY, f"it lost its place at {second} s"
    return replies


def a_slow_reader_gets_everything(size, rows_first, pace, seconds, is_full, has_small_buffer, total):
    width, height = size
    with client_of_a_new_server(is_full, has_small_buffer) as connection:
        send_solid(connection, width, height, "a=fit:1000x1000", rows_first)
        replies = read_slowly(connection, pace, seconds, is_full)
        connection.sendall(COLOR * width * (height - rows_first) + SMALL_IMAGE)
        connection.shutdown(socket.SHUT_WR)
        replies += read_to_end(connection)
        assert len(replies) == total and replies == solid_reply(width, height) + solid_reply(1, 1)


def a_client_that_has_read_everything_is_timed_out_a_minute_later():
    with client_of_a_new_server(is_full=False, has_small_buffer=False) as connection:
        began = time.monotonic()
        connection.sendall(SMALL_IMAGE)
        assert read_to_end(connection) == solid_reply(1, 1) + TIMED_OUT
        assert 60 <= time.monotonic() - began < 62, time.monotonic() - began


with ThreadPoolExecutor(8) as pool:
    readers = [
        # size, rows_first, pace, seconds, is_full, has_small_buffer, total
        ((1000, 25), 25, 1000, 90, True, True, 100_386),
        ((1000, 1000), 25, 1000, 90, True, True, 4_014_938),
        ((300, 300), 300, 3000, 110, True, False, 364_436),
        ((1000, 25), 25, 300, 240, False, True, 100_386),
    ]
    clients = [pool.submit(a_slow_reader_gets_everything, *reader) for reader in readers]
    clients.append(pool.submit(a_client_that_has_read_everything_is_timed_out_a_minute_later))
    failures = [(at, client.exception()) for at, client in enumerate(clients) if client.exception()]
    assert not failures, failures
