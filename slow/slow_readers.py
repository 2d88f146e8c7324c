#!/usr/bin/env python3
"""Tries clients that take minutes to read their replies, on real sockets. It takes 4 minutes.

Each has a server of its own, on the ports from PORT up.

    PROGRAM=tmp/thumbnails PORT=9000 slow/slow_readers.py
"""
import os
import socket
import subprocess
import time
from concurrent.futures import ThreadPoolExecutor
from contextlib import contextmanager
from itertools import count

PORTS = count(int(os.environ["PORT"]))
COLOR = bytes([16, 32, 48, 255])
SMALL_IMAGE = b"shrink 1x1 a=fit:1x1\n" + COLOR
BUSY = b"error busy the server is full, so try again later\n"
TIMED_OUT = b"error timed_out nothing arrived for too long\n"


def solid_reply(width, height):
    rows = (f"row a {y} {4 * width}\n".encode() + COLOR * width for y in range(height))
    return f"ok a={width}x{height}\n".encode() + b"".join(rows) + b"done\n"


@contextmanager
def client_of_a_new_server(is_full, has_small_buffer):
    port = next(PORTS)
    command = [os.environ["PROGRAM"], "--listen", f"127.0.0.1:{port}"]
    settings = os.environ | ({"STET_MEMORY": "64M"} if is_full else {})
    with subprocess.Popen(command, stdout=subprocess.PIPE, env=settings) as server:
        try:
            assert server.stdout.readline().startswith(b"listening on ")
            with socket.socket() as connection:
                if has_small_buffer:
                    connection.setsockopt(socket.SOL_SOCKET, socket.SO_RCVBUF, 4096)
                connection.settimeout(90)
                connection.connect(("127.0.0.1", port))
                yield connection
        finally:
            server.terminate()


def read_to_end(connection):
    with connection.makefile("rb") as replies:
        return replies.read()


def read_slowly(connection, pace, seconds, is_full):
    """Reads up to `pace` bytes every second. A full server turns another client away every ten."""
    replies = b""
    for second in range(1, seconds + 1):
        replies += connection.recv(pace)
        time.sleep(1)
        if is_full and second % 10 == 0:
            with socket.create_connection(connection.getpeername(), timeout=10) as other:
                other.sendall(SMALL_IMAGE)
                assert other.recv(100) == BUSY, f"it lost its place at {second} s"
    return replies


def a_slow_reader_gets_everything(size, rows_first, pace, seconds, is_full, has_small_buffer, total):
    width, height = size
    with client_of_a_new_server(is_full, has_small_buffer) as connection:
        connection.sendall(f"shrink {width}x{height} a=fit:1000x1000\n".encode())
        connection.sendall(COLOR * width * rows_first)
        replies = read_slowly(connection, pace, seconds, is_full)
        connection.sendall(COLOR * width * (height - rows_first) + SMALL_IMAGE)
        connection.shutdown(socket.SHUT_WR)
        replies += read_to_end(connection)
        assert len(replies) == total and replies == solid_reply(width, height) + solid_reply(1, 1)


def a_client_that_has_read_everything_is_timed_out_a_minute_later():
    with client_of_a_new_server(is_full=False, has_small_buffer=False) as connection:
        began = time.monotonic()
        connection.sendall(SMALL_IMAGE)
        assert read_to_end(connection) == solid_reply(1, 1) + TIMED_OUT
        assert 60 <= time.monotonic() - began < 62, time.monotonic() - began


with ThreadPoolExecutor(8) as pool:
    readers = [
        # size, rows_first, pace, seconds, is_full, has_small_buffer, total
        ((1000, 25), 25, 1000, 90, True, True, 100_386),
        ((1000, 1000), 25, 1000, 90, True, True, 4_014_938),
        ((300, 300), 300, 3000, 110, True, False, 364_436),
        ((1000, 25), 25, 300, 240, False, True, 100_386),
    ]
    clients = [pool.submit(a_slow_reader_gets_everything, *reader) for reader in readers]
    clients.append(pool.submit(a_client_that_has_read_everything_is_timed_out_a_minute_later))
    failures = [(at, client.exception()) for at, client in enumerate(clients) if client.exception()]
    assert not failures, failures
