#!/usr/bin/env python3
"""Tries the minute that a client is allowed, on real sockets. It takes 2.5 minutes.

    PROGRAM=tmp/thumbnails PORT=9000 slow/timeouts.py
"""
import os
import select
import socket
import subprocess
import time
from concurrent.futures import ThreadPoolExecutor
from contextlib import suppress

PORT = int(os.environ["PORT"])
COLOR = bytes([16, 32, 48, 255])


def request(line):
    connection = socket.socket()
    connection.setsockopt(socket.SOL_SOCKET, socket.SO_RCVBUF, 4096)
    connection.settimeout(90)
    connection.connect(("127.0.0.1", PORT))
    connection.sendall(line)
    return connection


def solid_reply(width, height):
    rows = (f"row a {y} {4 * width}\n".encode() + COLOR * width for y in range(height))
    return f"ok a={width}x{height}\n".encode() + b"".join(rows) + b"done\n"


def a_client_that_is_owed_over_4_mib_and_never_reads_is_reset():
    began = time.monotonic()
    with request(b"shrink 4000x3000 a=fit:2000x2000\n") as connection:
        # The listener throws input away just before it resets, so the stalled send may finish.
        with suppress(ConnectionResetError, BrokenPipeError):
            for _ in range(3000):
                connection.sendall(COLOR * 4000)

        assert time.monotonic() - began >= 60, "the server took in rows that it couldn't send back"
        ending = select.poll()
        ending.register(connection, select.POLLHUP)
        assert ending.poll(70_000), "it wasn't reset"
        assert time.monotonic() - began < 70, time.monotonic() - began


def a_long_scan_is_read_only_at_its_end():
    with request(b"shrink 1000x1000 a=fit:1000x1000\n") as connection:
        connection.sendall(COLOR * 1000 * 997)
        for _ in range(3):
            time.sleep(50)
            connection.sendall(COLOR * 1000)
        connection.shutdown(socket.SHUT_WR)
        assert connection.makefile("rb").read() == solid_reply(1000, 1000)


def a_client_that_takes_little_at_a_time_is_not_reset():
    with request(b"shrink 1000x1000 a=fit:1000x1000\n") as connection:
        connection.sendall(COLOR * 1000 * 1000)
        connection.shutdown(socket.SHUT_WR)
        reply = b""
        for _ in range(30):
            time.sleep(5)
            reply += connection.recv(4096)
        assert reply + connection.makefile("rb").read() == solid_reply(1000, 1000)


command = [os.environ["PROGRAM"], "--listen", f"127.0.0.1:{PORT}"]
with subprocess.Popen(command, stdout=subprocess.PIPE) as server, ThreadPoolExecutor(3) as pool:
    try:
        assert server.stdout.readline().startswith(b"listening on ")
        for client in [
            pool.submit(a_client_that_is_owed_over_4_mib_and_never_reads_is_reset),
            pool.submit(a_long_scan_is_read_only_at_its_end),
            pool.submit(a_client_that_takes_little_at_a_time_is_not_reset),
        ]:
            client.result()
    finally:
        server.terminate()
