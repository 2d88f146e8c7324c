#!/usr/bin/env python3
"""Tries the built server on real sockets, with the largest requests and with many clients.

Tests of behavior, races and failures are in src/main.tests.
"""
import os
import socket
import subprocess
from concurrent.futures import ThreadPoolExecutor

PORT = int(os.environ["PORT"])


def connect():
    return socket.create_connection(("127.0.0.1", PORT), timeout=60)


def send_rows(connection, row, height):
    batch = max(1, (1 << 20) // len(row))
    for y in range(0, height, batch):
        connection.sendall(row * min(batch, height - y))


def shrink_solid(width, height, color, sizes):
    """Checks that every promised row comes back in order and in that color. Returns the promise."""
    with connect() as connection, connection.makefile("rb") as replies, ThreadPoolExecutor() as pool:
        connection.sendall(f"shrink {width}x{height} {sizes}\n".encode())
        status, *promise = replies.readline().decode().split()
        assert status == "ok", (status, promise)
        sending = pool.submit(send_rows, connection, color * width, height)

        promised = {}
        for version in promise:
            label, dimensions = version.split("=")
            promised[label] = [int(side) for side in dimensions.split("x")]

        received = dict.fromkeys(promised, 0)
        while (line := replies.readline().decode()) != "done\n":
            assert line.startswith("row "), line
            _, label, index, size = line.split()
            assert int(index) == received[label], line
            assert replies.read(int(size)) == color * promised[label][0], line
            received[label] += 1

        sending.result()
        assert received == {label: rows for label, (_, rows) in promised.items()}
        return " ".join(promise)


def a_scan_far_larger_than_a_connection_may_hold():
    sizes = "page=fit:1600x1600 list=fit:200x200 tile=fill:64x64"
    promise = shrink_solid(12000, 9000, b"\xfe\x01\x80\x03", sizes)
    assert promise == "page=1600x1200 list=200x150 tile=64x64"


def the_widest_image_in_the_most_and_the_widest_sizes():
    sizes = " ".join(f"v{i}=fit:3125x9" for i in range(32))
    promise = shrink_solid(1_000_000, 4, b"\xff\xff\xff\xff", sizes)
    assert promise == " ".join(f"v{i}=3125x1" for i in range(32))
    assert shrink_solid(1_000_000, 30, b"\x09\x08\x07\x00", "v=fit:100000x9") == "v=100000x3"


def the_tallest_image():
    sizes = "same=fit:1x1000000 dot=fit:1x1"
    assert shrink_solid(1, 1_000_000, b"\x01\x02\x03\x04", sizes) == "same=1x1000000 dot=1x1"


def many_clients_beside_one_that_never_reads():
    with connect() as stuck, ThreadPoolExecutor(16) as pool:
        stuck.sendall(b"shrink 1000x1000000 v=fit:1000x1000000\n")
        stuck.settimeout(1)
        try:
            send_rows(stuck, bytes(4000), 100_000)
            raise AssertionError("the server took in rows that it couldn't send back")
        except socket.timeout:
            pass

        def client(n):
            return shrink_solid(640, 480, bytes([n, 255 - n, 7, 200]), "v=fill:50x50")

        assert list(pool.map(client, range(100))) == ["v=50x50"] * 100


def an_image_that_ends_in_the_middle_of_a_large_row():
    with connect() as connection, connection.makefile("rb") as replies:
        connection.sendall(b"shrink 1000000x1 v=fit:1x1\n" + bytes(3_999_999))
        connection.shutdown(socket.SHUT_WR)
        assert replies.read() == b"ok v=1x1\nerror truncated the image ended before its last row\n"


command = [os.environ["PROGRAM"], "--listen", f"127.0.0.1:{PORT}"]
with subprocess.Popen(command, stdout=subprocess.PIPE) as server:
    try:
        assert server.stdout.readline().startswith(b"listening on ")
        a_scan_far_larger_than_a_connection_may_hold()
        the_widest_image_in_the_most_and_the_widest_sizes()
        the_tallest_image()
        many_clients_beside_one_that_never_reads()
        an_image_that_ends_in_the_middle_of_a_large_row()
    finally:
        server.terminate()

assert server.returncode == 0, server.returncode
