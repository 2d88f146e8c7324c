"""What the scripts in this folder share."""
import os
import socket
import subprocess
from contextlib import contextmanager

PORT = int(os.environ["PORT"])
COMMAND = [os.environ["PROGRAM"], "--listen", f"127.0.0.1:{PORT}"]
COLOR = bytes([16, 32, 48, 255])
BUSY = b"error busy the server is full, so try again later\n"


@contextmanager
def running_server(**settings):
    with subprocess.Popen(COMMAND, stdout=subprocess.PIPE, env=os.environ | settings) as server:
        try:
            assert server.stdout.readline().startswith(b"listening on ")
            yield server
        finally:
            server.terminate()

    assert server.returncode == 0, server.returncode


def connect(address="127.0.0.1"):
    return socket.create_connection(("127.0.0.1", PORT), timeout=60, source_address=(address, 0))


def expect_reply(connection, expected):
    reply = b""
    while len(reply) < len(expected) and (piece := connection.recv(len(expected) - len(reply))):
        reply += piece
    assert reply == expected, reply[-200:]


def send_rows(connection, row, height):
    batch = max(1, (1 << 20) // len(row))
    for y in range(0, height, batch):
        connection.sendall(row * min(batch, height - y))


def read_to_end(connection):
    with connection.makefile("rb") as replies:
        return replies.read()


def is_admitted(connection, height=1):
    connection.sendall(b"shrink 1000000x%d:rgba16 a=fill:100000x%d\n" % (height, height))
    with connection.makefile("rb") as replies:
        line = replies.readline()
        if line == b"ok a=100000x%d\n" % height:
            return True
        assert line + replies.read() == BUSY, line
        return False


def finish_the_largest_request(connection):
    connection.sendall(b"RRGGBBAA" * 1_000_000)
    expect_reply(connection, b"row a 0 800000\n" + b"RRGGBBAA" * 100_000 + b"done\n")
