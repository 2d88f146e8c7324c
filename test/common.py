"""What the scripts in this folder and in slow/ share."""
import os
import socket
import subprocess
from contextlib import contextmanager

PORT = int(os.environ["PORT"])
PROGRAM = os.environ["PROGRAM"]
COLOR = bytes([16, 32, 48, 255])
BUSY = b"error busy the server is full, so try again later\n"


def listen_at(port):
    return ["--listen", f"127.0.0.1:{port}"]


@contextmanager
def running_server(port=PORT, **settings):
    command = [PROGRAM, *listen_at(port)]
    with subprocess.Popen(command, stdout=subprocess.PIPE, env=os.environ | settings) as server:
        try:
            assert server.stdout.readline().startswith(b"listening on ")
            yield server
        finally:
            server.terminate()

    assert server.returncode == 0, server.returncode


def refuses_to_start(arguments, code, reason, **settings):
    """Returns true if the server exits with that code, and gives that reason on standard error."""
    command = [PROGRAM, *arguments]
    ending = subprocess.run(command, env=os.environ | settings, capture_output=True, timeout=10)
    return ending.returncode == code and ending.stdout == b"" and reason in ending.stderr


def connect(address="127.0.0.1", port=PORT, has_small_buffer=False, timeout=60):
    """Connects from `address`. A small buffer leaves unread replies with the server."""
    connection = socket.socket()
    if has_small_buffer:
        connection.setsockopt(socket.SOL_SOCKET, socket.SO_RCVBUF, 4096)
    connection.settimeout(timeout)
    connection.bind((address, 0))
    connection.connect(("127.0.0.1", port))
    return connection


def expect_reply(connection, expected):
    reply = b""
    while len(reply) < len(expected) and (piece := connection.recv(len(expected) - len(reply))):
        reply += piece
    assert reply == expected, reply[-200:]


def send_rows(connection, row, height):
    batch = max(1, (1 << 20) // len(row))
    for y in range(0, height, batch):
        connection.sendall(row * min(batch, height - y))


def read_to_end(connection):
    with connection.makefile("rb") as replies:
        return replies.read()


def send_solid(connection, width, height, sizes, rows=None):
    """Sends a request for an image that's all COLOR, and its first `rows` rows or all of them."""
    connection.sendall(f"shrink {width}x{height} {sizes}\n".encode())
    send_rows(connection, COLOR * width, rows or height)


def solid_rows(label, width, ys):
    return b"".join(f"row {label} {y} {4 * width}\n".encode() + COLOR * width for y in ys)


def solid_reply(width, height):
    return f"ok a={width}x{height}\n".encode() + solid_rows("a", width, range(height)) + b"done\n"
