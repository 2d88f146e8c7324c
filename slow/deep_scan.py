#!/usr/bin/env python3
"""Shrinks a 16-bit image of 20 GB, whose totals don't fit in a signed 64-bit number.

    PROGRAM=tmp/thumbnails PORT=9000 slow/deep_scan.py
"""
import socket
import sys
from pathlib import Path

sys.path.insert(0, str(Path(__file__).resolve().parents[1] / "test"))
from common import connect, read_to_end, running_server, send_rows

with running_server(), connect() as connection:
    connection.sendall(b"shrink 50000x50000:rgba16 a=fit:1x1,as=gray16,on=000000\n")
    send_rows(connection, b"\xff" * 8 * 50_000, 50_000)
    connection.shutdown(socket.SHUT_WR)
    reply = read_to_end(connection)
    assert reply == b"ok a=1x1\nrow a 0 2\n\xff\xffdone\n", reply
