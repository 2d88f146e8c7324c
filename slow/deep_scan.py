#!/usr/bin/env python3
"""Shrinks a 16-bit image of 20 GB, whose totals don't fit in a signed 64-bit number.

    PROGRAM=tmp/thumbnails PORT=9000 slow/deep_scan.py
"""
import os
import socket
import subprocess

PORT = int(os.environ["PORT"])

command = [os.environ["PROGRAM"], "--listen", f"127.0.0.1:{PORT}"]
with subprocess.Popen(command, stdout=subprocess.PIPE) as server:
    try:
        assert server.stdout.readline().startswith(b"listening on ")
        with socket.create_connection(("127.0.0.1", PORT), timeout=60) as connection:
            connection.sendall(b"shrink 50000x50000:rgba16 a=fit:1x1,as=gray16,on=000000\n")
            row = b"\xff" * 8 * 50_000
            for _ in range(50_000):
                connection.sendall(row)
            connection.shutdown(socket.SHUT_WR)
            reply = connection.makefile("rb").read()
            assert reply == b"ok a=1x1\nrow a 0 2\n\xff\xffdone\n", reply
    finally:
        server.terminate()
