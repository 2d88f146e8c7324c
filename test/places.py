#!/usr/bin/env python3
"""Tries who gets a place in the built server, and what becomes of those who don't."""
import time
from concurrent.futures import ThreadPoolExecutor
from contextlib import ExitStack, suppress
from itertools import product
from threading import Barrier
from typing import NamedTuple

from common import (
    BUSY, COLOR, PORT, connect, expect_reply, listen_at, read_to_end, refuses_to_start,
    running_server, send_rows,
)


class WidestRequest(NamedTuple):
    """Asks for 100,000 columns of an image that has 1,000,000, which takes the most memory."""

    height: int = 1
    format: str = "rgba16"
    pixel: bytes = b"RRGGBBAA"
    mode: str = "fill"
    box_height: int = 1

    def line(self):
        version = f"a={self.mode}:100000x{self.box_height}"
        return f"shrink 1000000x{self.height}:{self.format} {version}\n".encode()

    def promise(self):
        return b"ok a=100000x%d\n" % self.box_height

    def source_row(self):
        return self.pixel * 1_000_000

    def rows_and_done(self):
        row = self.pixel * 100_000
        rows = (b"row a %d %d\n" % (y, len(row)) + row for y in range(self.box_height))
        return b"".join(rows) + b"done\n"


ONE_ROW = WidestRequest()
FIVE_ROWS = WidestRequest(height=5, box_height=5)  # Their replies are within the 4 MiB.
SIXTEEN_ROWS = WidestRequest(height=16, box_height=16)
TEN_8_BIT_ROWS = WidestRequest(height=10, format="rgba8", pixel=COLOR, box_height=10)
TEN_PADDED_ROWS = WidestRequest(height=101, mode="pad", box_height=10)  # The fit is 99010x10.


def gets_in_with(request, connection):
    """Sends the request's line. Returns true if it's promised, and false if it's told `busy`."""
    connection.sendall(request.line())
    with connection.makefile("rb") as replies:
        line = replies.readline()
        if line == request.promise():
            return True
        assert line + replies.read() == BUSY, line
        return False


def finish(request, connection):
    send_rows(connection, request.source_row(), request.height)
    expect_reply(connection, request.rows_and_done())


def finish_and_read_late(request, clients, owed, rows_first, pause):
    """Every client sends its first rows. Then all send the rest, and read after `pause` seconds."""

    def send_and_read_late(connection):
        send_rows(connection, row, rows_first)
        all_have_sent.wait(60)
        sending = pool.submit(send_rows, connection, row, request.height - rows_first)
        time.sleep(pause)  # The outboxes fill up.
        with connection.makefile("rb") as replies:
            assert replies.read(len(owed)) == owed
        sending.result()

    row = request.source_row()
    all_have_sent = Barrier(len(clients))
    with ThreadPoolExecutor(2 * len(clients)) as pool:
        list(pool.map(send_and_read_late, clients))


def a_full_server_says_busy_and_serves_those_it_let_in():
    with ExitStack() as stack, ThreadPoolExecutor(8) as pool:
        clients = (stack.enter_context(connect()) for _ in range(12))
        admitted = [client for client in clients if gets_in_with(ONE_ROW, client)]

        # Each has 24 MB out of half of the 384.
        assert len(admitted) == 8, len(admitted)
        list(pool.map(lambda client: finish(ONE_ROW, client), admitted))

    # There's room again once the server has seen them leave.
    for _ in range(100):
        with connect() as client:
            if gets_in_with(ONE_ROW, client):
                return finish(ONE_ROW, client)
        time.sleep(0.1)
    raise AssertionError("the server stayed full")


def a_full_server_holds_the_replies_to(request, rows_first, pause, has_small_buffer):
    with ExitStack() as stack:
        clients = [connect(has_small_buffer=has_small_buffer) for _ in range(8)]
        for client in clients:
            stack.enter_context(client)
            client.sendall(request.line())
        owed = request.promise() + request.rows_and_done()
        finish_and_read_late(request, clients, owed, rows_first, pause)


def a_client_that_is_told_busy_finishes_sending_and_holds_no_place():
    with connect() as first, connect() as second:
        assert gets_in_with(ONE_ROW, first)
        second.sendall(b"shrink 4000x300 a=fit:200x200\n")
        for tenth in range(50):
            second.sendall(COLOR * 4000 * 6)
            time.sleep(0.1)
            if tenth == 20:
                first.close()
            if tenth == 30:
                with connect() as third:
                    assert gets_in_with(ONE_ROW, third)

        assert read_to_end(second) == BUSY


def a_crowd_that_is_told_busy_costs_neither_a_client_nor_a_shutdown(server):
    def send_until_cut_off(_):
        with connect() as connection, suppress(ConnectionError):
            expect_reply(connection, BUSY)
            all_are_told.wait(60)
            while True:
                connection.sendall(COLOR * 25_000)
                time.sleep(0.1)

    all_are_told = Barrier(101)
    with connect() as first, ThreadPoolExecutor(100) as pool:
        assert gets_in_with(ONE_ROW, first)
        crowd = pool.map(send_until_cut_off, range(100))
        all_are_told.wait(60)
        finish(ONE_ROW, first)
        server.terminate()
        server.wait(4)
        list(crowd)


def a_silent_client_loses_its_place_after_five_seconds():
    image = b"shrink 1x1:gray8 a=fit:1x1\n\x07"
    with connect() as silent:
        time.sleep(2)
        with connect() as second:
            second.sendall(image)
            assert read_to_end(second) == BUSY

        time.sleep(4)
        with connect() as third:
            third.sendall(image)
            expect_reply(third, b"ok a=1x1\nrow a 0 1\n\x07done\n")

        assert read_to_end(silent) == BUSY


def own_addresses(count):
    return [f"127.0.0.{2 + n}" for n in range(count)]


def admit(stack, addresses, request=ONE_ROW):
    """Connects from each address in turn, and returns those that got in. The rest close."""
    admitted = []
    for address in addresses:
        client = stack.enter_context(connect(address))
        if gets_in_with(request, client):
            admitted.append(client)
        else:
            client.close()
    return admitted


def those_that_fit_get_in_and_finish(request, clients, places):
    with ExitStack() as stack:
        admitted = admit(stack, own_addresses(clients), request)
        assert len(admitted) == places, f"{len(admitted)} got in where {places} fit"
        finish_and_read_late(request, admitted, request.rows_and_done(), rows_first=0, pause=4)


def has_too_little_memory(**settings):
    return refuses_to_start(listen_at(PORT), 1, b"48 MB", **settings)


def count_places(addresses, **settings):
    with running_server(**settings), ExitStack() as stack:
        return len(admit(stack, addresses))


def memory_alone_decides_how_many_get_in():
    sizes = [megabytes << 20 for megabytes in [32, 48, 95, 96, 250, 768, 2000]] + [(48 << 20) - 1]
    for size, cores in product(sizes, [1, 3, 4, 16]):
        settings = {"STET_MEMORY": str(size), "STET_CORES": str(cores)}
        places = size // 2 // (24 << 20)
        if places == 0:
            assert has_too_little_memory(**settings), settings
        else:
            clients = places + 20
            origins = [(own_addresses(count) * clients)[:clients] for count in [1, 3, clients]]
            counts = [count_places(addresses, **settings) for addresses in origins]
            assert counts == [places] * 3, (settings, counts)


def a_server_needs_48_mb():
    for memory in ["16M", "24M", "47M"]:
        assert has_too_little_memory(STET_MEMORY=memory), memory

    with running_server(STET_MEMORY="48M"):
        those_that_fit_get_in_and_finish(SIXTEEN_ROWS, clients=40, places=1)


with running_server(STET_MEMORY="64M"):
    a_client_that_is_told_busy_finishes_sending_and_holds_no_place()

with running_server(STET_MEMORY="64M"):
    a_silent_client_loses_its_place_after_five_seconds()

with running_server(STET_MEMORY="48M") as server:
    a_crowd_that_is_told_busy_costs_neither_a_client_nor_a_shutdown(server)

a_server_needs_48_mb()
memory_alone_decides_how_many_get_in()

for cores, memory, request, clients, places in [
    ("4", "192M", SIXTEEN_ROWS, 40, 4),
    ("4", "96M", FIVE_ROWS, 40, 2),
    ("16", "768M", SIXTEEN_ROWS, 120, 16),
]:
    with running_server(STET_CORES=cores, STET_MEMORY=memory):
        those_that_fit_get_in_and_finish(request, clients, places)

with running_server(STET_CORES="1", STET_MEMORY="384M"):
    a_full_server_says_busy_and_serves_those_it_let_in()

# The replies to the rows that are sent first are within the 4 MiB.
for request, rows_first, pause, has_small_buffer in [
    (TEN_8_BIT_ROWS, 10, 0, False),
    (SIXTEEN_ROWS, 5, 2, True),
    (TEN_PADDED_ROWS, 51, 4, True),
]:
    with running_server(STET_CORES="1", STET_MEMORY="384M"):
        a_full_server_holds_the_replies_to(request, rows_first, pause, has_small_buffer)
