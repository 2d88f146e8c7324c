#!/usr/bin/env python3
"""Tries who gets a place in the built server, and what becomes of those who don't."""
import time
from concurrent.futures import ThreadPoolExecutor
from contextlib import ExitStack, suppress
from itertools import product
from threading import Barrier

from common import (
    BUSY, COLOR, PORT, connect, expect_reply, finish_the_largest_request, is_admitted, listen_at,
    read_to_end, refuses_to_start, running_server, send_rows,
)


def a_client_that_is_told_busy_finishes_sending_and_holds_no_place():
    with connect() as first, connect() as second:
        assert is_admitted(first)
        second.sendall(b"shrink 4000x300 a=fit:200x200\n")
        for tenth in range(50):
            second.sendall(COLOR * 4000 * 6)
            time.sleep(0.1)
            if tenth == 20:
                first.close()
            if tenth == 30:
                with connect() as third:
                    assert is_admitted(third)

        assert read_to_end(second) == BUSY


def a_crowd_that_is_told_busy_costs_neither_a_client_nor_a_shutdown(server):
    def send_until_cut_off(_):
        with connect() as connection, suppress(ConnectionError):
            expect_reply(connection, BUSY)
            all_are_told.wait(60)
            while True:
                connection.sendall(COLOR * 25_000)
                time.sleep(0.1)

    all_are_told = Barrier(101)
    with connect() as first, ThreadPoolExecutor(100) as pool:
        assert is_admitted(first)
        crowd = pool.map(send_until_cut_off, range(100))
        all_are_told.wait(60)
        finish_the_largest_request(first)
        server.terminate()
        server.wait(4)
        list(crowd)


def a_silent_client_loses_its_place_after_five_seconds():
    image = b"shrink 1x1:gray8 a=fit:1x1\n\x07"
    with connect() as silent:
        time.sleep(2)
        with connect() as second:
            second.sendall(image)
            assert read_to_end(second) == BUSY

        time.sleep(4)
        with connect() as third:
            third.sendall(image)
            expect_reply(third, b"ok a=1x1\nrow a 0 1\n\x07done\n")

        assert read_to_end(silent) == BUSY


def own_addresses(count):
    return [f"127.0.0.{2 + n}" for n in range(count)]


def admit(stack, addresses, height=1):
    """Connects from each address in turn, and returns those that got in. The rest close."""
    admitted = []
    for address in addresses:
        client = stack.enter_context(connect(address))
        if is_admitted(client, height):
            admitted.append(client)
        else:
            client.close()
    return admitted


def those_that_fit_get_in_and_finish(clients, places, height):
    def send_and_read_late(connection):
        sending = pool.submit(send_rows, connection, row, height)
        time.sleep(4)
        with connection.makefile("rb") as replies:
            assert replies.read(len(owed)) == owed
        sending.result()

    row = b"RRGGBBAA" * 1_000_000
    owed = b"".join(b"row a %d 800000\n" % y + row[:800_000] for y in range(height)) + b"done\n"
    with ExitStack() as stack, ThreadPoolExecutor(2 * places) as pool:
        admitted = admit(stack, own_addresses(clients), height)
        assert len(admitted) == places, f"{len(admitted)} got in where {places} fit"
        list(pool.map(send_and_read_late, admitted))


def has_too_little_memory(**settings):
    return refuses_to_start(listen_at(PORT), 1, b"48 MB", **settings)


def count_places(addresses, **settings):
    with running_server(**settings), ExitStack() as stack:
        return len(admit(stack, addresses))


def memory_alone_decides_how_many_get_in():
    sizes = [megabytes << 20 for megabytes in [32, 48, 95, 96, 250, 768, 2000]] + [(48 << 20) - 1]
    for size, cores in product(sizes, [1, 3, 4, 16]):
        settings = {"STET_MEMORY": str(size), "STET_CORES": str(cores)}
        places = size // 2 // (24 << 20)
        if places == 0:
            assert has_too_little_memory(**settings), settings
        else:
            clients = places + 20
            origins = [(own_addresses(count) * clients)[:clients] for count in [1, 3, clients]]
            counts = [count_places(addresses, **settings) for addresses in origins]
            assert counts == [places] * 3, (settings, counts)


def a_server_needs_48_mb():
    for memory in ["16M", "24M", "47M"]:
        assert has_too_little_memory(STET_MEMORY=memory), memory

    with running_server(STET_MEMORY="48M"):
        those_that_fit_get_in_and_finish(clients=40, places=1, height=16)


with running_server(STET_MEMORY="64M"):
    a_client_that_is_told_busy_finishes_sending_and_holds_no_place()

with running_server(STET_MEMORY="64M"):
    a_silent_client_loses_its_place_after_five_seconds()

with running_server(STET_MEMORY="48M") as server:
    a_crowd_that_is_told_busy_costs_neither_a_client_nor_a_shutdown(server)

a_server_needs_48_mb()
memory_alone_decides_how_many_get_in()

with running_server(STET_CORES="4", STET_MEMORY="192M"):
    those_that_fit_get_in_and_finish(clients=40, places=4, height=16)

with running_server(STET_CORES="4", STET_MEMORY="96M"):
    those_that_fit_get_in_and_finish(clients=40, places=2, height=5)

with running_server(STET_CORES="16", STET_MEMORY="768M"):
    those_that_fit_get_in_and_finish(clients=120, places=16, height=16)
