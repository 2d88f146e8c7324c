#!/usr/bin/env python3
"""Tries the built server on real sockets, with the largest requests and with many clients.

Tests of full servers are in places.py. Tests of behavior, races and failures are in src/scenes/.
"""
import select
import socket
import time
from concurrent.futures import ThreadPoolExecutor
from contextlib import ExitStack, suppress

from common import (
    COLOR, PORT, connect, expect_reply, listen_at, read_to_end, refuses_to_start, running_server,
    send_rows, send_solid, solid_reply, solid_rows,
)


def has_input(connection):
    return bool(select.select([connection], [], [], 0)[0])


def shrink_solid(width, height, color, sizes, suffix=""):
    """Checks that every promised row comes back in order and in that color. Returns the promise."""
    with connect() as connection, connection.makefile("rb") as replies, ThreadPoolExecutor() as pool:
        connection.sendall(f"shrink {width}x{height}{suffix} {sizes}\n".encode())
        status, *promise = replies.readline().decode().split()
        assert status == "ok", (status, promise)
        sending = pool.submit(send_rows, connection, color * width, height)

        promised = {}
        for version in promise:
            label, dimensions = version.split("=")
            promised[label] = [int(side) for side in dimensions.split("x")]

        received = dict.fromkeys(promised, 0)
        while (line := replies.readline().decode()) != "done\n":
            assert line.startswith("row "), line
            _, label, index, size = line.split()
            assert int(index) == received[label], line
            assert replies.read(int(size)) == color * promised[label][0], line
            received[label] += 1

        sending.result()
        assert received == {label: rows for label, (_, rows) in promised.items()}
        return " ".join(promise)


def a_scan_far_larger_than_a_connection_may_hold():
    sizes = "page=fit:1600x1600 list=fit:200x200 tile=fill:64x64"
    promise = shrink_solid(12000, 9000, b"\xfe\x01\x80\x03", sizes)
    assert promise == "page=1600x1200 list=200x150 tile=64x64"


def the_widest_image_in_the_most_and_the_widest_sizes():
    sizes = " ".join(f"v{i}=fit:3125x9" for i in range(32))
    promise = shrink_solid(1_000_000, 4, b"\xff\xff\xff\xff", sizes)
    assert promise == " ".join(f"v{i}=3125x1" for i in range(32))
    assert shrink_solid(1_000_000, 30, b"\x09\x08\x07\x00", "v=fit:100000x9") == "v=100000x3"


def the_widest_16_bit_image():
    assert shrink_solid(1_000_000, 20, b"\xff" * 8, "a=fit:100000x2", ":rgba16") == "a=100000x2"


def the_tallest_image():
    sizes = "same=fit:1x1000000 dot=fit:1x1"
    assert shrink_solid(1, 1_000_000, b"\x01\x02\x03\x04", sizes) == "same=1x1000000 dot=1x1"


def one_pixel_on_the_tallest_tile_and_on_one_of_400_mb():
    assert shrink_solid(1, 1, b"\x01\x02\x03\x04", "a=pad:1x1000000") == "a=1x1000000"
    assert shrink_solid(1, 1, b"RRGGBBAA", "a=pad:100000x500", ":rgba16") == "a=100000x500"


def many_clients_beside_one_that_never_reads():
    with connect() as stuck, ThreadPoolExecutor(16) as pool:
        stuck.sendall(b"shrink 1000x1000000 v=fit:1000x1000000\n")
        stuck.settimeout(1)
        try:
            send_rows(stuck, bytes(4000), 100_000)
            raise AssertionError("the server took in rows that it couldn't send back")
        except socket.timeout:
            pass

        def client(n):
            return shrink_solid(640, 480, bytes([n, 255 - n, 7, 200]), "v=fill:50x50")

        assert list(pool.map(client, range(100))) == ["v=50x50"] * 100


def an_image_that_ends_in_the_middle_of_a_large_row():
    with connect() as connection, connection.makefile("rb") as replies:
        connection.sendall(b"shrink 1000000x1 v=fit:1x1\n" + bytes(3_999_999))
        connection.shutdown(socket.SHUT_WR)
        assert replies.read() == b"ok v=1x1\nerror truncated the image ended before its last row\n"


def a_client_sends_its_whole_image_before_it_reads():
    with connect() as connection:
        send_solid(connection, 4000, 3000, "a=fit:400x400")
        assert len(solid_reply(400, 300)) == 484_408
        expect_reply(connection, solid_reply(400, 300))


def a_client_sends_a_gray_page_before_it_reads():
    with connect() as connection:
        connection.sendall(b"shrink 4960x7016:gray8 page=fit:1200x1200 tile=fill:128x128,as=rgb8\n")
        send_rows(connection, bytes([200]) * 4960, 7016)
        connection.shutdown(socket.SHUT_WR)
        reply = read_to_end(connection)

    assert len(reply) == 1_089_343
    assert reply.startswith(b"ok page=848x1200 tile=128x128\n") and reply.endswith(b"done\n")
    for label, height, size in [(b"page", 1200, 848), (b"tile", 128, 384)]:
        at = 0
        for y in range(height):
            at = reply.index(b"row %s %d %d\n" % (label, y, size) + bytes([200]) * size, at)


def a_client_sends_a_page_for_a_tile_before_it_reads():
    with connect() as connection:
        connection.sendall(b"shrink 4960x7016:gray8 tile=pad:200x200,on=000000\n")
        send_rows(connection, bytes([200]) * 4960, 7016)
        row = bytes(29) + bytes([200]) * 141 + bytes(30)
        rows = b"".join(b"row tile %d 200\n" % y + row for y in range(200))
        expect_reply(connection, b"ok tile=200x200\n" + rows + b"done\n")


def a_late_reader_gets_the_same_bytes_as_one_that_keeps_up():
    def send_and_close(connection):
        send_solid(connection, 8000, 6000, "page=fit:800x800 list=fit:200x200 tile=fill:128x128")
        connection.shutdown(socket.SHUT_WR)

    with connect() as late, connect() as prompt, ThreadPoolExecutor() as pool:
        pool.submit(send_and_close, prompt)
        prompt_reply = pool.submit(read_to_end, prompt)
        send_and_close(late)
        reply = read_to_end(late)
        assert reply.startswith(b"ok page=800x600 list=200x150 tile=128x128\n"), reply[:80]
        assert len(reply) == 2_120_779 and reply == prompt_reply.result()


def a_late_reader_with_a_small_buffer_closes_its_sending_side():
    with connect(has_small_buffer=True) as connection:
        send_solid(connection, 6000, 6000, "a=fit:1000x1000")
        connection.shutdown(socket.SHUT_WR)
        reply = read_to_end(connection)
        assert len(reply) == 4_014_910 and reply == solid_reply(1000, 1000)


def a_refusal_comes_after_the_replies_to_earlier_images():
    with connect() as connection:
        for _ in range(2):
            send_solid(connection, 4000, 3000, "a=fit:800x800")
        connection.sendall(b"shrink 1x1 a=zoom:1x1\n")
        reply = solid_reply(800, 600)
        assert len(reply) == 1_928_908
        refusal = b"error bad_mode the mode is fit, fill or pad\n"
        assert read_to_end(connection) == 2 * reply + refusal


def a_client_pauses_its_sending_to_catch_up():
    with connect() as connection:
        send_solid(connection, 4000, 3000, "a=fit:800x800", rows=1500)
        expect_reply(connection, b"ok a=800x600\n" + solid_rows("a", 800, range(300)))
        send_rows(connection, COLOR * 4000, 1500)
        expect_reply(connection, solid_rows("a", 800, range(300, 600)) + b"done\n")


def a_late_reader_of_half_an_image_gets_its_rows_before_truncated():
    with connect() as connection:
        send_solid(connection, 4000, 3000, "a=fit:800x800", rows=1500)
        connection.shutdown(socket.SHUT_WR)
        truncated = b"error truncated the image ended before its last row\n"
        rows = solid_rows("a", 800, range(300))
        assert read_to_end(connection) == b"ok a=800x600\n" + rows + truncated


def a_client_that_is_owed_over_4_mib_starts_to_read_while_it_sends():
    with connect() as connection, connection.makefile("rb") as replies, ThreadPoolExecutor() as pool:
        pool.submit(send_solid, connection, 4000, 3000, "a=fit:2000x2000")
        time.sleep(5)
        assert replies.read(12_022_910) == solid_reply(2000, 1500)


TINY_IMAGE = b"shrink 1x1 v=fit:1x1\nRGBA"
TINY_REPLY = b"ok v=1x1\nrow v 0 4\nRGBAdone\n"

# With this many sizes the server is far slower than its client, and it has little to send.
DOTS = " ".join(f"v{i}=fit:1x1" for i in range(32))
PROMISED_DOTS = " ".join(f"v{i}=1x1" for i in range(32))


def a_client_that_never_makes_the_server_wait_gets_its_row():
    with connect() as connection:
        # Replies are held back at first, because more input has already arrived.
        megabyte = bytes(1 << 20)
        connection.sendall(TINY_IMAGE + f"shrink 1000x1000000 {DOTS}\n".encode() + megabyte)

        # This is twice what the sockets' buffers can hold.
        for _ in range(80):
            if has_input(connection):
                return expect_reply(connection, TINY_REPLY + f"ok {PROMISED_DOTS}\n".encode())
            connection.sendall(megabyte)
        raise AssertionError("a finished row was held back")


def longest_wait_beside_a_heavy_row():
    """Returns the longest that a tiny image took, as a share of the time that a heavy row takes."""
    with connect() as heavy, connect() as light, ThreadPoolExecutor() as pool:

        def time_a_tiny_image():
            began = time.monotonic()
            light.sendall(TINY_IMAGE)
            expect_reply(light, TINY_REPLY)
            return time.monotonic() - began

        time_a_tiny_image()  # A new client may be kept in line while the server is loaded.
        heavy.sendall(f"shrink 1000000x2 {DOTS}\n".encode())
        expect_reply(heavy, f"ok {PROMISED_DOTS}\n".encode())

        # The first row finishes nothing, so there's no send to let another client run.
        pool.submit(heavy.sendall, bytes(8_000_000))
        waits = [time_a_tiny_image()]
        while not has_input(heavy):
            waits.append(time_a_tiny_image())

        began = time.monotonic()
        rows = b"".join(f"row v{i} 0 4\n".encode() + bytes(4) for i in range(32))
        expect_reply(heavy, rows + b"done\n")
        return max(waits) / (time.monotonic() - began)


def a_heavy_row_does_not_hold_up_another_client():
    # It's about 1/10, and 1 if the server doesn't yield. On a busy machine, the listener may keep
    # the tiny image in line for a moment, which spoils that try.
    assert any(longest_wait_beside_a_heavy_row() < 1 / 3 for _ in range(30))


SHUTTING_DOWN = b"error shutting_down the server is stopping, so try again later\n"


def read_to_end_or_reset(connection):
    replies = bytearray()
    with suppress(ConnectionResetError):
        while piece := connection.recv(1 << 16):
            replies += piece
    return replies


def is_told_of_the_shutdown(connection):
    """Reads the rows of a version that's one pixel wide, to the end. Returns false for a reset."""
    replies = read_to_end_or_reset(connection)
    rows = b"".join(b"row edge %d 4\n\0\0\0\0" % y for y in range(replies.count(b"row ") + 1))
    assert rows.startswith(replies.removesuffix(SHUTTING_DOWN)), replies[-200:]
    return replies.endswith(b"\0\0\0\0" + SHUTTING_DOWN)


def clients_whose_rows_are_being_shrunk_are_told_of_a_shutdown(server):
    # Each source row finishes a row of `edge`, and then the server is busy with the dots.
    dots = DOTS.split(maxsplit=1)[1]
    promised_dots = PROMISED_DOTS.split(maxsplit=1)[1]
    with ExitStack() as stack, ThreadPoolExecutor(24) as pool:
        clients = [stack.enter_context(connect()) for _ in range(12)]
        for client in clients:
            client.sendall(f"shrink 10000x1000000 edge=fill:1x1000000 {dots}\n".encode())
            expect_reply(client, f"ok edge=1x1000000 {promised_dots}\n".encode())

        for client in clients:
            pool.submit(send_rows, client, bytes(40_000), 1_000_000)

        endings = pool.map(is_told_of_the_shutdown, clients)
        server.terminate()
        server.wait()

        # Once time is up, the runtime stops a task that computes for a millisecond, which resets
        # its client. That's rare with rows of this width, unless the machine is busy.
        told = sum(endings)
        assert told >= 8, f"only {told} of 12 clients were told"


def ask_for_the_largest_margin_and_shut_down(server):
    def read_margin(replies):
        """Returns what follows the last whole row."""
        row, y = b"RRGGBBAA" * 100_000, 0
        while (line := replies.readline()) == b"row a %d 800000\n" % y:
            assert replies.read(800_000) == row
            y += 1
        return line + replies.read()

    with connect() as heavy, heavy.makefile("rb") as replies, ThreadPoolExecutor() as pool:
        heavy.sendall(b"shrink 1x1:rgba16 a=pad:100000x1000000\nRRGGBBAA")  # That's 800 GB.
        assert replies.readline() == b"ok a=100000x1000000\n"
        ending = pool.submit(read_margin, replies)
        try:
            with connect() as light:
                for _ in range(20):
                    light.sendall(TINY_IMAGE)
                    expect_reply(light, TINY_REPLY)
        finally:
            server.terminate()

        assert ending.result() == SHUTTING_DOWN
    server.wait()


def the_largest_margin_holds_up_neither_a_client_nor_a_shutdown():
    # Once time is up, the runtime stops a task that computes for a millisecond, which resets its
    # client. On a busy machine one of these rows can take that long, which spoils that try.
    for _ in range(5):
        with running_server(STET_CORES="1") as server, suppress(ConnectionResetError):
            return ask_for_the_largest_margin_and_shut_down(server)
    raise AssertionError("the client was reset every time")


def is_told_while_behind_and_still_sending(server):
    """The client's rows are few enough to wait in the network's buffers."""

    def trickle(connection):
        for _ in range(400):
            connection.sendall(COLOR)
            time.sleep(0.01)

    with connect(has_small_buffer=True) as connection, ThreadPoolExecutor() as pool:
        send_solid(connection, 1000, 1000, "a=fit:1000x1000", rows=10)
        expect_reply(connection, b"ok a=1000x1000\n")
        pool.submit(trickle, connection)
        began = time.monotonic()
        server.terminate()

        time.sleep(3.5)  # The image's time runs out at 3.4 s.
        replies = read_to_end_or_reset(connection)
        server.wait()
        is_in_time = time.monotonic() - began < 4
        return is_in_time and replies == solid_rows("a", 1000, range(10)) + SHUTTING_DOWN


def a_client_that_is_a_little_behind_is_told_of_a_shutdown():
    # The client has 100 ms to spare, which a busy machine can take from it, spoiling that try.
    for _ in range(5):
        with running_server() as server:
            if is_told_while_behind_and_still_sending(server):
                return
    raise AssertionError("a client that was a little behind lost its rows")


def a_pause_ends_the_time_that_a_new_client_has_after_a_bad_request():
    with connect() as connection:
        connection.sendall(b"shrink 4x4 a=zoom:1x1\n")
        time.sleep(3)
        connection.sendall(b"x")  # It takes one send to find out that the server has closed.
        time.sleep(0.2)
        with suppress(BrokenPipeError, ConnectionResetError):
            connection.sendall(b"x")
            raise AssertionError("the server was still reading")


def a_server_that_cannot_listen_says_why():
    assert refuses_to_start([], 2, b"--listen is needed")
    assert refuses_to_start(["--listen", "nonsense"], 2, b"--listen has to be HOST:PORT")
    with socket.create_server(("127.0.0.1", PORT)):
        assert refuses_to_start(listen_at(PORT), 1, b"already in use")


a_server_that_cannot_listen_says_why()

with running_server():
    a_pause_ends_the_time_that_a_new_client_has_after_a_bad_request()

with running_server():
    a_scan_far_larger_than_a_connection_may_hold()
    the_widest_image_in_the_most_and_the_widest_sizes()
    the_widest_16_bit_image()
    the_tallest_image()
    one_pixel_on_the_tallest_tile_and_on_one_of_400_mb()
    many_clients_beside_one_that_never_reads()
    an_image_that_ends_in_the_middle_of_a_large_row()

with running_server():
    a_client_sends_its_whole_image_before_it_reads()
    a_client_sends_a_gray_page_before_it_reads()
    a_client_sends_a_page_for_a_tile_before_it_reads()
    a_late_reader_gets_the_same_bytes_as_one_that_keeps_up()
    a_late_reader_with_a_small_buffer_closes_its_sending_side()
    a_refusal_comes_after_the_replies_to_earlier_images()
    a_client_pauses_its_sending_to_catch_up()
    a_late_reader_of_half_an_image_gets_its_rows_before_truncated()
    a_client_that_is_owed_over_4_mib_starts_to_read_while_it_sends()

with running_server(STET_CORES="1"):
    a_client_that_never_makes_the_server_wait_gets_its_row()
    a_heavy_row_does_not_hold_up_another_client()

the_largest_margin_holds_up_neither_a_client_nor_a_shutdown()

with running_server() as server:
    clients_whose_rows_are_being_shrunk_are_told_of_a_shutdown(server)

a_client_that_is_a_little_behind_is_told_of_a_shutdown()
