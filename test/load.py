#!/usr/bin/env python3
"""Gives the built server the largest pages and many callers, on real sockets and in real time."""
import contextlib
import socket
import sys
import time
from concurrent.futures import ThreadPoolExecutor

sys.dont_write_bytecode = True
from harness import INSTANT, LARGEST, expect_clean_exit, printed, request_line, serving
from printer import Job


def the_largest_pages_leave_a_moving_sheet_on_time(address, pool):
    # This prints for six seconds, and holds less than a second and a half of bands.
    moving = pool.submit(printed, address, kind="noise", width=800, height=600, band_rows=10, row_ns=10**7,
                         memory=16_000, round_trip_ns=10**9)
    time.sleep(0.5)
    most_bands = pool.submit(printed, address, **LARGEST, band_rows=1, memory=10**12)
    largest_bands = pool.submit(printed, address, **LARGEST, band_rows=1024, memory=7_000_000)
    mixed = pool.submit(printed, address, **LARGEST | dict(kind="report", link=10**9),
                        band_rows=8, memory=100_000, mixed=1)
    hopeless = Job(address, **LARGEST | dict(link=1, memory=100_000))
    assert hopeless.lines == ["ok", "refused reason=link"], hopeless.lines
    assert most_bands.result().dots() == largest_bands.result().dots()
    assert mixed.result().lines[1] == "notice mixed light=1 heavy=2 heavy_bands=640 reason=link"
    assert moving.result().sheet["scale"] == 1 and moving.result().late == 0


class FloodedJob(Job):
    """Just before its sheet starts, other callers send requests that take seconds to answer."""

    def __init__(self, address, callers, **fields):
        self.callers = callers
        super().__init__(address, **fields)

    def say(self, line):
        if line == "got 0":
            for caller in self.callers:
                caller.send(request_line("printer", self.printer) * 10_000, socket.MSG_DONTWAIT)
        super().say(line)


def a_flood_of_requests_leaves_a_moving_sheet_on_time(address):
    with contextlib.ExitStack() as stack:
        callers = [stack.enter_context(socket.create_connection(address)) for _ in range(300)]
        # A band prints in 0.4 ms, and the printer allows the server a second for its delays.
        job = FloodedJob(address, callers, kind="blank", band_rows=1, row_ns=400_000, setup_ns=0, link=10**7,
                         round_trip_ns=10**9)
    assert job.lines[-2:] == ["start", "done"] and job.sheet["scale"] == 1, job.lines
    assert job.late == 0, f"{job.late} of {len(job.frames)} bands were late"


def many_printers_each_get_their_own_page(address, pool):
    pages = list(pool.map(lambda n: printed(address, **INSTANT, width=620, height=877, seed=n % 50).dots(), range(100)))
    assert pages[:50] == pages[50:] and len(set(pages)) == 50


with serving() as (server, server_address), ThreadPoolExecutor(100) as threads:
    the_largest_pages_leave_a_moving_sheet_on_time(server_address, threads)
    many_printers_each_get_their_own_page(server_address, threads)
    a_flood_of_requests_leaves_a_moving_sheet_on_time(server_address)
    expect_clean_exit(server)
