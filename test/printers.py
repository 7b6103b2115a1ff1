#!/usr/bin/env python3
"""Runs the built server against the demo's printer, for what a simulation can't show: real
sockets and time, a second decoder, the largest pages and many callers."""
import contextlib
import socket
import sys
import time
from concurrent.futures import ThreadPoolExecutor

sys.dont_write_bytecode = True
from harness import A4, INSTANT, LARGEST, RAGGED, decoding_only, expect_clean_exit, printed, request_line, serving
from printer import ENCODINGS, Job, zoom_of


def every_encoding_gives_the_same_dots(address):
    pages = set()
    for code, name in enumerate(ENCODINGS):
        job = printed(address, **decoding_only(name), width=1237, height=1754)
        assert {frame[1] for frame in job.frames} == {code}
        pages.add(job.dots())
    assert len(pages) == 1 and any(pages.pop())


def the_readmes_examples(address, pool):
    examples = [{}, dict(memory=300_000), dict(memory=300_000, mixed=1)]
    full, reduced, mixed = pool.map(lambda fields: printed(address, **fields), examples)
    assert full.lines[1] == f"{A4} lead=54"
    assert reduced.lines[1] == "notice reduced scale=2 reason=link"
    assert mixed.lines[1] == "notice mixed light=1 heavy=2 heavy_bands=28 reason=link"


def other_pages_are_answered_as_without_mixed(address, pool):
    cases = [
        ({}, f"{A4} lead=54"),
        (dict(memory=100_000), "notice reduced scale=2 reason=memory"),
        (dict(kind="text", link=30_000, memory=131_072), "notice reduced scale=4 reason=link"),
        (dict(kind="noise", memory=300_000), "notice reduced scale=4 reason=link"),
        (dict(memory=1000), "refused reason=memory"),
    ]
    jobs = [[pool.submit(Job, address, **fields, mixed=mixed) for mixed in (1, 0)] for fields, _ in cases]
    for (_, answer), pair in zip(cases, jobs):
        asked, unasked = (job.result() for job in pair)
        assert asked.lines[1] == answer, asked.lines
        assert (asked.lines, asked.frames) == (unasked.lines, unasked.frames)


def spare_bands_change_only_the_lead(address, pool):
    leads = {0: 54, 4: 58, 20_480: 67}  # A lead of 68 would take 1,016,082 bytes.
    unasked = printed(address)
    for lead, asked in zip(leads.values(), pool.map(lambda spare: printed(address, spare=spare), leads)):
        assert asked.lines == [line.replace("lead=54", f"lead={lead}") for line in unasked.lines], asked.lines
        assert asked.frames == unasked.frames


def the_largest_page_may_all_come_before_the_start(address):
    job = printed(address, **LARGEST, band_rows=1, memory=10**12, spare=20_480)
    assert job.sheet["lead"] == len(job.frames) == 20_480 and job.arrived_at[-1] <= job.started_at


def rows_of(dots, width):
    """Returns each row as a string of bits, with its padding."""
    size = (width + 7) // 8
    return ["".join(f"{byte:08b}" for byte in dots[at:at + size]) for at in range(0, len(dots), size)]


def expect_mixed_picture(address, zoom, **fields):
    """The page has to be mixed, with its light bands in full and its heavy ones as without `mixed`."""
    mixed, reduced = printed(address, **fields, mixed=1), printed(address, **fields)
    full = printed(address, **fields | dict(memory=10**7))
    assert (mixed.sheet["scale"], reduced.sheet["scale"], full.sheet["scale"]) == (1, zoom, 1)
    assert {zoom_of(frame) for frame in mixed.frames} == {1, zoom}

    width = fields["width"]
    expected, coarse = rows_of(full.dots(), width), rows_of(reduced.dots(), reduced.sheet["width"])
    for y in range(fields["height"]):
        if zoom_of(mixed.frames[y // fields["band_rows"]]) > 1:
            expected[y] = "".join(coarse[y // zoom][x // zoom] for x in range(width)) + "0" * (-width % 8)
    assert rows_of(mixed.dots(), width) == expected
    return mixed


def heavy_bands_are_enlarged_and_cut_off_at_the_edges(address):
    expect_mixed_picture(address, 2, **RAGGED)
    # The last band of these is heavy, and has one row at any scale.
    for fields in (dict(width=1, height=385, band_rows=32, memory=224, link=300_000),
                   dict(width=9, height=257, band_rows=8, memory=382, link=10**6)):
        assert zoom_of(expect_mixed_picture(address, 4, **INSTANT | fields, kind="photo").frames[-1]) == 4


def the_largest_pages_leave_a_moving_sheet_on_time(address, pool):
    # This prints for six seconds, and holds less than a second and a half of bands.
    moving = pool.submit(printed, address, kind="noise", width=800, height=600, band_rows=10, row_ns=10**7,
                         memory=16_000, round_trip_ns=10**9)
    time.sleep(0.5)
    most_bands = pool.submit(printed, address, **LARGEST, band_rows=1, memory=10**12)
    largest_bands = pool.submit(printed, address, **LARGEST, band_rows=1024, memory=7_000_000)
    mixed = pool.submit(printed, address, **LARGEST | dict(kind="report", link=10**9),
                        band_rows=8, memory=100_000, mixed=1)
    hopeless = Job(address, **LARGEST | dict(link=1, memory=100_000))
    assert hopeless.lines == ["ok", "refused reason=link"], hopeless.lines
    assert most_bands.result().dots() == largest_bands.result().dots()
    assert mixed.result().lines[1] == "notice mixed light=1 heavy=2 heavy_bands=640 reason=link"
    assert moving.result().sheet["scale"] == 1 and moving.result().late == 0


class FloodedJob(Job):
    """Just before its sheet starts, other callers send requests that take seconds to answer."""

    def __init__(self, address, callers, **fields):
        self.callers = callers
        super().__init__(address, **fields)

    def say(self, line):
        if line == "got 0":
            for caller in self.callers:
                caller.send(request_line("printer", self.printer) * 10_000, socket.MSG_DONTWAIT)
        super().say(line)


def a_flood_of_requests_leaves_a_moving_sheet_on_time(address):
    with contextlib.ExitStack() as stack:
        callers = [stack.enter_context(socket.create_connection(address)) for _ in range(300)]
        # A band prints in 0.4 ms, and the printer allows the server a second for its delays.
        job = FloodedJob(address, callers, kind="blank", band_rows=1, row_ns=400_000, setup_ns=0, link=10**7,
                         round_trip_ns=10**9)
    assert job.lines[-2:] == ["start", "done"] and job.sheet["scale"] == 1, job.lines
    assert job.late == 0, f"{job.late} of {len(job.frames)} bands were late"


def many_printers_each_get_their_own_page(address, pool):
    pages = list(pool.map(lambda n: printed(address, **INSTANT, width=620, height=877, seed=n % 50).dots(), range(100)))
    assert pages[:50] == pages[50:] and len(set(pages)) == 50


with serving() as (server, server_address), ThreadPoolExecutor(100) as threads:
    every_encoding_gives_the_same_dots(server_address)
    the_readmes_examples(server_address, threads)
    other_pages_are_answered_as_without_mixed(server_address, threads)
    spare_bands_change_only_the_lead(server_address, threads)
    the_largest_page_may_all_come_before_the_start(server_address)
    heavy_bands_are_enlarged_and_cut_off_at_the_edges(server_address)
    the_largest_pages_leave_a_moving_sheet_on_time(server_address, threads)
    many_printers_each_get_their_own_page(server_address, threads)
    a_flood_of_requests_leaves_a_moving_sheet_on_time(server_address)
    expect_clean_exit(server)
