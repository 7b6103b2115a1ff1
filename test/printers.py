#!/usr/bin/env python3
"""Runs the built server against the demo's printer, for what a simulation can't show: real
sockets and time, a second decoder, the largest pages and many callers."""
import contextlib
import os
import socket
import subprocess
import sys
import time
from concurrent.futures import ThreadPoolExecutor
from pathlib import Path

sys.dont_write_bytecode = True
sys.path.insert(0, str(Path(__file__).resolve().parent.parent / "demo"))
from printer import ENCODINGS, Damaged, Job, zoom_of

ADDRESS = ("127.0.0.1", int(os.environ["PORT"]))

# No real printer is this fast, so its bands are late. It's for tests that aren't about time.
INSTANT = dict(link=10**12, round_trip_ns=0, row_ns=1000, setup_ns=0, read_ns=0, raw_ns=0, runs_ns=0, changes_ns=0)
LARGEST = INSTANT | dict(kind="noise", width=16_384, height=20_480)


def printed(**fields):
    job = Job(ADDRESS, **fields)
    assert job.lines[-2:] == ["start", "done"], job.lines
    assert job.peak_memory <= job.printer["memory"]
    assert len(job.dots()) == (job.sheet["width"] + 7) // 8 * job.sheet["height"]
    return job


def every_encoding_gives_the_same_dots():
    pages = set()
    for code, name in enumerate(ENCODINGS):
        too_slow = {f"{other}_ns": 10**6 for other in ENCODINGS if other != name}
        job = printed(**INSTANT | too_slow, width=1237, height=1754)
        assert {frame[1] for frame in job.frames} == {code}
        pages.add(job.dots())
    assert len(pages) == 1 and any(pages.pop())


def replay(listener, stream):
    """Sends the stream to one printer, and then nothing more until it hangs up."""
    with listener.accept()[0] as connection, contextlib.suppress(OSError):
        connection.settimeout(10)
        connection.sendall(stream)
        while connection.recv(1024):
            pass


# A damaged byte has to be found by the frame's own tests, and not by where the frame came.
BYTE_FAULTS = ["this is neither a line nor a band", "a band's payload doesn't match its size", "a band failed its check"]


def the_printer_notices_any_damaged_byte(pool):
    with socket.create_server(("127.0.0.1", 0)) as listener:
        listener.settimeout(10)
        for name in ENCODINGS:
            fields = INSTANT | {f"{other}_ns": 10**6 for other in ENCODINGS if other != name}
            fields |= dict(kind="blank", width=32, height=2)
            job = printed(**fields)
            lines, [frame] = "".join(f"{line}\n" for line in job.lines[:2]).encode(), job.frames
            pool.submit(replay, listener, lines + frame + b"start\ndone\n")
            assert Job(listener.getsockname(), **fields).frames == [frame]
            for at, old in enumerate(frame):
                for new in {old ^ 1, old ^ 2, old ^ 0x80, ord("\n"), ord("s")} - {old}:
                    served = pool.submit(replay, listener, lines + frame[:at] + bytes([new]) + frame[at + 1:])
                    try:
                        outcome = Job(listener.getsockname(), **fields).lines
                    except (Damaged, ConnectionError) as error:
                        outcome = error
                    assert isinstance(outcome, Damaged) and str(outcome) in BYTE_FAULTS, (name, at, new, outcome)
                    served.result()


def the_printer_keeps_its_page_if_a_shutdown_follows_done(pool):
    fields = INSTANT | dict(kind="blank", width=32, height=2)
    job = printed(**fields)
    lines = [f"{line}\n".encode() for line in job.lines + ["error shutting down"]]
    with socket.create_server(("127.0.0.1", 0)) as listener:
        pool.submit(replay, listener, b"".join(lines[:2] + job.frames + lines[2:]))
        assert Job(listener.getsockname(), **fields).lines == job.lines


def the_readmes_examples(pool):
    examples = [{}, dict(memory=300_000), dict(memory=300_000, mixed=1)]
    full, reduced, mixed = pool.map(lambda fields: printed(**fields), examples)
    assert full.lines[1] == "sheet width=4960 height=7016 scale=1 band_rows=64 bands=110 lead=54"
    assert reduced.lines[1] == "notice reduced scale=2 reason=link"
    assert mixed.lines[1] == "notice mixed light=1 heavy=2 heavy_bands=28 reason=link"


def other_pages_are_answered_as_without_mixed(pool):
    cases = [
        ({}, "sheet width=4960 height=7016 scale=1 band_rows=64 bands=110 lead=54"),
        (dict(memory=100_000), "notice reduced scale=2 reason=memory"),
        (dict(kind="text", link=30_000, memory=131_072), "notice reduced scale=4 reason=link"),
        (dict(kind="noise", memory=300_000), "notice reduced scale=4 reason=link"),
        (dict(memory=1000), "refused reason=memory"),
    ]
    jobs = [[pool.submit(Job, ADDRESS, **fields, mixed=mixed) for mixed in (1, 0)] for fields, _ in cases]
    for (_, answer), pair in zip(cases, jobs):
        asked, unasked = (job.result() for job in pair)
        assert asked.lines[1] == answer, asked.lines
        assert (asked.lines, asked.frames) == (unasked.lines, unasked.frames)


def spare_bands_change_only_the_lead(pool):
    leads = {0: 54, 4: 58, 20_480: 67}  # A lead of 68 would take 1,016,082 bytes.
    unasked = printed()
    for lead, asked in zip(leads.values(), pool.map(lambda spare: printed(spare=spare), leads)):
        assert asked.lines == [line.replace("lead=54", f"lead={lead}") for line in unasked.lines], asked.lines
        assert asked.frames == unasked.frames


def the_largest_page_may_all_come_before_the_start():
    job = printed(**LARGEST, band_rows=1, memory=10**12, spare=20_480)
    assert job.sheet["lead"] == len(job.frames) == 20_480 and job.arrived_at[-1] <= job.started_at


def rows_of(dots, width):
    """Returns each row as a string of bits, with its padding."""
    size = (width + 7) // 8
    return ["".join(f"{byte:08b}" for byte in dots[at:at + size]) for at in range(0, len(dots), size)]


def expect_mixed_picture(zoom, **fields):
    """The page has to be mixed, with its light bands in full and its heavy ones as without `mixed`."""
    mixed, reduced, full = printed(**fields, mixed=1), printed(**fields), printed(**fields | dict(memory=10**7))
    assert (mixed.sheet["scale"], reduced.sheet["scale"], full.sheet["scale"]) == (1, zoom, 1)
    assert {zoom_of(frame) for frame in mixed.frames} == {1, zoom}

    width = fields["width"]
    expected, coarse = rows_of(full.dots(), width), rows_of(reduced.dots(), reduced.sheet["width"])
    for y in range(fields["height"]):
        if zoom_of(mixed.frames[y // fields["band_rows"]]) > 1:
            expected[y] = "".join(coarse[y // zoom][x // zoom] for x in range(width)) + "0" * (-width % 8)
    assert rows_of(mixed.dots(), width) == expected
    return mixed


RAGGED = dict(width=1001, height=1403, seed=3, band_rows=32, link=30_000, memory=24_000)


def heavy_bands_are_enlarged_and_cut_off_at_the_edges():
    expect_mixed_picture(2, **RAGGED)
    # The last band of these is heavy, and has one row at any scale.
    for fields in (dict(width=1, height=385, band_rows=32, memory=224, link=300_000),
                   dict(width=9, height=257, band_rows=8, memory=382, link=10**6)):
        assert zoom_of(expect_mixed_picture(4, **INSTANT | fields, kind="photo").frames[-1]) == 4


def the_printer_notices_any_damaged_byte_of_a_heavy_band():
    job = printed(**RAGGED, mixed=1)
    frames, frame = job.frames[:16], job.frames[16]
    assert zoom_of(frame) == 2
    job.frames = list(frames)  # so that this band is the next
    for at, old in enumerate(frame):
        for new in set(range(256)) - {old}:
            try:
                job.receive(frame[:at] + bytes([new]) + frame[at + 1:], 0)
            except Damaged as error:
                assert str(error) in BYTE_FAULTS, (at, new, error)
            else:
                raise AssertionError(f"byte {at} passed as {new}")
    assert job.frames == frames
    assert job.receive(frame, 0) == len(frame) and job.frames == frames + [frame]


def the_largest_pages_leave_a_moving_sheet_on_time(pool):
    # This prints for six seconds, and holds less than a second and a half of bands.
    moving = pool.submit(printed, kind="noise", width=800, height=600, band_rows=10, row_ns=10**7,
                         memory=16_000, round_trip_ns=10**9)
    time.sleep(0.5)
    most_bands = pool.submit(printed, **LARGEST, band_rows=1, memory=10**12)
    largest_bands = pool.submit(printed, **LARGEST, band_rows=1024, memory=7_000_000)
    mixed = pool.submit(printed, **LARGEST | dict(kind="report", link=10**9), band_rows=8, memory=100_000, mixed=1)
    hopeless = Job(ADDRESS, **LARGEST | dict(link=1, memory=100_000))
    assert hopeless.lines == ["ok", "refused reason=link"], hopeless.lines
    assert most_bands.result().dots() == largest_bands.result().dots()
    assert mixed.result().lines[1] == "notice mixed light=1 heavy=2 heavy_bands=640 reason=link"
    assert moving.result().sheet["scale"] == 1 and moving.result().late == 0


class FloodedJob(Job):
    """Just before its sheet starts, other callers send requests that take seconds to answer."""

    def __init__(self, callers, **fields):
        self.callers = callers
        super().__init__(ADDRESS, **fields)

    def say(self, line):
        if line == "got 0":
            request = " ".join(["printer"] + [f"{name}={value}" for name, value in self.printer.items()])
            for caller in self.callers:
                caller.send(f"{request}\n".encode() * 10_000, socket.MSG_DONTWAIT)
        super().say(line)


def a_flood_of_requests_leaves_a_moving_sheet_on_time():
    with contextlib.ExitStack() as stack:
        callers = [stack.enter_context(socket.create_connection(ADDRESS)) for _ in range(300)]
        # A band prints in 0.4 ms, and the printer allows the server a second for its delays.
        job = FloodedJob(callers, kind="blank", band_rows=1, row_ns=400_000, setup_ns=0, link=10**7,
                         round_trip_ns=10**9)
    assert job.lines[-2:] == ["start", "done"] and job.sheet["scale"] == 1, job.lines
    assert job.late == 0, f"{job.late} of {len(job.frames)} bands were late"


def many_printers_each_get_their_own_page(pool):
    pages = list(pool.map(lambda n: printed(**INSTANT, width=620, height=877, seed=n % 50).dots(), range(100)))
    assert pages[:50] == pages[50:] and len(set(pages)) == 50


server = subprocess.Popen([os.environ["PROGRAM"], "--listen", "%s:%d" % ADDRESS], stdout=subprocess.PIPE)
try:
    assert server.stdout.readline().startswith(b"listening on ")
    with ThreadPoolExecutor(100) as threads:
        every_encoding_gives_the_same_dots()
        the_printer_notices_any_damaged_byte(threads)
        the_printer_keeps_its_page_if_a_shutdown_follows_done(threads)
        the_readmes_examples(threads)
        other_pages_are_answered_as_without_mixed(threads)
        spare_bands_change_only_the_lead(threads)
        the_largest_page_may_all_come_before_the_start()
        heavy_bands_are_enlarged_and_cut_off_at_the_edges()
        the_printer_notices_any_damaged_byte_of_a_heavy_band()
        the_largest_pages_leave_a_moving_sheet_on_time(threads)
        many_printers_each_get_their_own_page(threads)
        a_flood_of_requests_leaves_a_moving_sheet_on_time()
    server.terminate()
    assert server.wait(10) == 0
finally:
    server.kill()
