#!/usr/bin/env python3
"""Runs the built server with little memory, since a simulated one has no limit. However it runs
short, each page has to end in `done` or `busy`, on a connection that's still open."""
import contextlib
import random
import sys
import time
from concurrent.futures import ThreadPoolExecutor, wait

sys.dont_write_bytecode = True
from harness import A4, INSTANT, Caller, expect_clean_exit, serving, side_by_side
from printer import HEADER, Job, numbers_in


def each_of_a_crowd_prints_or_is_told_busy(*options):
    with serving(*options, STET_MEMORY="128M") as (_, address), ThreadPoolExecutor(36) as pool:
        fields = dict(kind="noise", link=10_000_000, memory=3_000_000, row_ns=3_000_000)
        jobs = list(pool.map(lambda _: Job(address, **fields), range(36)))
    assert {job.lines[-1] for job in jobs} == {"done", "refused reason=busy"}
    assert not any(job.late for job in jobs)


def a_page_that_could_never_fit_is_told_busy():
    with serving(STET_MEMORY="64M") as (_, address), Caller(address) as caller:
        caller.describe(link=10**9, memory=10**7)
        assert caller.ask_for_page(kind="noise", width=16_384, height=20_480) == "refused reason=busy"
        caller.describe()
        assert caller.ask_for_page() == f"{A4} lead=54"


def a_page_may_count_for_exactly_half_of_the_memory():
    page = dict(kind="blank", width=16_384, height=1024)
    with serving(STET_MEMORY="32M") as (_, address), Caller(address) as caller:
        caller.socket.settimeout(20)  # which is less than a page waits for room
        caller.describe(memory=10**7, band_rows=609)
        assert caller.ask_for_page(**page) == "refused reason=busy"
        caller.describe(memory=10**7, band_rows=608)
        assert caller.ask_for_page(**page) == "sheet width=16384 height=1024 scale=1 band_rows=608 bands=2 lead=1"


def ample_memory_admits_all_that_page_mib_does():
    with serving(STET_MEMORY="2200M") as (_, address), contextlib.ExitStack() as stack:
        for _ in range(36):  # as many as fit in one address's half
            caller = stack.enter_context(Caller(address))
            caller.describe()
            assert caller.ask_for_page(kind="blank") == f"{A4} lead=1"
    with serving("--page-mib", "1", STET_MEMORY="2G") as (_, address), Caller(address) as caller:
        caller.describe()
        assert caller.ask_for_page() == f"{A4} lead=54"


def take_sheet(caller, line):
    """Reports each band as it comes, after a pause in which the server has to hold them all."""
    time.sleep(0.1)
    sheet = numbers_in(line)
    for band in range(sheet["bands"]):
        _, _, number, _, _, size = HEADER.unpack(caller.input.read(HEADER.size))
        assert number == band and len(caller.input.read(size + 4)) == size + 4
        caller.socket.sendall(f"got {band}\nfreed {band}\n".encode())
        if band + 1 == sheet["lead"]:
            assert caller.read_line() == "start"
    return caller.read_line()


def outcome_of(address, source, figures, page):
    with Caller(address, source) as caller:
        caller.describe(**figures)
        line = caller.ask_for_page(**page)
        if line.startswith("notice "):
            line = caller.read_line()
        if line.startswith("sheet "):
            line = take_sheet(caller, line)
        assert line in ("done", "refused reason=busy"), (line, figures, page)
        caller.describe()
        return line


def drawn_job(draw, mib):
    """A page's dots take up to a quarter of the memory. Tall bands take the most to encode."""
    width = draw.choice([800, 4960, 16_384])
    height = min(max((mib << 20) // draw.choice([4, 7, 13, 26, 100]) // (width // 8), 1), 20_480)
    figures = INSTANT | dict(memory=10**9, band_rows=draw.choice([8, 64, 1024, 1024]))
    if draw.random() < 0.3:
        figures |= dict(mixed=1, memory=figures["band_rows"] * width // 8 * 5 // 2)
    page = dict(kind=draw.choice(["noise", "noise", "report"]), width=width, height=height)
    return f"127.0.0.{draw.randint(1, 8)}", figures, page


def crowd(mib, idle_callers=0):
    draw = random.Random(mib + idle_callers)
    with serving(STET_MEMORY=f"{mib}M") as (server, address), contextlib.ExitStack() as stack:
        for _ in range(idle_callers):
            stack.enter_context(Caller(address)).describe()
        jobs = [drawn_job(draw, mib) for _ in range(40)]
        with ThreadPoolExecutor(len(jobs)) as pool:
            assert "done" in list(pool.map(lambda job: outcome_of(address, *job), jobs))
        expect_clean_exit(server)


def drawn_crowds_print_or_are_told_busy():
    for limit in 16, 24, 32, 64:
        crowd(limit)
    crowd(16, idle_callers=350)  # That's nearly as many as the listener takes.


def crowded_out(callers_stay_s):
    """The page fits by itself, and the other callers' connections take the rest of the memory.
    Returns how it ended, and after how long."""
    with serving(STET_MEMORY="16M") as (_, address), ThreadPoolExecutor(1) as pool:
        with contextlib.ExitStack() as stack:
            for _ in range(400):
                caller = stack.enter_context(Caller(address))
                caller.describe()
                caller.socket.sendall(b"printer".ljust(900))
            asked_at = time.monotonic()
            job = pool.submit(outcome_of, address, "127.0.0.1", INSTANT | dict(memory=10**9, band_rows=1),
                              dict(kind="noise", width=16_384, height=1250))
            wait([job], 1)
            smaller = dict(kind="noise", width=800, height=800)
            assert outcome_of(address, "127.0.0.1", INSTANT, smaller) == "done"
            assert time.monotonic() - asked_at < 20, "it kept a smaller page waiting"
            wait([job], callers_stay_s)
        return job.result(), time.monotonic() - asked_at


def a_page_that_is_crowded_out_waits_as_usual():
    assert crowded_out(callers_stay_s=2)[0] == "done"
    outcome, seconds = crowded_out(callers_stay_s=50)
    assert seconds < 40 and (outcome == "done" or seconds >= 30), (outcome, seconds)


side_by_side(
    each_of_a_crowd_prints_or_is_told_busy,
    lambda: each_of_a_crowd_prints_or_is_told_busy("--page-mib", "4096"),
    a_page_that_could_never_fit_is_told_busy,
    a_page_may_count_for_exactly_half_of_the_memory,
    ample_memory_admits_all_that_page_mib_does,
    drawn_crowds_print_or_are_told_busy,
    a_page_that_is_crowded_out_waits_as_usual,
)
