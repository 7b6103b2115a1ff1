#!/usr/bin/env python3
"""Runs the built server with less memory than `--page-mib`. A simulated one has no limit."""
import contextlib
import sys
from concurrent.futures import ThreadPoolExecutor

sys.dont_write_bytecode = True
from harness import Caller, serving
from printer import Job

A4 = "sheet width=4960 height=7016 scale=1 band_rows=64 bands=110"


def each_of_a_crowd_prints_or_is_told_busy(*options):
    with serving(*options, STET_MEMORY="128M") as (_, address), ThreadPoolExecutor(36) as pool:
        fields = dict(kind="noise", link=10_000_000, memory=3_000_000, row_ns=3_000_000)
        jobs = list(pool.map(lambda _: Job(address, **fields), range(36)))
    assert {job.lines[-1] for job in jobs} == {"done", "refused reason=busy"}
    assert not any(job.late for job in jobs)


def a_page_that_could_never_fit_is_told_busy():
    with serving(STET_MEMORY="64M") as (_, address), Caller(address) as caller:
        caller.describe(link=10**9, memory=10**7)
        assert caller.ask_for_page(kind="noise", width=16_384, height=20_480) == "refused reason=busy"
        caller.describe()
        assert caller.ask_for_page() == f"{A4} lead=54"


def ample_memory_admits_all_that_page_mib_does():
    with serving(STET_MEMORY="2200M") as (_, address), contextlib.ExitStack() as stack:
        for _ in range(36):  # as many as fit in one address's half
            caller = stack.enter_context(Caller(address))
            caller.describe()
            assert caller.ask_for_page(kind="blank") == f"{A4} lead=1"
    with serving("--page-mib", "1", STET_MEMORY="2G") as (_, address), Caller(address) as caller:
        caller.describe()
        assert caller.ask_for_page() == f"{A4} lead=54"


ample_memory_admits_all_that_page_mib_does()
a_page_that_could_never_fit_is_told_busy()
with ThreadPoolExecutor(2) as threads:
    list(threads.map(lambda options: each_of_a_crowd_prints_or_is_told_busy(*options), [[], ["--page-mib", "4096"]]))
