#!/usr/bin/env python3
"""Has the pretend printer ask the built server for spare bands, up to all of the largest page."""
import sys
from concurrent.futures import ThreadPoolExecutor

sys.dont_write_bytecode = True
from harness import LARGEST, expect_clean_exit, printed, serving


def spare_bands_change_only_the_lead(address, pool):
    leads = {0: 54, 4: 58, 20_480: 67}  # A lead of 68 would take 1,016,082 bytes.
    unasked = printed(address)
    for lead, asked in zip(leads.values(), pool.map(lambda spare: printed(address, spare=spare), leads)):
        assert asked.lines == [line.replace("lead=54", f"lead={lead}") for line in unasked.lines], asked.lines
        assert asked.frames == unasked.frames


def the_largest_page_may_all_come_before_the_start(address):
    job = printed(address, **LARGEST, band_rows=1, memory=10**12, spare=20_480)
    assert job.sheet["lead"] == len(job.frames) == 20_480 and job.arrived_at[-1] <= job.started_at


with serving() as (server, server_address), ThreadPoolExecutor(3) as threads:
    spare_bands_change_only_the_lead(server_address, threads)
    the_largest_page_may_all_come_before_the_start(server_address)
    expect_clean_exit(server)
