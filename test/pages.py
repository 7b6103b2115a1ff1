#!/usr/bin/env python3
"""Prints pages from the built server on the pretend printer, which has a decoder of its own."""
import sys
from concurrent.futures import ThreadPoolExecutor

sys.dont_write_bytecode = True
from harness import A4, decoding_only, expect_clean_exit, printed, serving
from printer import ENCODINGS


def every_encoding_gives_the_same_dots(address):
    pages = set()
    for code, name in enumerate(ENCODINGS):
        job = printed(address, **decoding_only(name), width=1237, height=1754)
        assert {frame[1] for frame in job.frames} == {code}
        pages.add(job.dots())
    assert len(pages) == 1 and any(pages.pop())


def the_readmes_examples(address, pool):
    examples = [{}, dict(memory=300_000), dict(memory=300_000, mixed=1)]
    full, reduced, mixed = pool.map(lambda fields: printed(address, **fields), examples)
    assert full.lines[1] == f"{A4} lead=54"
    assert reduced.lines[1] == "notice reduced scale=2 reason=link"
    assert mixed.lines[1] == "notice mixed light=1 heavy=2 heavy_bands=28 reason=link"


with serving() as (server, server_address), ThreadPoolExecutor(3) as threads:
    every_encoding_gives_the_same_dots(server_address)
    the_readmes_examples(server_address, threads)
    expect_clean_exit(server)
