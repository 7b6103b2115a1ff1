#!/usr/bin/env python3
"""Holds what the pretend printer gets with `mixed=1` to what it gets without."""
import sys
from concurrent.futures import ThreadPoolExecutor

sys.dont_write_bytecode = True
from harness import A4, INSTANT, RAGGED, expect_clean_exit, printed, serving
from printer import Job, zoom_of


def other_pages_are_answered_as_without_mixed(address, pool):
    cases = [
        ({}, f"{A4} lead=54"),
        (dict(memory=100_000), "notice reduced scale=2 reason=memory"),
        (dict(kind="text", link=30_000, memory=131_072), "notice reduced scale=4 reason=link"),
        (dict(kind="noise", memory=300_000), "notice reduced scale=4 reason=link"),
        (dict(memory=1000), "refused reason=memory"),
    ]
    jobs = [[pool.submit(Job, address, **fields, mixed=mixed) for mixed in (1, 0)] for fields, _ in cases]
    for (_, answer), pair in zip(cases, jobs):
        asked, unasked = (job.result() for job in pair)
        assert asked.lines[1] == answer, asked.lines
        assert (asked.lines, asked.frames) == (unasked.lines, unasked.frames)


def rows_of(dots, width):
    """Returns each row as a string of bits, with its padding."""
    size = (width + 7) // 8
    return ["".join(f"{byte:08b}" for byte in dots[at:at + size]) for at in range(0, len(dots), size)]


def expect_mixed_picture(address, zoom, **fields):
    """The page has to be mixed, with its light bands in full and its heavy ones as without `mixed`."""
    mixed, reduced = printed(address, **fields, mixed=1), printed(address, **fields)
    full = printed(address, **fields | dict(memory=10**7))
    assert (mixed.sheet["scale"], reduced.sheet["scale"], full.sheet["scale"]) == (1, zoom, 1)
    assert {zoom_of(frame) for frame in mixed.frames} == {1, zoom}

    width = fields["width"]
    expected, coarse = rows_of(full.dots(), width), rows_of(reduced.dots(), reduced.sheet["width"])
    for y in range(fields["height"]):
        if zoom_of(mixed.frames[y // fields["band_rows"]]) > 1:
            expected[y] = "".join(coarse[y // zoom][x // zoom] for x in range(width)) + "0" * (-width % 8)
    assert rows_of(mixed.dots(), width) == expected
    return mixed


def heavy_bands_are_enlarged_and_cut_off_at_the_edges(address):
    expect_mixed_picture(address, 2, **RAGGED)
    # The last band of these is heavy, and has one row at any scale.
    for fields in (dict(width=1, height=385, band_rows=32, memory=224, link=300_000),
                   dict(width=9, height=257, band_rows=8, memory=382, link=10**6)):
        assert zoom_of(expect_mixed_picture(address, 4, **INSTANT | fields, kind="photo").frames[-1]) == 4


with serving() as (server, server_address), ThreadPoolExecutor(10) as threads:
    other_pages_are_answered_as_without_mixed(server_address, threads)
    heavy_bands_are_enlarged_and_cut_off_at_the_edges(server_address)
    expect_clean_exit(server)
