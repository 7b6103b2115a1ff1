#!/usr/bin/env python3
"""Sends real signals to the built server, while a sheet that takes 49 s is moving."""
import signal
import sys
import threading
import time
from concurrent.futures import ThreadPoolExecutor

sys.dont_write_bytecode = True
from harness import Caller, serving, side_by_side
from printer import Job


def moving_photo(address):
    """Returns the job's future, once its sheet has started."""
    has_started = threading.Event()

    class Photo(Job):
        def receive_line(self, line):
            super().receive_line(line)
            if line == "start":
                has_started.set()

    job = ThreadPoolExecutor(1).submit(Photo, address, kind="photo", row_ns=7_000_000)
    assert has_started.wait(30)
    return job


def expect_other_callers_closed(server, address, kind):
    """Sends the signal, and returns when it did."""
    with Caller(address) as idle, Caller(address) as silent:
        idle.describe()
        silent.describe(link=1)
        line = silent.ask_for_page(kind="blank", width=80, height=640, seed=0)
        assert line == "sheet width=80 height=640 scale=1 band_rows=64 bands=10 lead=10", line
        server.send_signal(kind)
        signaled_at = time.monotonic()
        for caller in idle, silent:
            rest = caller.input.read()
            assert rest.endswith(b"error shutting down\n") and b"start\n" not in rest, rest
        assert time.monotonic() - signaled_at < 30
        return signaled_at


def a_moving_sheet_is_finished(kind):
    with serving() as (server, address):
        moving = moving_photo(address)
        time.sleep(1)
        expect_other_callers_closed(server, address, kind)
        job = moving.result()
        assert job.lines[-2:] == ["start", "done"], job.lines
        assert (len(job.frames), job.late) == (110, 0), (len(job.frames), job.late)
        assert server.wait(5) == 0


def other_callers_hold_it_up_for_under_30_s():
    with serving() as (server, address):
        signaled_at = expect_other_callers_closed(server, address, signal.SIGTERM)
        assert server.wait(signaled_at + 30 - time.monotonic()) == 0


def a_second_sigint_ends_it_at_once():
    with serving() as (server, address):
        moving = moving_photo(address)
        server.send_signal(signal.SIGINT)
        time.sleep(1)
        assert server.poll() is None
        server.send_signal(signal.SIGINT)
        assert server.wait(2) == -signal.SIGINT
        assert isinstance(moving.exception(), ConnectionError)


def sighup_ends_it_at_once():
    with serving() as (server, address):
        moving = moving_photo(address)
        server.send_signal(signal.SIGHUP)
        assert server.wait(2) == -signal.SIGHUP
        assert isinstance(moving.exception(), ConnectionError)


signal.signal(signal.SIGHUP, signal.SIG_DFL)  # Under nohup, the servers would ignore it too.
side_by_side(
    lambda: a_moving_sheet_is_finished(signal.SIGTERM),
    lambda: a_moving_sheet_is_finished(signal.SIGINT),
    other_callers_hold_it_up_for_under_30_s,
    a_second_sigint_ends_it_at_once,
    sighup_ends_it_at_once,
)
