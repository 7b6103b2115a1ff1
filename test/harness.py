"""What the scripts share. They run side by side, so each server takes a port of its own."""
import contextlib
import os
import socket
import subprocess
import sys
from concurrent.futures import ThreadPoolExecutor
from pathlib import Path

sys.path.insert(0, str(Path(__file__).resolve().parent.parent / "demo"))
from printer import ENCODINGS, PAGE, PRINTER, Job

# These are changes to the pretend printer's figures and page.
# No real printer is as fast as the first, so its bands are late. It's for tests that aren't about time.
INSTANT = dict(link=10**12, round_trip_ns=0, row_ns=1000, setup_ns=0, read_ns=0, raw_ns=0, runs_ns=0, changes_ns=0)
LARGEST = INSTANT | dict(kind="noise", width=16_384, height=20_480)
# This page is reduced, or mixed if that's asked for, and no scale divides its size.
RAGGED = dict(width=1001, height=1403, seed=3, band_rows=32, link=30_000, memory=24_000)

# The line for the pretend printer's own page, up to its lead.
A4 = "sheet width=4960 height=7016 scale=1 band_rows=64 bands=110"


def decoding_only(encoding):
    """The figures of a printer that's too slow at the other encodings."""
    return INSTANT | {f"{other}_ns": 10**6 for other in ENCODINGS if other != encoding}


@contextlib.contextmanager
def serving(*options, **environment):
    """Runs the built server, and gives its process and its address."""
    command = [os.environ["PROGRAM"], "--listen", "127.0.0.1:0", *options]
    server = subprocess.Popen(command, stdout=subprocess.PIPE, env=os.environ | environment)
    try:
        line = server.stdout.readline()
        assert line.startswith(b"listening on "), line
        yield server, ("127.0.0.1", int(line.rsplit(b":", 1)[1]))
    finally:
        server.kill()


def expect_clean_exit(server):
    server.terminate()
    assert server.wait(10) == 0


def side_by_side(*tests):
    """For tests that have a server each, and spend most of their time waiting."""
    with ThreadPoolExecutor(len(tests)) as threads:
        list(threads.map(lambda test: test(), tests))


def printed(address, **fields):
    """Prints a whole page on the pretend printer, and returns its job."""
    job = Job(address, **fields)
    assert job.lines[-2:] == ["start", "done"], job.lines
    assert job.peak_memory <= job.printer["memory"]
    assert len(job.dots()) == (job.sheet["width"] + 7) // 8 * job.sheet["height"]
    return job


def words_of(fields):
    return [f"{name}={value}" for name, value in fields.items()]


def request_line(command, fields):
    return f"{command} {' '.join(words_of(fields))}\n".encode()


class Caller(contextlib.AbstractContextManager):
    """Sends the pretend printer's requests, with any changes, but prints and reports nothing."""

    def __init__(self, address, source="127.0.0.1"):
        self.socket = socket.create_connection(address, 60, (source, 0))
        self.input = self.socket.makefile("rb")

    def __exit__(self, *_):
        self.input.close()
        self.socket.close()

    def describe(self, **fields):
        assert self.ask("printer", PRINTER | fields) == "ok"

    def ask_for_page(self, **fields):
        return self.ask("page", PAGE | fields)

    def ask(self, command, fields):
        """Returns the first line of the answer."""
        self.socket.sendall(request_line(command, fields))
        return self.read_line()

    def read_line(self):
        return self.input.readline().decode().removesuffix("\n")
