#!/usr/bin/env python3
"""A pretend printer. It asks for one page, prints it in real time, and saves it as a PBM file.

usage: printer.py HOST:PORT OUT.pbm [name=value ...]

Any field of the `printer` or `page` request can be given. It shares no code with the server.
"""
import re
import select
import socket
import struct
import sys
import time
import zlib
from functools import cache

# A4 at 600 dots per inch, in about three seconds.
PRINTER = dict(link=250_000, round_trip_ns=20_000_000, memory=1_000_000, band_rows=64, row_ns=450_000,
               setup_ns=200_000, read_ns=20, raw_ns=10, runs_ns=60, changes_ns=120)
PAGE = dict(kind="report", width=4960, height=7016, seed=1)
ENCODINGS = ["raw", "runs", "changes"]
HEADER = struct.Struct(">BBHHHI")
PRINTABLE = re.compile(rb"[ -~]*")
MAX_LINE = 1024


class Damaged(Exception):
    """What arrived isn't what the server sent."""


def encoding_of(frame):
    return ENCODINGS[frame[1] % 4]


def zoom_of(frame):
    """Returns the band's scale divided by the sheet's."""
    return frame[1] // 4 + 1


def numbers_in(line):
    return {name: int(number) for name, number in re.findall(r" (\w+)=(\d+)(?= |$)", line)}


def divided_up(number, divisor):
    return (number + divisor - 1) // divisor


def unpack_runs(code):
    out, at = bytearray(), 0
    while at < len(code):
        control = code[at]
        if control < 128:
            out += code[at + 1:at + control + 2]
            at += control + 2
        else:
            out += code[at + 1:at + 2] * (control - 126)
            at += 2
    return out


def line_size(unread):
    """Returns the size of the first line, or 0 if it hasn't all come. A frame that has lost its
    marker doesn't pass for one, since its second byte is a control character."""
    end = PRINTABLE.match(unread).end()
    if end == len(unread) <= MAX_LINE:
        return 0
    if not 0 < end <= MAX_LINE or unread[end] != ord("\n"):
        raise Damaged("this is neither a line nor a band")
    return end + 1


def frame_size(unread):
    """Returns the size of the first frame, or 0 if that isn't known yet. The payload has to bear
    out the size in the header, or a damaged one could leave this waiting for bytes that never come."""
    if len(unread) < HEADER.size:
        return 0
    _, form, _, rows, row_size, stated = HEADER.unpack_from(unread)
    end, left = HEADER.size, rows * row_size
    if form % 4 == ENCODINGS.index("raw"):
        end, left = end + left, 0
    while left > 0 and end < len(unread):
        control = unread[end]
        left -= control + 1 if control < 128 else control - 126
        end += control + 2 if control < 128 else 2
    if end > HEADER.size + stated or (left <= 0 and end < HEADER.size + stated):
        raise Damaged("a band's payload doesn't match its size")
    return end + 4 if left <= 0 else 0


def decode(frame):
    _, _, _, rows, row_size, _ = HEADER.unpack_from(frame)
    payload = frame[HEADER.size:-4]
    dots = payload if encoding_of(frame) == "raw" else unpack_runs(payload)
    if len(dots) != rows * row_size:
        raise ValueError("a band has the wrong size")
    if encoding_of(frame) == "changes":
        above = 0
        for at in range(0, len(dots), row_size):
            above ^= int.from_bytes(dots[at:at + row_size], "big")
            dots[at:at + row_size] = above.to_bytes(row_size, "big")
    return bytes(dots)


@cache
def widened(byte, zoom):
    return int("".join(bit * zoom for bit in f"{byte:08b}"), 2).to_bytes(zoom, "big")


def enlarge(frame, width):
    """Returns the band's dots at the sheet's scale, cut off at the sheet's width."""
    dots, zoom, row_size = decode(frame), zoom_of(frame), HEADER.unpack_from(frame)[4]
    if zoom == 1:
        return dots
    out = bytearray()
    for at in range(0, len(dots), row_size):
        row = bytearray().join(widened(byte, zoom) for byte in dots[at:at + row_size])[:(width + 7) // 8]
        row[-1] &= 0xff << (-width % 8)
        out += row * zoom
    return bytes(out)


class Job:
    """One page. Times are in nanoseconds, on the monotonic clock."""

    def __init__(self, address, **fields):
        self.printer = {name: int(fields.pop(name, value)) for name, value in PRINTER.items()}
        for name in "mixed", "spare":
            if name in fields:
                self.printer[name] = int(fields.pop(name))
        self.page = PAGE | fields
        self.lines, self.sheet, self.frames, self.arrived_at = [], {}, [], []
        self.got = self.freed = self.late = self.memory = self.peak_memory = 0
        self.link_free_at = self.decoder_free_at = 0
        self.started_at = None
        self.announced_scale = 1
        with socket.create_connection(address) as self.socket:
            self.socket.setsockopt(socket.IPPROTO_TCP, socket.TCP_NODELAY, 1)
            for command, values in ("printer", self.printer), ("page", self.page):
                self.say(" ".join([command] + [f"{name}={value}" for name, value in values.items()]))
            self.run()

    def say(self, line):
        self.socket.sendall(f"{line}\n".encode())

    def has_ended(self):
        return self.lines and self.lines[-1].startswith(("done", "refused", "error"))

    def run(self):
        unread = bytearray()
        while not self.has_ended():
            if select.select([self.socket], [], [], self.report())[0]:
                data = self.socket.recv(1 << 20)
                if not data:
                    raise ConnectionError("the server hung up")
                unread += data
                now = time.monotonic_ns()
                while not self.has_ended() and (size := self.receive(unread, now)):
                    del unread[:size]

    def receive(self, unread, now):
        """Takes in the first message and returns its size, or 0 if it hasn't all come."""
        is_frame = unread[:1] == b"\x02"
        size = frame_size(unread) if is_frame else line_size(unread)
        if not 0 < size <= len(unread):
            return 0
        transfer_ns = size * 10**9 // self.printer["link"]
        self.link_free_at = max(self.link_free_at, now) + transfer_ns
        if is_frame:
            self.receive_frame(bytes(unread[:size]))
        else:
            self.receive_line(unread[:size - 1].decode())
        return size

    def receive_line(self, line):
        self.lines.append(line)
        if line == "start":
            self.started_at = self.link_free_at
        elif line == "done" and len(self.frames) != self.sheet.get("bands"):
            raise Damaged("a band is missing")
        elif line.startswith("notice "):
            self.announced_scale = numbers_in(line).get("light" if line.startswith("notice mixed ") else "scale")
        elif line.startswith("sheet "):
            self.receive_sheet(numbers_in(line))

    def receive_sheet(self, sheet):
        """Lines have no check, so this one is held to what was asked for."""
        if self.sheet:
            raise Damaged("the page already has a sheet")
        scale = self.announced_scale
        if not scale or sheet.get("scale") != scale:
            raise Damaged("the sheet has the wrong scale")
        asked = self.page["width"], self.page["height"], self.printer["band_rows"]
        width, height, band_rows = (divided_up(int(size), scale) for size in asked)
        expected = dict(width=width, height=height, band_rows=band_rows, bands=divided_up(height, band_rows))
        if not expected.items() <= sheet.items():
            raise Damaged("the sheet has the wrong size")
        self.sheet = sheet
        self.memory = 2 * band_rows * divided_up(width, 8)

    def receive_frame(self, frame):
        if zlib.crc32(frame[:-4]) != int.from_bytes(frame[-4:], "big"):
            raise Damaged("a band failed its check")
        band = HEADER.unpack_from(frame)[2]
        if band != len(self.frames) or band >= self.sheet.get("bands", 0):
            raise Damaged(f"band {band} is out of place")
        self.frames.append(frame)
        self.arrived_at.append(self.link_free_at)
        self.memory += len(frame)
        self.peak_memory = max(self.peak_memory, self.memory)

    def report(self):
        """Sends the reports that are due, and returns the seconds until the next, if there is one."""
        now, upcoming = time.monotonic_ns(), []
        while self.got < len(self.frames):
            if self.arrived_at[self.got] > now:
                upcoming.append(self.arrived_at[self.got])
                break
            self.say(f"got {self.got}")
            self.got += 1
        while self.freed < self.got and (self.freed == 0 or self.started_at):
            band, frame = self.freed, self.frames[self.freed]
            has_buffer_at = self.due_at(band - 1) if band > 0 else 0
            decoded_at = max(self.arrived_at[band], self.decoder_free_at, has_buffer_at) + self.cost(frame)
            if decoded_at > now:
                upcoming.append(decoded_at)
                break
            self.late += band > 0 and decoded_at > self.due_at(band)
            self.decoder_free_at = decoded_at
            self.memory -= len(frame)
            self.say(f"freed {band}")
            self.freed += 1
        return (min(upcoming) - now) / 1e9 if upcoming else None

    def due_at(self, band):
        return self.started_at + band * self.sheet["band_rows"] * self.sheet["scale"] * self.printer["row_ns"]

    def cost(self, frame):
        _, _, _, rows, row_size, _ = HEADER.unpack_from(frame)
        return (self.printer["setup_ns"] + len(frame) * self.printer["read_ns"]
                + rows * row_size * self.printer[f"{encoding_of(frame)}_ns"])

    def dots(self):
        """Returns the picture at the sheet's scale. A heavy last band may reach past its end."""
        width, height = self.sheet["width"], self.sheet["height"]
        dots = b"".join(enlarge(frame, width) for frame in self.frames)
        return dots[:height * ((width + 7) // 8)] if zoom_of(self.frames[-1]) > 1 else dots


def main():
    if len(sys.argv) < 3:
        sys.exit(__doc__)
    host, port = sys.argv[1].rsplit(":", 1)
    try:
        job = Job((host, int(port)), **dict(word.split("=", 1) for word in sys.argv[3:]))
    except Damaged as damage:
        sys.exit(f"damaged: {damage}")
    print("\n".join(job.lines))
    if job.lines[-1] != "done":
        sys.exit(1)
    with open(sys.argv[2], "wb") as out:
        out.write(f"P4 {job.sheet['width']} {job.sheet['height']}\n".encode() + job.dots())
    counts = ", ".join(f"{sum(encoding_of(f) == name for f in job.frames)} {name}" for name in ENCODINGS)
    print(f"bands: {counts}; {job.late} late; memory: {job.peak_memory} of {job.printer['memory']} bytes")


if __name__ == "__main__":
    main()
