#!/usr/bin/env python3
"""Records the built server's answers, and gives them to the pretend printer as a faulty relay would."""
import contextlib
import itertools
import socket
import subprocess
import sys
import zlib
from concurrent.futures import ThreadPoolExecutor
from pathlib import Path

sys.dont_write_bytecode = True
from harness import INSTANT, RAGGED, decoding_only, expect_clean_exit, printed, serving, words_of
import printer
from printer import ENCODINGS, Damaged, Job, zoom_of

SMALL = dict(kind="noise", width=80, height=8, band_rows=2, spare=9)
REDUCED = RAGGED | dict(band_rows=33)  # so that a band's rows are rounded up too
MIXED = RAGGED | dict(mixed=1)
ONE_BAND = dict(kind="blank", width=32, height=2)

# A damaged byte has to be found by the frame's own tests, and not by where the frame came.
BYTE_FAULTS = ["this is neither a line nor a band", "a band's payload doesn't match its size", "a band failed its check"]


def printout_of(job):
    return [job.sheet[name] for name in ("width", "height", "scale", "band_rows", "bands")], job.dots()


class Recording:
    """A page that was printed. `opening` is its lines before the first frame."""

    def __init__(self, address, fields):
        job = printed(address, **fields)
        self.fields, self.opening, self.frames, self.dots = fields, job.lines[:-2], job.frames, job.dots()
        self.printout = printout_of(job)

    def messages(self, order):
        return self.opening + [self.frames[band] for band in order] + ["start", "done"]


def relay(listener, messages):
    """Sends nothing after a frame until it's reported. Returns the `got` lines that came."""
    gots = []
    with listener.accept()[0] as connection, contextlib.suppress(ConnectionError):
        connection.settimeout(10)
        connection.setsockopt(socket.IPPROTO_TCP, socket.TCP_NODELAY, 1)
        reports = (line.rstrip() for line in connection.makefile() if line.startswith("got "))
        for message in messages:
            if isinstance(message, str):
                connection.sendall(f"{message}\n".encode())
            else:
                connection.sendall(message)
                if not (got := next(reports, None)):
                    break
                gots.append(got)
        gots.extend(reports)
    return gots


def relayed(messages, run):
    """Calls `run` with a relay's address, and returns its result and the number of bands it got."""
    with socket.create_server(("127.0.0.1", 0)) as listener, ThreadPoolExecutor(1) as pool:
        listener.settimeout(10)
        served = pool.submit(relay, listener, messages)
        outcome, gots = run(listener.getsockname()), served.result()
    assert gots == [f"got {band}" for band in range(len(gots))], gots
    return outcome, len(gots)


def run_job(recording, messages):
    """Returns the printout, or none if the printer found damage, and the number of bands that it got."""
    def printout(address):
        with contextlib.suppress(Damaged):
            return printout_of(Job(address, **recording.fields | dict(link=10**12)))

    return relayed(messages, printout)


def run_command(recording, messages):
    """Returns the command's result, the picture that it saved, if any, and the bands that it got."""
    picture = Path("page.pbm")
    picture.unlink(missing_ok=True)
    result, got = relayed(messages, lambda address: subprocess.run(
        [sys.executable, printer.__file__, "%s:%d" % address, picture, *words_of(recording.fields)],
        capture_output=True))
    return result, picture.read_bytes() if picture.exists() else None, got


def expect_command_prints(recording):
    result, picture, got = run_command(recording, recording.messages(range(len(recording.frames))))
    assert (result.returncode, got) == (0, len(recording.frames)) and picture.endswith(recording.dots), result


def expect_command_finds_damage(recording, messages, after_bands):
    result, picture, got = run_command(recording, messages)
    assert result.returncode != 0 and result.stderr.startswith(b"damaged: "), result
    assert (picture, got) == (None, after_bands), (messages, got)


def damage_found(address, fields):
    """Returns what the printer said was damaged, if anything."""
    try:
        Job(address, **fields)
    except Damaged as damage:
        return str(damage)


def the_printer_notices_any_damaged_byte(recording):
    [frame] = recording.frames
    job, _ = relayed(recording.messages([0]), lambda address: Job(address, **recording.fields))
    assert job.frames == [frame]
    for at, old in enumerate(frame):
        for new in {old ^ 1, old ^ 2, old ^ 0x80, ord("\n"), ord("s")} - {old}:
            messages = recording.opening + [frame[:at] + bytes([new]) + frame[at + 1:]]
            damage, got = relayed(messages, lambda address: damage_found(address, recording.fields))
            assert damage in BYTE_FAULTS and got == 0, (frame, at, new, damage)


def the_printer_notices_any_damaged_byte_of_a_heavy_band(server):
    job = printed(server, **MIXED)
    frames, frame = job.frames[:16], job.frames[16]
    assert zoom_of(frame) == 2
    job.frames = list(frames)  # so that this band is the next
    for at, old in enumerate(frame):
        for new in set(range(256)) - {old}:
            try:
                job.receive(frame[:at] + bytes([new]) + frame[at + 1:], 0)
            except Damaged as error:
                assert str(error) in BYTE_FAULTS, (at, new, error)
            else:
                raise AssertionError(f"byte {at} passed as {new}")
    assert job.frames == frames
    assert job.receive(frame, 0) == len(frame) and job.frames == frames + [frame]


def the_printer_keeps_its_page_if_a_shutdown_follows_done(recording):
    ending = "start\ndone\nerror shutting down"  # in one write, so that the printer reads it all at once
    job, _ = relayed(recording.opening + recording.frames + [ending], lambda address: Job(address, **recording.fields))
    assert job.lines == recording.opening + ["start", "done"]


def frames_out_of_order_are_damage(small):
    assert small.opening == ["ok", "sheet width=80 height=8 scale=1 band_rows=2 bands=4 lead=4"]
    expect_command_prints(small)
    for order, in_place in ([0, 2, 1, 3], 1), ([0, 1, 1, 3], 2), ([0, 2, 3], 1):
        expect_command_finds_damage(small, small.messages(order), in_place)


def edited(recording, line, old, new):
    messages = recording.messages(range(len(recording.frames)))
    assert old in messages[line]
    messages[line] = messages[line].replace(old, new)
    return messages


def a_wrong_sheet_line_is_damage(small, reduced, mixed):
    for old, new in [("scale=1", "scale=2"), ("width=80", "width=88"), ("height=8", "height=6"),
                     ("band_rows=2", "band_rows=3"), ("bands=4", "bands=5")]:
        expect_command_finds_damage(small, edited(small, 1, old, new), 0)
    assert reduced.opening[1:] == ["notice reduced scale=2 reason=link",
                                   "sheet width=501 height=702 scale=2 band_rows=17 bands=42 lead=13"]
    assert mixed.opening[1:] == ["notice mixed light=1 heavy=2 heavy_bands=12 reason=link",
                                 "sheet width=1001 height=1403 scale=1 band_rows=32 bands=44 lead=18"]
    expect_command_prints(reduced)
    expect_command_prints(mixed)
    for line in 1, 2:
        expect_command_finds_damage(reduced, edited(reduced, line, "scale=2", "scale=4"), 0)


def numbered(frame, band):
    checked = frame[:2] + band.to_bytes(2, "big") + frame[4:-4]
    return checked + zlib.crc32(checked).to_bytes(4, "big")


def expect_only_bands_in_place_taken(recording, order):
    """Every frame passes its check, even one that's numbered past the end of the sheet."""
    bands = list(range(len(recording.frames)))
    frames = [numbered(recording.frames[band % len(bands)], band) for band in order]
    in_place = sum(order[:band + 1] == bands[:band + 1] for band in bands)
    outcome = run_job(recording, recording.opening + frames + ["start", "done"])
    assert outcome == (recording.printout if order == bands else None, in_place), (order, outcome[1])


def only_the_whole_sheet_in_order_prints(small, others):
    for size in range(5):
        for order in itertools.product(range(5), repeat=size):
            expect_only_bands_in_place_taken(small, list(order))
    for recording in small, *others:
        bands = len(recording.frames)
        for place in range(bands + 1):
            for band in {0, max(place - 1, 0), place, place + 1, place + 256}:
                expect_only_bands_in_place_taken(recording, [*range(place), band, *range(place + 1, bands)])


def slips_of(line):
    """The line with one character lost, doubled or changed."""
    for at, old in enumerate(line):
        for new in {"", old * 2, "x", " ", *("0123456789" if old.isdigit() else "")} - {old}:
            yield line[:at] + new + line[at + 1:]


def no_slip_in_a_line_prints_a_wrong_page(recording):
    """Some slips do no harm, such as one in a notice's reason."""
    allowed = [(None, 0), (recording.printout, len(recording.frames))]
    for at, line in enumerate(recording.opening[1:], 1):
        for slip in slips_of(line):
            assert run_job(recording, edited(recording, at, line, slip)) in allowed, slip


def only_the_announced_scale_is_taken(server):
    """Each sheet is the server's own, and is given after each of the page's notices."""
    page = dict(kind="noise", width=163, height=21, band_rows=9)
    sheets = [Recording(server, page | dict(memory=memory)) for memory in (1000, 250, 100, 40)]
    assert [recording.printout[0][2] for recording in sheets] == [1, 2, 4, 8]
    for told, sent in itertools.product(sheets, repeat=2):
        rest = sent.messages(range(len(sent.frames)))[len(sent.opening) - 1:]
        expected = (sent.printout, len(sent.frames)) if told is sent else (None, 0)
        assert run_job(told, told.opening[:-1] + rest) == expected, (told.opening, rest[0])
        # A page has just one sheet, so a second can't take the place of one that's under way.
        assert run_job(told, told.opening + told.frames[:1] + sent.opening[1:] + sent.frames[1:]) == (None, 1)


with serving() as (process, server_address):
    for encoding in ENCODINGS:
        the_printer_notices_any_damaged_byte(Recording(server_address, decoding_only(encoding) | ONE_BAND))
    the_printer_notices_any_damaged_byte_of_a_heavy_band(server_address)
    the_printer_keeps_its_page_if_a_shutdown_follows_done(Recording(server_address, INSTANT | ONE_BAND))
    small_page, reduced_page, mixed_page = (Recording(server_address, fields) for fields in (SMALL, REDUCED, MIXED))
    for recorded in small_page, reduced_page, mixed_page:
        no_slip_in_a_line_prints_a_wrong_page(recorded)
    only_the_announced_scale_is_taken(server_address)
    only_the_whole_sheet_in_order_prints(small_page, [reduced_page, mixed_page])
    frames_out_of_order_are_damage(small_page)
    a_wrong_sheet_line_is_damage(small_page, reduced_page, mixed_page)
    expect_clean_exit(process)
