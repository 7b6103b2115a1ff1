# Bands for Moving Paper

A laser printer can't pause a sheet of paper once it's moving, and a small one has memory for only
part of a page. This program is a TCP server that sends a page to such a printer a piece at a time,
and tells it when it's safe to start the paper. It's for people who write printer drivers and
firmware. The server draws made-up pages itself, so nothing is uploaded to it, and it saves nothing.

Each piece is a *band*, which is a horizontal strip of the page. A band travels in a *frame*, which
holds its dots and a check for damage. The dots are in one of three *encodings*: raw rows, runs of
repeated bytes, or changes from the row above.

Some bands take longer to send than to print, so the printer needs a head start. The number of bands
that it's sent before the paper starts is the *lead*. The printer tells the server its link speed,
its memory and how fast it decodes, and the server works out the smallest lead with which no band
will be late. If no lead would do, it sends the page at a half, a quarter or an eighth of the
resolution, and says so first. If even an eighth can't keep up, it refuses the page.

You can [print a first page](#printing-a-first-page), see [what's proved](#whats-proved) and
[what's only tested](#whats-only-tested), [run a server](#running-a-server) for others, or write a
printer from [the protocol](#the-protocol).

## Printing a first page
You need `stet` and Python 3.9 or later. Run these commands from the top of the checkout. They build
the server, start it in the background, and have a pretend printer print an A4 page in real time,
which takes a few seconds.

    stet build
    tmp/main --listen 127.0.0.1:9100 &
    sleep 2
    python3 demo/printer.py 127.0.0.1:9100 tmp/page.pbm

The server says `listening on 127.0.0.1:9100`. The printer saves the picture as tmp/page.pbm, and
shows the lines that it was sent, followed by a summary of its own:

    ok
    sheet width=4960 height=7016 scale=1 band_rows=64 bands=110 lead=54
    start
    done
    bands: 0 raw, 45 runs, 65 changes; 0 late; memory: 999994 of 1000000 bytes

The page was cut into 110 bands, and the paper started after 54 of them. None was late, and the
printer's memory never overflowed. Had the printer found damage, it would have hung up, saved nothing
and exited with 1.

You can change any of the printer's figures, or the page, by adding fields of the protocol:

    python3 demo/printer.py 127.0.0.1:9100 tmp/reduced.pbm memory=300000
    python3 demo/printer.py 127.0.0.1:9100 tmp/mixed.pbm memory=300000 mixed=1
    python3 demo/printer.py 127.0.0.1:9100 tmp/spare.pbm spare=4

- The first has too little memory for this link, so its page comes after `notice reduced scale=2
  reason=link`. A *scale* of 2 means half the resolution, and the picture is saved at that size.
- The second accepts a *mixed* sheet, in which the text stays sharp and only the photo's bands are
  reduced. It's told `notice mixed light=1 heavy=2 heavy_bands=28 reason=link`, and enlarges those
  bands in the picture.
- The third asks for four *spare* bands as a margin, so its lead is 58. No band is then late even if
  the link carries only 200,000 bytes a second, of the 250,000 that the printer said.

When you've finished, stop the server:

    kill $!

## What's proved
Stet's compiler proves the statements below for every input, when you run `stet prove --thorough`.
Their numbers are those of the rules in NOTES.md, and they cover mixed sheets and spare bands too.

They're about the answer that's worked out for a page, and what's sent if that's a sheet. They don't
promise that it's delivered, since any page may be refused as `busy`, and a shutdown may keep a sheet
from starting. Reading the request is only tested, and so is the text of the `sheet` and `refused`
lines, apart from `lead`.

1. **No band is late on a printer that keeps to its figures.** `start` comes only after the printer
   has confirmed the lead and decoded band 0. Each later band is decoded before the paper reaches it,
   and the two sides never both wait. That's proved for a model of the link and the printer
   (src/timing.stet), which may act in any order, and at any speed within the figures.
   - It assumes that the server keeps up. Its delay in answering a report counts as part of
     `round_trip_ns`, but no figure covers a pause between two of its writes.
   - Nothing measures the figures, so a printer that's slower than it said can spoil its sheet, even
     with spare bands.
2. **Memory never overflows.** The frames that have been sent, less those that the printer has
   reported freed, always fit beside two decoded bands. That holds however slow the printer is.
3. **Bands stand alone.** A sheet's frames are the page's bands, all of them and in order. The
   reference reader (src/band_stream.stet) decodes each exactly from its own bytes, in whatever
   pieces they arrive. In a reduced page, each dot is its own square's share of black against a
   threshold, so a white square stays white and a black one stays black. In a mixed sheet, each band
   is its strip of the whole page at the scale for [light or heavy bands](#mixed-sheets), and its
   frame's [zoom](#frames) says which.
   - Reading the lines between the frames is only tested.
4. **A frame with any one byte changed is noticed** by the reference reader, even if that's the marker,
   the zoom or part of the size. It never passes for a band or a line, and is refused by the time its
   last byte arrives. The reference printer (src/intake.stet) takes just the sheet that it should,
   and takes a band exactly when it's that sheet's next. Every sheet that the server works out passes
   those tests.
   - Damage to several bytes, and lost or added bytes, aren't covered. Lines have no check.
   - The proof begins with a line's numbers, and reading them from the line is only tested.
5. **A page gets the best resolution that keeps up,** or a better one. Here a page *keeps up* if no
   band would be late with all of them in their smallest encodings, or with all in their quickest, out
   of those that fit and decode in time. A sheet comes after a notice exactly when it's reduced or
   mixed. A notice's reason is the one that the protocol defines for full resolution, and the reason
   that's worked out for a refusal is the one for an eighth.
   - Other mixes of encodings aren't tried.
6. **The `sheet` line's `lead` is the number of bands between that line and `start`.** The scheduler
   finds the smallest safe lead for a given set of frames, if there is one. With `spare`, the lead is
   that of `spare=0` plus the spare bands, and no more. It only falls short of that if it's the whole
   page or the next band wouldn't fit, and it's never below that of `spare=0`. The page gets the same
   frames, sizes and notice as with `spare=0`, or the same refusal.
   - It's only tested that a sheet with `spare=0` uses the scheduler's lead, and so doesn't start
     needlessly late.
7. **A sheet is mixed whenever it should be,** with the best pair of scales that keeps up in the sense
   of rule 5, or a better one, and its notice has those scales and the number of heavy bands. It's
   only mixed if the printer asked and the page has both light and heavy bands. Any other page gets
   the same answer as with `mixed=0`. A page that gets a sheet without `mixed=1` gets one with it, in
   which no band is coarser.

During a sheet, no band is skipped or sent twice, and the server acts on just the reports that it has
read. Working out the answer for a drawn page always ends, without a panic, and no line from a
printer makes the parser panic.

## What's only tested
`stet test --thorough --scripts` runs the tests. Most of those below are in src/scenes/, which runs
the server on a simulated network, or in test/, which runs the built server on real sockets.

- The server is no more cautious than a printer needs. A model printer, written from the protocol,
  tries each resolution and each lead on generated figures. The server has to give the same
  resolution or pair of scales, reason and lead.
- A sheet that has been worked out is then sent.
- No frame is held back while the server waits for the printer. Small frames are gathered into few
  writes. They're proved to go out before each read unless a whole report has already arrived, but
  the check for that report isn't proved.
- Four spare bands save the A4 page on a link that's a fifth slower, on that model printer.
- The built server keeps time with the pretend printer, even while 300 other callers flood it with
  requests.
- The server's time limit never cuts off a started sheet on a printer that keeps to its figures.
- Requests and reports are parsed into the right values, and the answer is for the page that was
  asked for and the latest `printer` line.
- Pages are drawn as they should be. Drawing keeps its run-time checks, and a failed one would end
  just that connection, before any of its sheet is sent.
- Reduced gray keeps its tone, a thin line across or down doesn't vanish, and runs pack as small as
  expected.
- The frames follow the protocol's format, going by hand-worked cases and the pretend printer's
  decoder.
- The pretend printer notices a damaged byte, a frame that's out of place and a wrong `sheet` line,
  and it enlarges a mixed sheet's coarser bands in the right place.
- A shutdown lets a started sheet finish (rule 8), and closes every other caller in time.
- A server that's short of memory says `busy` (rule 9). That's tried with 16 to 128 MiB.
- A printer may be silent for a minute after its paper stops, and is then dropped.
- The other time limits, the options and the exit codes are as described below, and many printers
  can print at once.

## Running a server
The server needs `--listen HOST:PORT`, and takes one other option, `--page-mib N`. It exits with 2
if an option is missing or wrong, and with 1 if it can't listen, as when the port is in use.

### Who can use it
Keep the server on a trusted network. There's no sign-in, and a sheet may take as long as its printer
says that it needs. Callers that claim to be very slow can therefore hold all of the memory for days,
while other pages are refused as `busy`.

Leave it enough processor time, too. It never refuses a sheet for lack of that, and a pause in the
server can make a band late.

### Memory
A page is held in the server's memory until it's done, and the pages in progress have to fit within
both of these limits:

| Limit | What a page counts for, in bytes | An A4 page | The largest page |
|-|-|-|-|
| `--page-mib`, which is 1024 MiB by default | `height` × (3 × bytes in a row + 256) | 14.2 MiB | 125 MiB |
| Half of the process's memory | that, plus 8 raw bands, plus 16 × `width` | 14.6 MiB | up to 142 MiB |

The process's memory is what the variable `STET_MEMORY` says, as in `STET_MEMORY=512M`, or else the
container's or the machine's.

- One address may hold half of each limit, so **printers behind one gateway share 36 A4 sheets by
  default,** however little is on them. They get fewer if the process has less than about 2.1 GiB.
- A page that doesn't fit yet waits up to 30 s for room, and is then refused as `busy`. So does one
  that runs out of memory because a crowd of connections holds the rest.
- A page that's larger than its address's share runs as that address's only page, and one that's
  larger than `--page-mib` runs alone. A page that's over half of the process's memory by itself is
  refused as `busy` at once.
- The server takes at most one connection for each 40 KiB of the process's memory, and tells any more
  `error server full`. When memory is short, it may say that to a caller that has stalled partway
  through a line too.

### Stopping it
SIGTERM or SIGINT begins an orderly shutdown, after which no sheet starts. One that has started is
fed to `done`, within its usual [time limit](#time-limits), and every other caller is closed within
30 s. The server exits with 0 when they're all gone, so have a service manager wait for as long as
your slowest sheet.

After 30 s, the server may log that "the time for shutting down ran out" while a started sheet is
still being fed. That sheet goes on to its end, so don't kill the server because of that line.

**SIGHUP ends the server at once,** and so does a second SIGINT. Either spoils any sheet that's
moving.

## The protocol
A printer describes itself, asks for a page, and reports on each band as it goes. Everything but a
band is a line of at most 1024 bytes. A request's fields may come in any order, and all but `mixed`
and `spare` are required. Here is a whole page, with the printer on the left:

    printer link=6000 round_trip_ns=0 memory=1000 …    →
                                                       ←  ok
    page kind=blank width=80 height=6 seed=0           →
                                                       ←  sheet width=80 height=6 scale=1 band_rows=2 bands=3 lead=2
                                                       ←  (band 0) (band 1)
    got 0, freed 0, got 1 (a line each)                →
                                                       ←  start
                                                       ←  (band 2)
    freed 1, got 2, freed 2                            →
                                                       ←  done

### Describing the printer
The `printer` line gives the printer's worst case. It may be sent again between pages.

| Field | Meaning | Range |
|-|-|-|
| `link` | bytes per second, from the server | 1 to 10^12 |
| `round_trip_ns` | from sending a report until the server's answer begins to arrive | 0 to 10^10 |
| `memory` | bytes for two decoded bands and all undecoded frames | 1 to 10^12 |
| `band_rows` | rows in a band, at full resolution | 1 to 1024 |
| `row_ns` | for the paper to move one row, at full resolution | 1 to 10^9 |
| `setup_ns` | decoding cost for each band | 0 to 10^10 |
| `read_ns` | decoding cost for each byte of a frame | 0 to 10^10 |
| `raw_ns`, `runs_ns`, `changes_ns` | decoding cost for each decoded byte, by encoding | 0 to 10^10 |
| `mixed` | 1 to take mixed sheets, which needs `band_rows` to be a multiple of 8. Left out, it's 0, whatever an earlier line said | 0 or 1 |
| `spare` | bands to hold at the start, beyond those that the sheet needs. Left out, it's 0, whatever an earlier line said | 0 to 20480 |

### Asking for a page
The `page` line has a `kind` (`blank`, `text`, `photo`, `report` or `noise`), a `width` up to 16384,
a `height` up to 20480 and a `seed`. Send it only once the previous sheet has finished printing. The
answer is one of these:
- `sheet …`, whose sizes are in the dots that are sent. Each covers `scale` by `scale` of the
  printer's dots. If that's over 1, `notice reduced scale=N reason=R` comes first.
- `notice mixed light=L heavy=H heavy_bands=N reason=R` and then `sheet …`, only with `mixed=1`.
- `refused reason=R`, after which the printer may ask again.

The reason is the first of these that applies: `memory` (a band doesn't fit in any encoding),
`decoding` (a band after the first takes longer to decode than to print, in each encoding that fits)
or `link` (a band comes late even if the sheet starts with the memory full). A refusal may also say
`busy` (the server has no room). Any mistake gets `error …`, and the connection is closed.

### Mixed sheets
A mixed sheet takes the place of one that would be reduced to a scale S. A band is *heavy* if, at
full resolution, its smallest payload in any encoding is over a quarter of its raw payload. The rest
are *light*.
- Light bands go at scale L, and the N heavy ones at H, where L < H ≤ S. Of the pairs that keep up,
  it has the smallest L, and then the smallest H. If none does, or the bands are all of one sort, the
  answer is the same as with `mixed=0`.
- The `sheet` line describes the whole page at scale L, and the two decoded bands in memory have that
  size. A heavy band's frame has a zoom of H ÷ L.
- A band covers the same strip of paper in the same time at any scale, and has the dots that the whole
  page has there at that scale. Enlarged, those may reach past the right or bottom edge, where the
  printer cuts them off. Decoding is charged on the band's own decoded bytes.

### The lead and spare bands
The `lead` in the `sheet` line is exactly the number of bands that come before `start`, which is
sent once the printer has reported `got` for each, and `freed 0`. The last of them may have to wait
for band 0's memory.
- It's the fewest bands that are safe, plus `spare`, for full, reduced and mixed sheets alike.
- It's never more than the sheet's bands, or than the memory holds once band 0 is freed. A printer
  that asks for more gets as many as there are and as fit, with no notice. For the A4 page above,
  that's a lead of 67.
- The scales, the frames, and any notice or refusal are chosen as with `spare=0`.

### Reports
The printer reports `got N` when band N has arrived and passed the tests below, and `freed N` when
it has decoded the band and dropped its frame. Bands count from 0. It decodes band 0 at once, begins
to print it at `start`, and decodes each other band while the one before is printing. If it finds
damage, it hangs up and asks again. `done` follows the last `freed`.

### Time limits
A printer is dropped if its sheet takes 60 s more than twice the time for all its sending, round
trips, decoding and printing. If buffering has left too little of that limit to print in, it's
dropped before the start. So a printer that stalls for over a minute before the start may be dropped.

Between pages, a printer is dropped after 60 s of silence, which only begin once its paper has
stopped, even if it sends a line before then. That's taken to be two bands' printing time after `done`,
by the figures that the sheet was planned with. A sheet of one band has yet to start at `done`, so it
gets one band's time, a round trip and the time to send `start`.

### Frames
A frame has these fields, which are big-endian:

| Bytes | Field |
|-|-|
| 1 | 2, which no line begins with |
| 1 | form: 4 × (zoom − 1) + encoding, which is 0 for raw, 1 for runs or 2 for changes |
| 2, 2, 2 | band number, rows, bytes in a row |
| 4 | payload size |
| … | payload |
| 4 | CRC-32 (as in zlib) of all of the above |

- The *zoom* is 1, 2, 4 or 8, and the band's scale is that times the `sheet` line's. So the form
  begins at 0, 4, 12 or 28, and is never printable or a newline. The rows and the bytes in a row are
  the band's own.
- *Raw* rows are padded to whole bytes. A set bit is black, and the highest bit is leftmost.
- *Runs* pack those bytes. A control byte `c` under 128 is followed by `c + 1` bytes to copy. Any
  other is followed by one byte to repeat `c - 126` times.
- *Changes* XOR each row with the one above, and pack the result as runs. The band's first row is
  left as it is.

### Noticing damage
The marker and the payload size say where the check is, so the check alone
isn't enough. As `read_message` in src/band_stream.stet does, a printer also has to treat these as
damage:
- A line that's empty or too long, or has a byte that isn't printable ASCII. That's how a frame
  looks when its marker is damaged.
- A payload size that isn't what the rows take: rows × bytes in a row if they're raw, or else the
  packets that unpack to that many. Test this as the payload arrives, since the bytes that a damaged
  size promises may never come.

A frame can pass its check and still be in the wrong place. So, as src/intake.stet does, a printer has
to treat these as damage too, and never report such a frame with `got`:
- A frame whose band number isn't the next one, counting from 0, or isn't one of the sheet's `bands`.
- A `done` that comes before the last band.

Lines have no check, but a printer knows what it asked for. It has to treat a `sheet` line as damage
unless it's the page's first, and all of these are so:
- `scale` is the notice's `scale` or `light`, or 1 if there was no notice.
- `width`, `height` and `band_rows` are those asked for, divided by `scale` and rounded up.
- `bands` is that `height` divided by that `band_rows`, rounded up.

