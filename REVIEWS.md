# Reviews

## 2027-01-07, at 58acd5b: no bug found
Tried on the built server:
- 10,000 random jobs on small pages, against a separately written model. It agreed on every line,
  lead, zoom and decoded band, for full, reduced, mixed and refused pages, with and without `spare`.
- 7,910 tiny or narrow pages, extreme seeds and figures, the largest pages, and 32 odd or wrong
  requests and reports.
- The ticket's cases 1 to 5 in real time, a 140 s sheet, and a printer that read nothing for 170 s.
- 60 printers at once, and moving sheets beside 12 of the largest pages or 300 flooding callers. No
  band was late. Crowds of large pages stayed within `--page-mib`.
- SIGTERM while buffering and while printing, a restart, and callers that hang up.

### For the owner to decide
These could hurt a user, though all but the last are gaps that README.md or NOTES.md names. Each has
the pretend printer's figures and page, with the changes given.

1. **A shutdown spoils a long sheet.** `kind=photo row_ns=7000000` prints for 49 s. With SIGTERM after
   2 s, it got `start`, 98 of its 110 bands and `error shutting down`. A 24 s sheet finished.
2. **A pause in the server spoils a tight sheet.** Stopping the process for 100 ms made a band of
   `kind=noise link=10000000 memory=160000` late, and the sheet still ended in `done`.
3. **Slow callers can shut everyone out.** Two addresses each asked for five large blank pages with
   `link=1`, and said no more. A third waited 30 s, and got `refused reason=busy`.
4. **Abandoned pages hold up their address.** After 100 callers had asked for the largest page and
   hung up, that address's next page was `busy`. Another address was served at once.
5. **Spare bands may give less than a printer expects.** `spare=200` gets `lead=67` with no notice,
   where the ticket says 110, which wouldn't fit (the open question in NOTES.md). And
   `memory=800000 spare=4` gets its whole lead of 58, yet 7 bands were late on the slower link of
   the ticket's case 2. With `memory=900000`, none was.
6. **Some damage goes unnoticed.** The pretend printer took a `sheet` line whose `scale=1` was changed
   to `scale=2`, and printed to `done`. Given a last frame that's a byte short, it waits for more.
7. **Some pages are reduced needlessly.** `height=8 memory=60000` gets `notice reduced scale=2
   reason=memory`, though the whole page is 4,960 bytes. And `link=1314753 memory=165135 read_ns=80
   raw_ns=0 runs_ns=261 changes_ns=510` is still reduced, though commit 7968f6e reports that another
   mix of encodings would save it.
8. **A very slow printer is dropped before it may ask for its next page.** The 60 s "between pages"
   begin at `done`, when up to two bands have yet to print, and README.md tells it to wait for those.
   `kind=text width=800 height=192 row_ns=500000000` finished printing 64 s after `done`, and found
   its connection closed. Its sheet was whole. At `row_ns=450000000`, it got its next page.

## 2027-01-07, at 905ca10: no bug found
This looked where the review above didn't. Tried on the built server:
- 80 A4 jobs, each at the slowest link that kept its scales (or at 10,000 bytes a second), on a
  separately written printer. It read at that speed through a small TCP window, and held each report
  for its round trip less 5 ms. No band was late, and no memory overflowed.
- A 16-minute sheet, and very slow printers that read nothing for 330 s.
- 12,000 small jobs, 1,000 to a connection. Each got the same answer on a fresh connection, which
  then asked again and hung up, reset or sent junk. No memory, socket or share of `--page-mib` leaked.
- Lines sent a byte at a time with CRLF and tabs, half a report after a whole one, lines at the size
  limit, and 500 jobs in one write followed by a half-close.
- Moving sheets beside a full listener, a storm of short connections, 300 pages asked for just before
  `start`, and a process at its memory limit. None was cut off or late.
- The largest page among a steady stream of A4 pages, and A4 pages behind seven of the largest.
  Neither was starved.
- SIGINT, SIGHUP, SIGTERM with pages queued, and bad options. Reduced pages kept their tone at each
  scale, and a mixed sheet's picture looked right.

### For the owner to decide
Each has the pretend printer's figures and page, with the changes given.

1. **On a small machine, a page gets a reset in place of `busy`.** `--page-mib` stays at 1024 when the
   process has less, and README.md doesn't say to lower it. With `STET_MEMORY=128M`, 36 printers asked
   for `kind=noise link=10000000 memory=3000000 row_ns=3000000`, and 16 were reset with no answer to
   their page. The other 20 printed on time. With `--page-mib` set to the limit, crowds got `busy`.
2. **Bands out of order go unnoticed.** README.md doesn't tell a printer to test a frame's band number,
   and the pretend one doesn't. A relay swapped frames 1 and 2 of `kind=noise width=80 height=8
   band_rows=2 spare=9`, and it saved the wrong picture and exited with 0. So it did with frame 1 in
   place of frame 2. The server never sends that, so it takes a faulty bridge.
3. **SIGHUP spoils a moving sheet.** It ends the server at once, where SIGTERM and SIGINT let the sheet
   finish. `kind=photo link=1000000 row_ns=2000000` got 50 of its 110 bands.
4. **One address gets 36 A4 sheets at a time, however light they are.** With 36 of `kind=blank` in
   progress, a 37th was `busy`, though the server was using 10 MB. That follows from NOTES.md's half
   share, and matters if many printers call through one gateway.
