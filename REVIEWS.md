# Reviews

## 2027-01-07, at 58acd5b: no bug found
Tried on the built server:
- 10,000 random jobs on small pages, against a separately written model. It agreed on every line,
  lead, zoom and decoded band, for full, reduced, mixed and refused pages, with and without `spare`.
- 7,910 tiny or narrow pages, extreme seeds and figures, the largest pages, and 32 odd or wrong
  requests and reports.
- The ticket's cases 1 to 5 in real time, a 140 s sheet, and a printer that read nothing for 170 s.
- 60 printers at once, and moving sheets beside 12 of the largest pages or 300 flooding callers. No
  band was late. Crowds of large pages stayed within `--page-mib`.
- SIGTERM while buffering and while printing, a restart, and callers that hang up.

### For the owner to decide
These could hurt a user, though all but the last are gaps that README.md or NOTES.md names. Each has
the pretend printer's figures and page, with the changes given.

1. **A shutdown spoils a long sheet.** `kind=photo row_ns=7000000` prints for 49 s. With SIGTERM after
   2 s, it got `start`, 98 of its 110 bands and `error shutting down`. A 24 s sheet finished.
2. **A pause in the server spoils a tight sheet.** Stopping the process for 100 ms made a band of
   `kind=noise link=10000000 memory=160000` late, and the sheet still ended in `done`.
3. **Slow callers can shut everyone out.** Two addresses each asked for five large blank pages with
   `link=1`, and said no more. A third waited 30 s, and got `refused reason=busy`.
4. **Abandoned pages hold up their address.** After 100 callers had asked for the largest page and
   hung up, that address's next page was `busy`. Another address was served at once.
5. **Spare bands may give less than a printer expects.** `spare=200` gets `lead=67` with no notice,
   where the ticket says 110, which wouldn't fit (the open question in NOTES.md). And
   `memory=800000 spare=4` gets its whole lead of 58, yet 7 bands were late on the slower link of
   the ticket's case 2. With `memory=900000`, none was.
6. **Some damage goes unnoticed.** The pretend printer took a `sheet` line whose `scale=1` was changed
   to `scale=2`, and printed to `done`. Given a last frame that's a byte short, it waits for more.
7. **Some pages are reduced needlessly.** `height=8 memory=60000` gets `notice reduced scale=2
   reason=memory`, though the whole page is 4,960 bytes. And `link=1314753 memory=165135 read_ns=80
   raw_ns=0 runs_ns=261 changes_ns=510` is still reduced, though commit 7968f6e reports that another
   mix of encodings would save it.
8. **A very slow printer is dropped before it may ask for its next page.** The 60 s "between pages"
   begin at `done`, when up to two bands have yet to print, and README.md tells it to wait for those.
   `kind=text width=800 height=192 row_ns=500000000` finished printing 64 s after `done`, and found
   its connection closed. Its sheet was whole. At `row_ns=450000000`, it got its next page.
