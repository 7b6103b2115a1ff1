# Notes

## Open questions
- **Who may call, and for how long?** SPEC.md names no sign-in, so any printer that can reach the
  port may. A sheet's time limit comes from the printer's own figures. So two addresses that claim
  to be very slow can hold all of the server's memory for days with ten requests, and other pages
  are refused as `busy`. A sign-in would stop that, and so would a cap on a sheet's time, which
  would refuse very slow printers.
- **Should the plan allow for a busy server?** `round_trip_ns` covers its delay in answering a
  report, but nothing covers a pause between two writes, and no sheet is refused for lack of
  processor time. A margin would make starts later, and reduce a few more pages.
- **Should a shutdown wait for every moving sheet?** It spoils one that needs over about 30 s more.
  Waiting would let any caller put a shutdown off for as long as it liked.
- **What if even a reduced page can't keep up?** SPEC.md doesn't say. The server tries a half, a
  quarter and an eighth of the resolution, and then refuses the page, since less is unreadable.
- **Where do the bitmaps come from?** SPEC.md calls them made up, so the server draws them from a
  kind, a size and a seed. Nothing is uploaded or saved.
- **How hard should the server try before it reduces a page?** At each resolution it tries every
  band in its smallest encoding, and then every band in the one that's quickest to send and decode.
  It doesn't search other mixes, or other band heights, so a page that only such a mix would save
  is reduced. That was about 1 in 1,000 of the A4 pages that a trial reduced for the link. One is the
  pretend printer's page with `link=1314753 memory=165135 read_ns=80 raw_ns=0 runs_ns=261
  changes_ns=510`. Trying more mixes would save some, and take longer for every reduced page.
- **Does a short page need two whole bands of memory?** The server assumes that both buffers have
  `band_rows` rows, even for a page with fewer rows than that, and reduces it if they don't fit.
- **Should lines be checked too?** SPEC.md only asks for checked bands. So a damaged digit in a
  `sheet` line or a printer's figures is left to TCP's own checksum. One that gets past it can
  print a page at the wrong scale, unnoticed.

## Rules that must always hold
1. My sheet starts only when every later band is predicted to arrive and decode in time.
2. I'm never sent more than my memory holds, even if I run slower than I said.
3. Each band decodes to exactly its rows of the page, without any other band.
4. A band that was damaged on the way is noticed, and not printed.
5. My page loses resolution only if it can't keep up in the encodings that are tried, and then I'm
   told.
6. My sheet doesn't wait for more bands than it needs, in the encodings that were chosen.

## Other rules
- An encoding that doesn't fit the printer, or takes longer to decode than a band takes to print,
  is used only if the band has no better one.
- A reduced band has the printer's `band_rows` divided by the scale, rounded up.
- A reduced page is dithered, so gray keeps its tone and a thin line across or down turns dotted. A
  slanted or very short one may vanish.
- A notice gives the reason why full resolution failed. A refusal gives the reason for an eighth.
- A page waits up to 30 s for the server's memory, and is then refused as `busy`. One address may
  hold half of that memory, and a page that's larger than its share runs by itself. A page is still
  prepared, and counts toward that share, if its printer hangs up while it waits.
- A printer is dropped if it's silent for 60 s between pages. It's also dropped if its sheet takes
  60 s more than twice the time for all its sending, round trips, decoding and printing. If
  buffering has left too little of that limit to print in, it's dropped before the start.
- After SIGTERM no sheet is started, and moving sheets have about 30 s to finish.
