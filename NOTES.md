# Notes

## Rules that must always hold
These hold for mixed sheets too, whose bands have two scales.

1. My sheet starts only when every later band is predicted to arrive and decode in time.
2. I'm never sent more than my memory holds, even if I run slower than I said.
3. Each band decodes to exactly its strip of the page at its scale, without any other band.
4. A band that was damaged on the way is noticed, and not printed, at its own scale or any other. My
   printer takes bands only in order, and only for a sheet of the size and scale that it should have.
5. My page loses resolution only if it can't keep up in the encodings that are tried, and then I'm
   told.
6. The `lead` that I'm told is exactly the number of bands that I'm sent before `start`. It's as many
   as my sheet needs in the encodings that were chosen, plus the spare ones that I asked for, which
   stop short only where the page ends or my memory is full. Asking for them never changes a frame
   of my page or its notice, and never gets it refused.
7. With `mixed=1`, a page that would be reduced and has both light and heavy bands gets the best
   pair of scales that keeps up, if there is one. Any other page is answered as with `mixed=0`.
   Asking never makes any part of my page coarser, and never gets it refused.
8. Once my sheet has started, an orderly shutdown never cuts it off.
9. A server that's short of memory tells me `busy`, and doesn't hang up on me.

## Other rules
- At each resolution, or pair of them, the smallest encodings are tried before the quickest, and no
  other band height is tried. An encoding that doesn't fit the printer, or takes longer to decode
  than a band takes to print, is used only if the band has no better one.
- A page that can't keep up at an eighth of the resolution is refused.
- Memory is set aside for two decoded bands of the sheet's `band_rows`, even for a page with fewer
  rows than that, and the page is reduced if they don't fit.
- A reduced page is dithered, so gray keeps its tone and a thin line across or down turns dotted. A
  slanted or very short one may vanish.
- Whether a band is heavy doesn't depend on which encodings the printer could use. A packed payload
  has at least 2 bytes, so a band of under 8 bytes is heavy even if it's blank.
- One address may hold half of `--page-mib`, and half of the pages' part of the process's memory. A
  page that's larger than its share runs by itself. A page is still prepared, and counts toward that
  share, if its printer hangs up while it waits. It counts for the same with `mixed=1`.
- `busy` is the answer to a page. The server takes one connection for each 40 KiB of the process's
  memory at most, and tells any more `error server full`. When memory is short, it may say that to a
  caller that has stalled partway through a line too.
- A printer is dropped if its sheet takes 60 s more than twice the time for all its sending, round
  trips, decoding and printing. If buffering has left too little of that limit to print in, it's
  dropped before the start.
- Only SIGTERM and SIGINT begin an orderly shutdown. SIGHUP ends the server at once.
- The server is for a trusted network. There's no sign-in and no cap on a sheet's time, so callers
  that claim to be very slow can hold all of its memory for days, while other pages are `busy`.
- The plan has no margin for a busy server. `round_trip_ns` covers its delay in answering a report,
  but nothing covers a pause between two writes, and no sheet is refused for lack of processor time.
- Pages are drawn from a kind, a size and a seed. Nothing is uploaded or saved.
- Damage to a `sheet` line's `lead`, or to a notice's `heavy`, `heavy_bands` or `reason`, goes
  unnoticed, and doesn't change the picture.
