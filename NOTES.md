# Notes

## Rules that must always hold
These hold for mixed sheets too, whose bands have two scales.

1. My sheet starts only when every later band is predicted to arrive and decode in time.
2. I'm never sent more than my memory holds, even if I run slower than I said.
3. Each band decodes to exactly its strip of the page at its scale, without any other band.
4. A band that was damaged on the way is noticed, and not printed, at its own scale or any other. My
   printer takes bands only in order, and only for a sheet of the size and scale that it should have.
5. My page loses resolution only if it can't keep up in the encodings that are tried, and then I'm
   told.
6. The `lead` that I'm told is exactly the number of bands that I'm sent before `start`. It's as many
   as my sheet needs in the encodings that were chosen, plus the spare ones that I asked for, which
   stop short only where the page ends or my memory is full. Asking for them never changes a frame
   of my page or its notice, and never gets it refused.
7. With `mixed=1`, a page that would be reduced and has both light and heavy bands gets the best
   pair of scales that keeps up, if there is one. Any other page is answered as with `mixed=0`.
   Asking never makes any part of my page coarser, and never gets it refused.
8. Once my sheet has started, an orderly shutdown never cuts it off.
9. A server that's short of memory tells me `busy`, and doesn't hang up on me.

## Other rules
- At each resolution, or pair of them, the smallest encodings are tried before the quickest, and no
  other band height is tried. An encoding that doesn't fit the printer, or takes longer to decode
  than a band takes to print, is used only if the band has no better one.
- Memory is set aside for two decoded bands of the sheet's `band_rows`, even for a page with fewer
  rows than that, and the page is reduced if they don't fit.
- In a reduced page, a thin line across or down turns dotted. A slanted or very short one may vanish.
- Whether a band is heavy doesn't depend on which encodings the printer could use. A packed payload
  has at least 2 bytes, so a band of under 8 bytes is heavy even if it's blank.
- A page is still prepared, and counts toward its address's share of the memory, if its printer hangs
  up while it waits.
- A printer's line may have tabs or several spaces between its words, and may end in CR LF.
- Damage to a `sheet` line's `lead`, or to a notice's `heavy`, `heavy_bands` or `reason`, goes
  unnoticed, and doesn't change the picture.
