# Notes

## Open questions
- **What if even a reduced page can't keep up?** SPEC.md doesn't say. The server tries a half, a
  quarter and an eighth of the resolution, and then refuses the page, since less is unreadable.
- **Where do the bitmaps come from?** SPEC.md calls them made up, so the server draws them from a
  kind, a size and a seed. Nothing is uploaded or saved.
- **Who may call?** SPEC.md names no sign-in, so any printer that can reach the port may.

## Rules that must always hold
1. My sheet starts only when every later band is predicted to arrive and decode in time.
2. I'm never sent more than my memory holds, even if I run slower than I said.
3. Each band decodes to exactly its rows of the page, without any other band.
4. A band that was damaged on the way is noticed, and not printed.
5. My page loses resolution only if it can't keep up, and then I'm told.
6. My sheet doesn't wait for more bands than it needs.
