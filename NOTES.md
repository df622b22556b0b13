# Notes

## Rules that must always hold
1. Local and international spellings of a number get the same answer, and no digit is ever dropped or made up to get a number.
2. A transfer overrides the prefix from its effective time onward, and never before. The latest transfer in effect wins.
3. I'm offered every route that can carry my message unchanged, and no other, with the lowest total first.
4. I'm billed for the fewest parts that hold my message, at exactly the route's price for each. A quote by length counts every part as full, and a text is never quoted fewer parts than its length would be in the same alphabet. If I cut my text as `splits` says, every part fits, and every character is in exactly one part, whole and in order.
5. A part, other than the last, ends before it's full only to keep a word whole.
6. My text is never logged.
7. A bad datagram or a bad edit to the data never stops the lookups, and an answer never mixes two loads of the data.
8. Every line of my files, but for the header and blank lines, is read as its own row, or all of the data is refused.
9. Unless I start the server, signal it or swap a link, it never loads a file whose size or time changed in the last five seconds.
10. A good, finished edit is loaded with no signal, or the log truthfully says why not.

## Other rules
### Requests
- In a pasted number, these are ignored: the no-break spaces U+00A0 and U+202F, the dashes U+2010 to U+2014, and the direction marks U+200E, U+202A, U+202C and U+202D. A line break, or anything else outside ASCII, makes it a `bad_number`.
- Half a surrogate pair in an `id` comes back as U+FFFD.
- A `length` of 0 is billed as one part.
- When totals tie, the routes' names are compared by their bytes, so `Zawadi` comes before `budget`.

### The data
- Rows may be in any order, and a repeated transfer or label is harmless.
- The data is refused if it repeats a prefix, lists a route twice for one carrier, or moves one number to different carriers at the same instant, since a guess could misroute messages.
- A prefix may lack its leading zero.
- Extra columns are ignored, but no two columns may have the same name.
- Each data file has to be a regular file, or a link to one inside the data folder.

### Loading
- A swapped link skips the wait just for the files that it leads to. If `--data` changes from a folder to a link, or back, that isn't a swap. If its link is made again to the same folder, that's a swap just for files that have been replaced.
- A file with a new time, or a new file in its place, is reloaded even if its text is the same. A new mode or hard link isn't a change.
- If the files change while they're read, they're read again. After five such reads the load fails, and at startup the server exits with 1.
- A failed reload is tried again about once a minute.
- A file that has shrunk by more than half is loaded, with a warning in the log.
- A SIGHUP or a SIGTERM during startup is acted on once the data has loaded.
