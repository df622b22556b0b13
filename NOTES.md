# Notes

## Rules that must always hold
1. Local and international spellings of a number get the same answer, and no digit is ever dropped or made up to get a number.
2. A transfer overrides the prefix from its effective time onward, and never before. The latest transfer in effect wins.
3. A route that can't carry my message is never offered.
4. Every route that can carry my message is offered, cheapest first.
5. I'm billed for the fewest parts that hold my message, at exactly the route's price for each. A quote by length counts every part as full.
6. A bad datagram or a bad edit to the data never stops the lookups, and an answer never mixes two loads of the data.
7. If I cut my text as `splits` says, every character is in exactly one part, whole and in order, every part fits, and no fewer parts would do.
8. I'm offered just the routes that can carry my text unchanged, and none costs less in all than the first.
9. A text is never quoted fewer parts than its length would be in the same alphabet.
10. My text is never logged.
11. A part, other than the last, ends before it's full only to keep a word whole.
12. Keeping words whole changes nothing in the reply to a text that has no gap, or to a request by length.
13. Unless I start the server, signal it or swap a link, it never loads a file whose size or time changed in the last five seconds.
14. Every line of my files, but for the header and blank lines, is read as its own row, or all of the data is refused.
15. A good, finished edit is loaded with no signal, or the log truthfully says why not.

## Other rules
- A cut that would fall inside a word moves back to the word's start, unless the word has more units than one of several parts holds. Only a gap ends a word: a space, a line feed or a carriage return.
- If moving the cuts would take more parts in an alphabet, none is moved in that alphabet.
- Routes with the same total are in the byte order of their names.
- An empty message is billed as one part.
- Landlines, short codes and other countries' numbers are refused as `bad_number`.
- In a pasted number, these are ignored: the no-break spaces U+00A0 and U+202F, the dashes U+2010 to U+2014, and the direction marks U+200E, U+202A, U+202C and U+202D. A line break, or anything else outside ASCII, makes it a `bad_number`.
- Half a surrogate pair in an `id` comes back as U+FFFD.
- If a request has several faults, the refusal names the first in README.md's table of errors.
- A label belongs to a route and a carrier together, since Kenyan carriers each approve their own.
- If two transfers move one number to different carriers at the same instant, the data is refused, since a guess could misroute messages.
- Rows may be in any order. A repeated transfer or label is harmless, but a repeated prefix, or a route that's listed twice for a carrier, is refused.
- A prefix may lack its leading zero. Extra columns are ignored, but no two columns may have the same name.
- Each data file has to be a regular file, or a link to one inside the data folder.
- A swapped link skips the wait just for the files that it leads to. If `--data` changes from a folder to a link, or back, that isn't a swap. If its link is made again to the same folder, that's a swap just for files that have been replaced.
- The server may not look at a link on the way to `--data`, so it goes by where the path leads. For a relative path it compares just the last names, as many as were written, since a renamed working folder changes the rest. So with `--data current/data`, a swap from `v1` to `v2` is seen, but one from `v1/app` to `v2/app` waits like an edit.
- If the files change while they're read, they're read again. After five such reads the load fails, and at startup the server exits with 1.
- A file with a new time, or a new file in its place, is reloaded even if its text is the same. A new mode or hard link isn't a change.
- A failed reload is tried again about once a minute. A file that has shrunk by more than half is loaded, with a warning in the log.
- A SIGHUP or a SIGTERM during startup is acted on once the data has loaded.
