# Notes

## Open questions
- **Who may ask?** The spec names no sign-in, so anyone who can reach the port can read prices, and can forge an address for the reply to go to. The server is meant for the gateway's private network.
- **Is a length enough to bill by?** A character that takes two units, such as `€` in GSM-7 or an emoji in UCS-2, can't be split between parts. If one falls on a boundary, a message can need more parts than its length shows: 153 euro signs are quoted as two parts, and take three. The spec gives the server only the length, so it counts every part as full.
- **Which of two transfers wins if they move one number to different carriers at the same instant?** Neither: the data is refused, since a guess could misroute messages.
- **Does a label belong to a route, or to a route and a carrier?** Kenyan carriers each approve their own sender labels, so a label is registered for a route and a carrier together.
- **How is the data published?** An edit is loaded once two checks, five seconds apart, agree. So a file that's replaced more often than that waits for a SIGHUP, with a line in the log. Loading it anyway would risk a half-written file. Files that are replaced one by one, further apart, are loaded in between. Swapping a link avoids both, and the server could insist on that.
- **May `0` or `+254` be left out?** Nine bare digits are accepted, and dots are ignored, so a spreadsheet's `71234567.0`, which is a digit short, is taken for 0712 345 670. Refusing bare numbers, or dots, would turn away some honest spellings.

## Rules that must always hold
1. Local and international spellings of a number get the same answer, and no digit is ever dropped or made up to get a number.
2. A transfer overrides the prefix from its effective time onward, and never before. The latest transfer in effect wins.
3. A route that can't carry my message is never offered.
4. Every route that can carry my message is offered, cheapest first.
5. I'm billed for the fewest parts that hold my message, at exactly the route's price for each.
6. A bad datagram or a bad edit to the data never stops the lookups, and an answer never mixes two loads of the data.

## Other rules
- Routes with the same price are in the byte order of their names.
- An empty message is billed as one part.
- Landlines, short codes and other countries' numbers are refused as `bad_number`.
- In a pasted number, these are ignored: the no-break spaces U+00A0 and U+202F, the dashes U+2010 to U+2014, and the direction marks U+200E, U+202A, U+202C and U+202D. A line break, or anything else outside ASCII, makes it a `bad_number`.
- Half a surrogate pair in an `id` comes back as U+FFFD.
- If a request has several faults, the refusal names the first in README.md's table of errors.
- Rows may be in any order. A repeated transfer or label is harmless, but a repeated prefix, or a route that's listed twice for a carrier, is refused.
- A prefix may lack its leading zero. Spaces around an unquoted cell are ignored. So are extra columns, but no two columns may have the same name.
- Each data file has to be a regular file, or a link to one inside the data folder.
- If the files change while they're read, they're read again. After five such reads the load fails, and at startup the server exits with 1.
- A failed reload is tried again about once a minute. A file that has shrunk by more than half is loaded, with a warning in the log.
- A SIGHUP or a SIGTERM during startup is acted on once the data has loaded.
