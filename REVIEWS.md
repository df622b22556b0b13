# Reviews

## 2027-01-08, at c114c22

### Bug: a file that's still being written is loaded, if all four files are new
Make a copy of example/ in which 0712345678's transfer is the last of 71, and serve it:

    cp -r example data
    { head -1 example/transfers.csv
      printf '0722%06d,airtel,2025-03-01T00:00:00+03:00\n' $(seq 70)
      grep 0712345678 example/transfers.csv; } > data/transfers.csv
    tmp/main --listen 127.0.0.1:9000 --data data &

As soon as it's listening, put the very same data back, with the last file arriving over seven seconds, as from a slow export. Send no SIGHUP.

    mv data old; mkdir data; cp old/{prefixes,routes,labels}.csv data
    while read row; do echo "$row"; sleep 0.1; done < old/transfers.csv > data/transfers.csv

Meanwhile, keep asking `{"id":"1","number":"0712345678","label":"DUKA","length":1,"alphabet":"gsm7"}`.

- **The right answer** is `airtel` throughout, with `budget` at 35 first, as both the old data and the new say. README.md says that without a SIGHUP, the server "waits until the files have stayed the same for five seconds", and this file changes ten times a second.
- **The server** loaded the unfinished file at 5 s, and answered `safaricom`, with `direct` at 80, until 15 s. It logged just `reload: done` for each load, with no warning.

That happened on every try, and also after removing the four files from the folder in place of moving it. When transfers.csv alone was rewritten just as slowly, the server waited, and every answer was right. README.md's advice to rename a finished file or swap a link avoids it.

### For the owner to decide
Each of these was seen, with example/'s data unless it says otherwise.
1. **An everyday text can still have its code cut in half.** This is NOTES.md's open question. Add ` We are open from 8am to 6pm, Monday to Friday.` to the ticket's first case, and its split goes from [61,24] to [67,65], so `QK7H2M` and `9XTP` arrive apart. The ticket's rule gives [61,64,7], which is a part more. Nothing in the reply says that a word was divided.
2. **A file that's cut short is loaded with no warning,** if it keeps half of its size and its last row can be read. Without its last six bytes, labels.csv registers `My` in place of `My Bank`, and `direct` is offered for `My`.
3. **An edit in place that keeps a file's size and time is missed,** as with `cp -p` from a build that fixes its files' times. A price that was changed from 35 to 99 stayed 35, with nothing logged, until a SIGHUP.
4. **One busy file holds back edits to the others.** While transfers.csv was replaced over and over, a new price wasn't loaded. The log does say so.
5. **A request with both `length` and `text` has its text ignored.** `It’s open`, with length 9 and `gsm7`, is offered `budget`, which can't carry its apostrophe.
6. **A reload that runs out of memory can cost a long text its reply.** With a million transfers and `STET_MEMORY` from 480M to 520M, 28 of about 130,000 requests with 35,000 characters got none. No short text lost its reply, and the server kept its data.

The owner has already accepted these, which are still so:
- 153 euro signs are quoted as two parts by length, and take three.
- `71234567.0` is taken for 0712 345 670.
- Anyone who can reach the port is answered. With 128 routes, a request of 55 bytes got 9,251 back.

### Also tried, with nothing wrong
All of it was on the built server.
- **Texts:** 20,000 random ones, around the sizes of one to 255 parts, against a separate model of the splits and offers. Also surrogates and an empty text.
- **Requests:** odd spellings of numbers, lengths at and far past the limits, nulls, repeated names, bad UTF-8, 30,000 levels of nesting, 7,000 fields, the largest datagram over IPv6, a reply sent back in, and a reply of 63 KB.
- **Data:** odd prices, prefixes and times, the years 1 and 9999, one instant in two zones, byte-order marks, CR LF, repeated and blank columns, doubled and empty files, and links inside and outside the folder.
- **Running:** a transfer that falls due, swapping the link or a parent of it, a folder that's removed and restored, six callers during swaps of a million transfers, senders that go away, signals during a load, and a restart. No answer mixed two folders, and no text reached the log.

## 2027-01-08, at c55eeeb
This is a second review of the same code, which looks where the first didn't. All of the first's findings are still open.

### Bug: no edit is loaded once the server's working folder is renamed, if `--data` is relative
Start the server with a relative path, as README.md does. Then rename the folder that it runs in, and change a price:

    main=$PWD/tmp/main
    mkdir app; cp -r example app/data
    (cd app; exec "$main" --listen 127.0.0.1:9000 --data data) &
    sleep 1; mv app renamed
    sed -i 's/,35,/,99,/' renamed/data/routes.csv
    sleep 15; kill -HUP $!

Ask `{"id":"1","number":"0712345678","label":"DUKA","length":1,"alphabet":"gsm7"}`.

- **The right answer** is `direct` at 60, and then `budget` at 99. `data` in the server's working folder still holds four good files, and README.md says that they're reloaded "on SIGHUP, or within about ten seconds of an edit".
- **The server** went on offering `budget` first, at 35, after the SIGHUP and after its own retry a minute later. It logged once for each file that package.stet doesn't allow the read. Then every reload failed with `the data files keep changing`, though nothing was changing.

A deployment can meet this by moving `app` aside and putting a new `app` in its place. The server then loads neither folder, and logs nothing until a SIGHUP. The same deployment works if `--data` is an absolute path.

### For the owner to decide
Each of these was seen, with example/'s data unless it says otherwise.
1. **A restart doesn't wait for a file that's being written.** Started half a second into a six-second export of transfers.csv, the server answered `safaricom` for a number that had moved to `airtel`. That lasted 15 s, with no warning.
2. **Ditto marks in a column of notes lose a transfer.** If two rows running each have just `"` there, CSV takes the second row for part of the first's note. The file below loads with no warning, and 0712345678 is answered as `safaricom`.

       number,carrier,effective,note
       0722000001,airtel,2025-03-01T00:00:00Z,ported
       0722000002,airtel,2025-03-01T00:00:00Z,"
       0712345678,airtel,2025-03-01T00:00:00Z,"

3. **A misspelled carrier in prefixes.csv is a new carrier.** With `072,Safaricom`, 0722000001 gets no routes, and nothing is logged. The other three files refuse such a slip.
4. **Spaces inside a cell's quotes are dropped too,** though NOTES.md says that only of unquoted cells. A route that's registered for `" DUKA "` is offered for `DUKA`, and not for the label as it was registered.
5. **A burst can lose requests, with nothing logged.** Of 300 that were sent without waiting, all were answered. Of 500, 448 were, and of 1,000, 768. README.md does say to ask again.
6. **How often a word is still divided,** for NOTES.md's open question. In English prose, it was 2% of two-part texts and 3% of three-part ones in `gsm7`. In `ucs2` it was 4% and 8%, and 17% of texts with 307 to 459 characters.

### Also tried, with nothing wrong
All of it was on the built server.
- **Texts:** every code point against Perl's GSM 03.38 table, 28,000 passages of prose against the rule on words, and the largest texts of several shapes, each in under 1 ms.
- **Requests:** escaped field names, huge numbers in unknown fields, two objects in one datagram, an empty or oversized datagram, and a source port that's 0 or the server's own.
- **Data:** the line that's reported after blank lines and cells of several lines, UTF-16, CR alone, labels such as `NULL` and `007`, leap seconds, a million prefixes, 2.5 million labels, and a file of 5 GB. One number with 100,000 different transfers took 7 s to load, which no real number has.
- **Paths:** odd folder names, Kubernetes-style links, and swaps to a missing folder, a loop, another disk, an older folder and one that shares files.
- **Running:** 30 good reloads and 40 failed ones of a million transfers or more, with no growth in memory. An edit or a SIGHUP during a reload, 2,000 SIGHUPs, a reload and SIGTERM under a flood, one core, a pause of 45 s, and a second server on the same port.
