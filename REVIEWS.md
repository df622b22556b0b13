# Reviews

## 2027-01-08, at c114c22

### Bug: a file that's still being written is loaded, if all four files are new
Make a copy of example/ in which 0712345678's transfer is the last of 71, and serve it:

    cp -r example data
    { head -1 example/transfers.csv
      printf '0722%06d,airtel,2025-03-01T00:00:00+03:00\n' $(seq 70)
      grep 0712345678 example/transfers.csv; } > data/transfers.csv
    tmp/main --listen 127.0.0.1:9000 --data data &

As soon as it's listening, put the very same data back, with the last file arriving over seven seconds, as from a slow export. Send no SIGHUP.

    mv data old; mkdir data; cp old/{prefixes,routes,labels}.csv data
    while read row; do echo "$row"; sleep 0.1; done < old/transfers.csv > data/transfers.csv

Meanwhile, keep asking `{"id":"1","number":"0712345678","label":"DUKA","length":1,"alphabet":"gsm7"}`.

- **The right answer** is `airtel` throughout, with `budget` at 35 first, as both the old data and the new say. README.md says that without a SIGHUP, the server "waits until the files have stayed the same for five seconds", and this file changes ten times a second.
- **The server** loaded the unfinished file at 5 s, and answered `safaricom`, with `direct` at 80, until 15 s. It logged just `reload: done` for each load, with no warning.

That happened on every try, and also after removing the four files from the folder in place of moving it. When transfers.csv alone was rewritten just as slowly, the server waited, and every answer was right. README.md's advice to rename a finished file or swap a link avoids it.

### For the owner to decide
Each of these was seen, with example/'s data unless it says otherwise.
1. **An everyday text can still have its code cut in half.** This is NOTES.md's open question. Add ` We are open from 8am to 6pm, Monday to Friday.` to the ticket's first case, and its split goes from [61,24] to [67,65], so `QK7H2M` and `9XTP` arrive apart. The ticket's rule gives [61,64,7], which is a part more. Nothing in the reply says that a word was divided.
2. **A file that's cut short is loaded with no warning,** if it keeps half of its size and its last row can be read. Without its last six bytes, labels.csv registers `My` in place of `My Bank`, and `direct` is offered for `My`.
3. **An edit in place that keeps a file's size and time is missed,** as with `cp -p` from a build that fixes its files' times. A price that was changed from 35 to 99 stayed 35, with nothing logged, until a SIGHUP.
4. **One busy file holds back edits to the others.** While transfers.csv was replaced over and over, a new price wasn't loaded. The log does say so.
5. **A request with both `length` and `text` has its text ignored.** `It’s open`, with length 9 and `gsm7`, is offered `budget`, which can't carry its apostrophe.
6. **A reload that runs out of memory can cost a long text its reply.** With a million transfers and `STET_MEMORY` from 480M to 520M, 28 of about 130,000 requests with 35,000 characters got none. No short text lost its reply, and the server kept its data.

The owner has already accepted these, which are still so:
- 153 euro signs are quoted as two parts by length, and take three.
- `71234567.0` is taken for 0712 345 670.
- Anyone who can reach the port is answered. With 128 routes, a request of 55 bytes got 9,251 back.

### Also tried, with nothing wrong
All of it was on the built server.
- **Texts:** 20,000 random ones, around the sizes of one to 255 parts, against a separate model of the splits and offers. Also surrogates and an empty text.
- **Requests:** odd spellings of numbers, lengths at and far past the limits, nulls, repeated names, bad UTF-8, 30,000 levels of nesting, 7,000 fields, the largest datagram over IPv6, a reply sent back in, and a reply of 63 KB.
- **Data:** odd prices, prefixes and times, the years 1 and 9999, one instant in two zones, byte-order marks, CR LF, repeated and blank columns, doubled and empty files, and links inside and outside the folder.
- **Running:** a transfer that falls due, swapping the link or a parent of it, a folder that's removed and restored, six callers during swaps of a million transfers, senders that go away, signals during a load, and a restart. No answer mixed two folders, and no text reached the log.
