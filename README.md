# Text message route lookup

This is a UDP server that tells a Kenyan messaging gateway how to send a text message. Customers keep their numbers when they change carriers, so a number's prefix isn't enough to route it. Give the server a number as it was typed, a sender label, and either the message's text or its length and alphabet. It replies with the number's current carrier, the billable parts, and the routes that can carry the message, cheapest first.

The rules for numbers, carriers, parts and routes are [proved](#whats-proved). Reading the files, reloading them and receiving datagrams are [only tested](#whats-only-tested).

## Try it
Run this in bash, from the project's folder. It builds the server, starts it on the made-up data in example/, asks for two quotes, and stops it.

```bash
stet build
tmp/main --listen 127.0.0.1:9000 --data example &
server=$!
sleep 1

exec 3<>/dev/udp/127.0.0.1/9000
ask() { echo "$1" >&3; dd bs=65536 count=1 status=none <&3; echo; }
ask '{"id":"1","number":"0712 345 678","label":"DUKA","length":161,"alphabet":"gsm7"}'
ask '{"id":"2","number":"0712 345 678","label":"DUKA","text":"It’s open"}'

kill $server
wait $server
```

After the build's own lines, it prints:

```text
listening on 127.0.0.1:9000
{"reply_to":"1","number":"+254712345678","carrier":"airtel","parts":2,"routes":[{"route":"budget","price":35,"total":70},{"route":"direct","price":60,"total":120}]}
{"reply_to":"2","number":"+254712345678","carrier":"airtel","alphabet":"ucs2","parts":1,"splits":{"ucs2":[9]},"not_gsm7":["’"],"routes":[{"route":"direct","alphabet":"ucs2","parts":1,"price":60,"total":60}]}
```

That number has a Safaricom prefix, but it has moved to Airtel. The first message is just too long for one part, so it's billed as two. The second has a curly apostrophe, which rules out the GSM-7 alphabet, and with it the budget route.

## Running the server
The server takes two options. `--listen` is the address where senders send their requests, and `--data` is the folder that holds [the data](#the-data). It logs to standard error, and SIGTERM stops it.

**Listen only on a private network.** There's no sign-in, and a reply can be much larger than its request, so a forged sender's address could be used to flood someone.

The exit code is 0 after SIGTERM, 2 for a bad option or bad data at startup, and 1 for any other failure, such as a file that can't be read.

### Speed and memory
With a million transfers, the server started in 0.6 s and answered about 70,000 lookups a second on loopback. It held about 310 MB, and 460 MB during a reload, which needed a memory limit of 600 MB. That limit is the container's or the machine's, unless `STET_MEMORY` sets a lower one, as it should on a shared machine. A reload that doesn't fit is logged, and the last good data is kept.

## The protocol
A request is one datagram that holds a JSON object. One that has a `text` and no `length` field is quoted by its text. Any other is quoted by length, even one that has both, whose `text` is ignored. So are unknown fields. A field that's `null` counts as present.

| Field | Value |
|-|-|
| `id` | A string of up to 256 bytes, which comes back as `reply_to` |
| `number` | A string with a Kenyan mobile number: nine digits that begin with 7 or 1, alone or after `0`, `254`, `+254`, `00254` or `000254`. `+254 (0)` works too. Spaces, dashes, dots and parentheses are ignored. Landlines, short codes and other countries' numbers are invalid |
| `label` | The sender label, spelled exactly as it was registered |
| `text` | The message, as any JSON string, even an empty one. It's never logged |
| `alphabet` | `gsm7` or `ucs2`. A length needs it. With a text it's optional, and rules out the other alphabet |
| `length` | A JSON integer, so not `161.0`. Septets for `gsm7`, where `€` and the other extension characters count twice. 16-bit units for `ucs2`, where most emoji do |

One part holds 160 septets or 70 units. In a longer message, each holds 153 or 67. A route's `price` is per part, and its `total` is for the message. If no route can carry the message, `routes` is empty.

**A quote by length can fall short.** It counts every part as full, but a character that takes two units can't be divided between parts. So 153 euro signs are quoted as two parts, and take three. Send the text for an exact quote.

**Beware of numbers from a spreadsheet.** Nine bare digits are accepted and dots are ignored, so `71234567.0`, which is a digit short, is taken for 0712 345 670.

A refusal looks like `{"reply_to":"1","error":"bad_number"}`.

| Error | Meaning |
|-|-|
| `bad_number`, `bad_label`, `bad_length` | That field is missing or invalid |
| `bad_text` | The text isn't a string |
| `bad_alphabet` | The alphabet is invalid, can't spell the text, or is missing from a request by length |
| `too_long` | The message needs more than the 255 parts that SMS allows, in each allowed alphabet that can spell it |
| `unknown_number` | The number has no prefix, and no transfer that's in effect |

A datagram that isn't a JSON object with a valid `id` gets no reply, and nor does one in which an object repeats a name. A lookup changes nothing, so if a reply is lost, ask again. A burst of requests, or a shortage of memory, can lose one.

### Quoting a text
A character is one Unicode code point, and half a surrogate pair is U+FFFD. Nothing is trimmed, replaced or combined.
- In `gsm7`, form feed and `^{}\[~]|€` take two units each. These take one: line feed, carriage return, the rest of U+0020 to U+007E except the backtick, and `£¥èéùìòÇØøÅåΔΦΓΛΩΠΨΣΘΞÆæßÉ¤¡ÄÖÑÜ§¿äöñüà`. It spells nothing else.
- `ucs2` spells everything. A character above U+FFFF takes two units, and any other takes one.

An alphabet is *usable* if the request allows it, and it spells the text in at most 255 parts.

| In the reply | Value |
|-|-|
| `alphabet`, `parts` | `gsm7` if that's usable, or else `ucs2`, and the parts that it takes |
| `splits` | For each usable alphabet, how many characters go in each part. An empty text is `[0]` |
| `not_gsm7` | The first ten different characters that `gsm7` can't spell, in order of appearance |
| `routes` | Each route that has the label and a usable alphabet, by `total` and then by name. One that has two uses `gsm7` |

Each offer has its own `alphabet` and `parts`, which may differ from the reply's. So cut the text by the split for your chosen offer's alphabet.

A text that's too large for a datagram has to be quoted by length. The whole request has to fit in 65,507 bytes, counting JSON's escapes.

### Where cuts fall
A *gap* is a space (U+0020), a line feed or a carriage return, and a *word* is a whole run of any other characters. So punctuation belongs to the word that it touches, and a hyphen doesn't end one. A no-break space (U+00A0) keeps two words together, but rules out `gsm7`.

Each alphabet's split is worked out on its own. Each part is filled in turn, and a character is never divided. If the cut would then fall inside a word, it moves back to the start of that word.
- A cut that falls beside a gap stays where it is.
- A word with more units than one of several parts holds (153 in `gsm7`, 67 in `ucs2`) is cut where the part fills up.
- Gaps are counted, and none is dropped. Those before a moved word stay at the end of the earlier part.

Words are kept whole only if that takes no more parts. If moving the cuts would add a part, none is moved in that alphabet, so a code or a link can still be divided. Three words of 100 letters, with a space between each and the next, are `[153,149]` in `gsm7`, and not `[101,101,100]`.

## The data
The `--data` folder has four CSV files, in UTF-8. Each needs its header, even if it has no rows.

| File | Columns | Each row |
|-|-|-|
| prefixes.csv | `prefix,carrier` | Gives a local prefix, such as `071`, to a carrier. The longest match wins. Every carrier has to appear here |
| transfers.csv | `number,carrier,effective` | Moves one number, in any spelling, from an RFC 3339 time such as `2025-03-01T00:00:00+03:00`. The server's clock says when that has come |
| routes.csv | `route,carrier,price,alphabets` | Gives a route's terms for one carrier. The price is whole units per part, from 0 to 10^12, and the alphabets are `gsm7`, `ucs2` or `gsm7 ucs2` |
| labels.csv | `route,carrier,label` | Registers a label on a route, for one carrier |

A row is one line. A line feed or a carriage return inside any cell is bad data, even in the header or an ignored column, and is reported at the line where its row begins. So a ditto mark (`"`) is refused. A quoted cell may have commas and doubled quotes. Spaces around a cell are ignored, even inside its quotes, and so are blank lines.

Spell a carrier one way. Two names in prefixes.csv that differ only in the case of ASCII letters are bad data, which is reported at the first line with the second spelling. Any other slip there could be a new carrier, so it's loaded. But every successful load, at startup too, logs one warning for each carrier that has no route.

So that a reply fits in a datagram, a carrier can have 128 routes, and the name of a route or a carrier can have 64 bytes.

## Changing the data
You don't have to restart the server. Write the new file beside the old one, and rename it into place. With `--data data`, this raises a price:

```bash
sed 's/^budget,airtel,35,/budget,airtel,99,/' data/routes.csv > data/routes.new
mv data/routes.new data/routes.csv
```

The server loads the change within about ten seconds, or at once if you send it SIGHUP, and logs `reload: done`. It keeps answering meanwhile. If any row is bad, it logs the file and the line, and keeps all of the last good data.

To change several files at once, make `--data` a symbolic link, put the new files in a new folder, and swap the link to that folder. You can do that as often as you like. The link may also be on the way to `--data`, or inside it as in Kubernetes.

### The five-second wait
An edited file is loaded only once it has stayed the same for five seconds, however many files are new. One busy file holds back the others until a SIGHUP, and the log says so. So a job that replaces a file more often than that has to send the signal.

Startup, a SIGHUP and a swapped link skip that wait, and take the files as finished. A file that's cut short can't be told from a whole one if its last row can be read, which is why renaming is safer than writing in place.

There's one exception, so **use an absolute `--data` if you swap a link on the way to it.** The server may not look at such a link, and goes by where the path leads. For a relative path it compares just the last names, as many as were written, since renaming its working folder would change the rest. So with `--data current/data`, swapping `current` from `v1` to `v2` skips the wait, but swapping it from `v1/app` to `v2/app` waits like an edit.

### Less common cases
- An edit that keeps a file's size and time, as `cp -p` can, is loaded within 90 seconds, since the server reads through the files once a minute and compares their checksums. Files that haven't changed cause no reload.
- If the disk hangs, the server keeps answering. A read that takes over 20 seconds is logged.
- A relative `--data` means that path in the server's working folder, whatever that folder is now called. A deployment that replaces the whole working folder needs an absolute `--data`, or the server stays with the folder that was moved aside.

## What's proved
`stet prove` shows that these hold for every input.

**Numbers**
- Just the spellings in the table of fields are accepted, each as its own nine digits. A number that's dialed with another country's code is refused, and so is one with too few or too many digits after its leading 7 or 1. A wrong digit can still make someone else's number, since there's no check digit.
- In ASCII, just spaces, tabs, dashes, dots and parentheses are ignored. Beyond it, nothing is ignored but the no-break space and some of Unicode's general punctuation, so never a digit or a letter.

**Carriers, parts and routes**
- A number's carrier is that of its latest transfer in effect, from that very instant. If it has none, the longest prefix decides. A number never goes to two carriers at one instant, and adding a transfer moves no other number.
- A message that's quoted by length is billed as the fewest parts that hold its length, and is too long only if 255 don't.
- The routes that are offered for a carrier are just those that have the message's label and a usable alphabet, each once, and in `gsm7` if they can be. They're in order of total and then of name, so none costs less than the first. Each total is exactly the route's price times the parts in its alphabet.

**Texts**
- If a text is cut as its split says, every character is in exactly one part, and every part fits. No other cut has fewer parts.
- Every part but the last is full, with no room for the next character, unless it ends early to keep the next word whole. In a text with no gap, none ends early.
- Words that are short enough for a part are all kept whole, unless every way of doing that takes more parts. In that case no part ends early, and any word may be divided.
- An allowed alphabet has a split just if it spells every character and 255 parts can hold them.
- A text is never quoted fewer parts than its length would be in the same alphabet.
- If `gsm7` spells a text, it never takes more parts than `ucs2`.
- `not_gsm7` has just the first ten different characters that `gsm7` can't spell, in order.

The proofs about texts take as given which characters an alphabet spells, which take two units, and which are gaps. That's only tested, though on every code point.

**Requests and replies**
- A JSON object with a valid `id` and no repeated name gets one reply, which is sent to its sender. Nothing else gets one.
- A refusal names the first fault in the table of errors, and a request with no fault is answered.
- An answer's JSON has the request's id, number and parts, the number's current carrier, and that carrier's routes for the request's label, alphabets and parts. An answer to a text also has that text's own alphabet, splits and `not_gsm7`.
- Answering a request logs nothing.
- Requests that differ just in how the number is spelled get the same reply, byte for byte, from the same data at the same time.
- All of a reply is worked out from one load of the data, and one reading of the clock. It isn't proved that the load is up to date, or that its four files were complete and belong together.

**The data**
- A row is accepted just if its cells can be read, the carrier or route that it refers to is known, and it doesn't clash with the rows before it. Which text counts as a prefix is only tested.
- A row that's accepted is recorded with its own values, and changes nothing else. A repeated transfer is kept once. A label lands on just its own route and carrier, and a carrier has each route once, and at most 128.
- No two carriers' names differ only in the case of ASCII letters.
- No datagram can cause a panic while its reply is worked out, and no text in the files can while they're parsed.
- The server starts catching signals before it loads the data.

The proofs start from the cells of a row and the fields of a request, and end when a reply is handed to the socket. They rely on Stet's libraries to read CSV, JSON and times. They leave out running out of memory or time: a lookup that runs out, as one can during a reload that doesn't fit in memory, gets no reply.

## What's only tested
`stet test --scripts` checks these, and no proof covers them:
- That every line of the four files reaches the proved code as its own row, and that a bad one refuses them all. Generated files have stray quotes and line breaks. Generated lookups compare the whole path, from CSV text to a reply's exact bytes, with a plain model that has overlapping prefixes, requests with several faults, and texts on both sides of 255 parts.
- How surrogates in a text are read.
- The names of a reply's fields, and which punctuation beyond ASCII is ignored.
- Receiving datagrams, carrying on after noise, and that the largest reply fits in a datagram.
- That a load's four files come from one folder. Simulations swap the `--data` link, and swap it back, all through startup and a reload, and check that the server ends up on the link's folder. Others swap it among senders, and a script swaps it under load in the built server, with a million transfers.
- When a reload starts, and that it takes effect. Generated edits, some of which keep a file's size and time, have to be loaded after the five seconds and within their limit, under each layout of links. A script renames the built server's working folder.
- The warnings, and the reasons that a failed load gives.
- That an edit that's bad or too large for memory keeps the last good data, that lookups go on if the disk hangs, signals during startup, and shutting down.

## What's checked as it runs
The server checks these each time that it loads the data:
- The limits on prices and names.
- That the files didn't change while they were read, judging by their identities, sizes and times. Files that are replaced one by one may be loaded in between.
- That a reload with no signal and no swap has read just the files that were there five seconds before, judging by their 64-bit checksums too.
