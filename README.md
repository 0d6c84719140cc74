# Storage Wait Attribution

This server helps a phone's storage team find out why opening an app sometimes takes an extra second.
Test phones send it an event whenever a storage request is queued, merged, split, dispatched or
completed. It works out how long each request waited, and shares that wait among the *activities*,
such as apps and background jobs, that were using the storage device. Engineers then ask it which
background work kept foreground reads waiting.

## Running it

You need `stet` to build the server, and Python 3 for the demo's two scripts. In the project's
folder, build the server and start it:

    stet build
    tmp/main --listen 127.0.0.1:9000

It prints `listening on 127.0.0.1:9000`, and holds that terminal until you stop it with Ctrl-C.
Phones and engineers use the same port. There's no sign-in, so anyone who can reach it can send, read
and forget captures. Listen only on a network that you trust.

Open a second terminal in the same folder, and play a phone whose camera opens slowly:

    $ demo/phone.py 127.0.0.1 9000
    capture 1
    ok 25 records

The server has kept what the phone sent as capture 1. Captures are kept in memory, and are gone after
a restart. Ask who kept that capture's foreground reads waiting:

    $ demo/ask.py 127.0.0.1 9000 blame 1
    waited_for      wait_ms  share
    bg:update   1035.000000  52.3%
    bg:backup    935.000000  47.2%
    idle          10.000000   0.5%

Times are in milliseconds. A name begins with `bg:` for a background activity, and with `fg:` for one
in the foreground. So the foreground reads waited 1,980 ms between them, of which the update caused
52.3% and the backup 47.2%. For the `idle` 10 ms, nothing was on the device. Next, list the reads
that waited longest:

    $ demo/ask.py 127.0.0.1 9000 worst 1
    activity   operation  queued_at_ms     wait_ms  service_ms     total_ms  waited_for
    fg:camera  read        1100.000000  995.000000    5.000000  1000.000000  bg:update=517.500000 bg:backup=472.500000 idle=5.000000
    fg:camera  read        1110.000000  985.000000    5.000000   990.000000  bg:update=517.500000 bg:backup=462.500000 idle=5.000000

Each row is one read. The first was queued at 1,100 ms on the phone's clock, and waited 995 ms before
the device served it in 5 ms. The last column shares those 995 ms among the *culprits*.

The phone also marks where each app open begins and stops, so one slow open can be picked out:

    $ demo/ask.py 127.0.0.1 9000 opens 1
    open  activity   status    began_at_ms     total_ms  waiting_ms  service_ms   other_ms  most_waited_for
    1     fg:camera  measured  1080.000000  1050.000000  995.000000    5.000000  50.000000  bg:update
    2     fg:camera  excluded  2190.000000            -           -           -          -  -

The first open took 1,050 ms, and had a read waiting for 995 ms of that. Its two reads waited side by
side, which is why `blame` shows about twice as much. The phone lost some events during the second
open, so that one has no times. Ask where the time went in capture 1's first open:

    $ demo/ask.py 127.0.0.1 9000 open 1 1
    state    on_device     time_ms  share
    waiting  bg:update  517.500000  49.3%
    waiting  bg:backup  472.500000  45.0%
    waiting  idle         5.000000   0.5%
    service  fg:camera    5.000000   0.5%
    other    -           50.000000   4.8%

That explains the extra second: the camera waited 517.5 ms for the update and 472.5 ms for the
backup. Its own reads were on the device for just 5 ms, and for the `other` 50 ms it had none in
flight.

## What you can rely on

These promises matter most, and are proved for any events:
- A request's attributed waits and its service time add up exactly to its duration, and the parts of
  an app open add up exactly to its length.
- An activity is only blamed for time when the phone's events show it on the device.
- A split request finishes only when its last piece does.
- A request or an open that spans a reported loss of events is excluded, and is never measured.

Reading the phone's bytes, passing each finished request on to the statistics, printing the answers
and sharing out the server's memory are only tested. The full lists are at the end, from
[What's proved](#whats-proved) on.

## What engineers can ask

A *capture* is what one phone sent on one connection, and can be read while it's still arriving. A
request is a line of text, and its answer ends with a blank line. Any other line closes the
connection.

| Request | Answer |
|-|-|
| `captures` | Each capture's number, phone and status: `live`, `ended`, `disconnected` or `refused` |
| `summary N` | How many requests were measured, excluded or left unfinished |
| `blame N` | Who kept foreground reads waiting |
| `delays N` | Who delayed whom, for every activity's reads and writes |
| `totals N` | Every activity's wait, service time and total duration |
| `worst N` | The 20 foreground reads that waited longest, and who they waited for |
| `worst N all` | The same, among all requests |
| `depths N` | For each queue, the pieces waiting and on the device: now, at the peak and on average |
| `opens N` | Each app open's status and times, with the longest first |
| `open N K` | Where the time of open K went, and who was on the device |
| `forget N` | Removes the capture |

A request is in *service* while any of it is on the device, and *waits* for the rest of its life.
Each moment of a wait is shared among the activities on the device, by their sectors there. It goes
to `idle` if nothing was seen on the device, and to `unknown` if work was there whose events were
lost. Such work may only show when it completes, so a request that finishes before that can blame
`idle` or another activity in its place. NOTES.md has the details.

An *open* is listed under the activity that it began with. Its *own* activities are that one and, if
that's in the background, the foreground activity of the same name, whenever it's declared and under
whichever id. Its reads are those of its own activities. So a foreground open doesn't count
background reads of the same name, and no open counts writes. A wait for those shows as `other`.

Each moment of an open is `waiting` if any of its reads is waiting, or else `service` if any is in
service, or else `other`. So overlapping waits count once. Both `waiting` and `service` are shared
among all that's on the device, as a wait is, so a deep device queue can't hide a culprit. An open
is `measured` once it stops, `excluded` if events were lost during it or one of its reads merged
with an unknown tag, and otherwise `unfinished`.

`most_waited_for` is the culprit with the most time in the open's `waiting` and `service` rows
together, leaving out the `service` rows of its own activities. The true times decide, whatever the
decimals. A tie goes to `idle`, then `unknown`, and then as declared. It's `-` if there's no such
row.

Instead of a table, `open N K` may answer `error: no such capture`, `error: no such open`,
`error: the open is excluded` or `error: the open is unfinished`, and the connection stays.

Times are in milliseconds, with six decimals. For fewer, end a `summary`, `blame`, `delays`,
`totals`, `worst`, `opens` or `open` request with `decimals D`, where D is one digit from 0 to 6:

    $ demo/ask.py 127.0.0.1 9000 worst 1 decimals 1
    activity   operation  queued_at_ms  wait_ms  service_ms  total_ms  waited_for
    fg:camera  read             1100.0    995.0         5.0    1000.0  bg:update=517.5 bg:backup=472.5 idle=5.0
    fg:camera  read             1110.0    985.0         5.0     990.0  bg:update=517.5 bg:backup=462.5 idle=5.0

That changes only the times, and only in that answer. A time goes to the nearest, with a half going
to the even digit, except where the printed times then wouldn't add up. So waits of 0.4 and 0.3 ms
show as 1 and 0, since together they show as 1. A time is always less than one unit of its last
digit from the true one. NOTES.md says which time gives way.

## What a phone sends

A phone sends the line `capture NAME`, and is told `capture N`, which it needn't wait for. From then
on it sends binary records, in order of time. A record is a byte with the size of the rest, an ASCII
letter for its kind, and these fields in little-endian order.

| Kind | Fields | Meaning |
|-|-|-|
| `A` | activity u16, foreground u8, name | Declares an activity, before its first request or open |
| `Q` | time u64, tag u32, queue u8, activity u16, write u8, sectors u32 | A request is queued |
| `M` | time u64, tag u32, into u32 | `tag` is merged onto the back of `into`, which frees `tag` |
| `F` | time u64, tag u32, into u32 | The same, onto the front |
| `X` | time u64, tag u32, new tag u32, sectors u32 | `tag` keeps its first sectors, and the new tag gets the rest |
| `D` | time u64, tag u32 | `tag` is dispatched to the device |
| `C` | time u64, tag u32 | `tag` completes, which frees it |
| `L` | time u64, events u32 | Events were lost between the previous one and this time |
| `T` | time u64 | Time has passed. A quiet phone sends this, since a minute's silence disconnects it |
| `B` | time u64, mark u32, activity u16 | An open of the activity begins, and takes the capture's next open number, from 1 |
| `S` | time u64, mark u32 | The open with that mark stops, which frees the mark. If there's none, only time passes |
| `E` | | The capture ends |

A time is in nanoseconds on the phone's own clock, below 2^63. `foreground` and `write` are 0 or 1,
and `sectors` is at least 1. Send a flush or a discard as a write. A name is 1 to 64 bytes of
printable ASCII, with no spaces.

The server answers `E` with `ok N records`, and closes. A phone has to read that before it closes its
own socket, or TCP may drop the end of what it sent. If a record is malformed or contradicts what's
in flight, the server answers `error: record N: reason` and closes, and keeps what came before. A
capture can have 256 activities, 65,536 requests and pieces in flight, and 10,000 opens, with 64
under way at once. The server keeps 10,000 captures.

## Memory and connections

Each phone may use 4 MB of memory, which is enough for 2,500 requests in flight among 60 activities.
Its opens count too, at 0.3 to 6.5 KB each, and so does what's left over from an earlier peak. A
phone that was told `capture N` and stays within that is followed to its end, whatever the others
send. One that needs more may be told `error: record R: the server is short of memory`, and keeps
what came before. A phone at every other limit needs a server with 1 GB, or 1.2 GB with the most and
largest opens as well. The server may use all of the machine's memory, unless `STET_MEMORY` sets a
limit, which should be at least 24 MB.

The server takes one connection for each 2 MB of its memory, and at most one phone for each 8 MB. So
with 1 GB it takes 512 connections, of which 128 may be phones. If it runs out of file descriptors
first, phones still leave two connections for engineers. A phone too many is told
`error: no room for another capture`, and a connection too many `error: the server is full`. A phone
that was turned away and goes on sending counts as a connection for up to 8 seconds.

A long table is sent in pieces, so even a full server has room for the largest. Answers that are
still being read share 4 MB there, which is enough for twelve tables of ended captures. One that finds
no room for 30 seconds gets `error: the server is full`, and its connection is closed. If that
happens, ask again once other engineers have finished reading, `forget` some captures, or give the
server more memory. `summary`, `blame`, `depths`, `open` and `forget` never wait.

## What's proved

These rules hold for any events, once they've been decoded. They're about what the phone reported:
"on the device" means seen dispatched, and not yet seen completing or forgotten in a loss. So a phone
that drops or repeats events without saying so can get wrong times and blame. Where the proofs stop
is listed under "What's only tested".

A *piece* is what one tag stands for: a request, part of a split one, or several that were merged. A
*stray* is a tag that the server doesn't know, as when it was queued before the capture or a loss.

Times and blame:
- A request's attributed waits and service time add up exactly to its duration, and so do the totals.
  No share is negative.
- Its service is exactly the time when some piece of it was on the device.
- The rest of its time is shared among the activities whose pieces were on the device, by their
  sectors, to within a nanosecond for each gap between events. An activity with no piece there is
  never blamed. A wait goes to `idle` only when nothing is there.
- While a stray is on the device, waits go to `unknown`.
- If a stray completes without having been seen dispatched, each request still in flight has its
  wait so far moved to `unknown`. Nothing else moves a share. So a request that has already finished
  keeps its blame, even if the stray was the real cause.

Requests and pieces:
- A request finishes exactly when its last piece completes, unless it has been excluded. Until then,
  merges and splits keep all of its sectors, in order and under its own activity.
- A loss excludes and counts every request in flight. No request that was queued before the loss
  ended can finish after it. The only other way to be excluded is in a merge with a stray.
- Every queued request is counted once, as measured, excluded or unfinished.
- A queue's depths now are the numbers of its pieces that are waiting and on the device. Strays
  aren't counted.

Opens:
- A measured open's waiting, service and other time add up exactly to the time from its `B` to its
  `S`, however many of its reads overlap.
- Each moment is `waiting` if one of its reads has no piece on the device, or else `service` if it
  has a read in flight, or else `other`. Those are the reads of both its own activities, but not
  excluded ones.
- Its waiting and service are shared as a request's wait is, so an activity with nothing on the
  device is never blamed. If a stray completes without having been seen dispatched, both go to
  `unknown` for each open under way.
- The culprit that it most waited for has the most of its waiting and service, leaving out its own
  service, and is the first of any that tie. There's none only if nobody has any such time.
- An open is measured by the `S` with its mark, and by nothing else. It's excluded exactly when,
  before that `S`, there's a loss or a merge that excludes one of its reads. So no open
  that spans a loss is measured.
- Only a `B` adds an open, which keeps its number, its activity and its beginning. Once it has
  stopped or been excluded, it never changes.
- An accepted `B` or `S` affects the requests, depths, statistics and counts just as a `T` would.

Rounding, to any number of decimals:
- A rounded wait and service add up exactly to their rounded total, and so do an open's waiting,
  service and other time. The culprits' rounded times add up exactly to the rounded time they share.
- Each rounded time is less than one unit of its last digit from the true one, so one that fits is
  kept. A request's wait and an open's total are the nearest, with a half going to the even digit.

Totals and refusals:
- The statistics count as many requests as have finished. Each adds just its own times, to just its
  own activity's totals. `events_lost` adds up every loss.
- Unless the server is short of memory, an event is refused only if its time goes back, it
  contradicts what's known of its tags, its activity wasn't declared, or it would put more than
  65,536 in flight. That counts requests, the cuts that splits have made in them, and strays on the
  device. A `B` is also refused if its mark is in use, 64 opens are under way or the capture has
  10,000.
- A refused event changes no time or count.
- Starting, updating, ending or forgetting one capture changes no other, and no capture's number is
  reused until the server restarts. Ending a capture keeps its results and its first reason to end.
- No more phones hold a place at once than the limit that the bookings are given, and the bookings'
  totals are of just those that haven't been canceled.
- No bytes can make the record decoder panic.

## What's checked at run time

Apart from the decoder's, the proofs are about calls that return. Overflows, indexes and the ranges
of numbers are checked as the server runs, and a failure there ends only that connection. One in the
sums of the bookings would end the server.

## What's only tested

- That bytes are decoded to the right record, and that each connection writes to its own capture.
- That an `A` record takes effect, so that blame is shown under the right name.
- That a refused record ends its capture.
- That time is moved on before each event is applied, and that each finished request reaches the
  statistics unchanged, with whether it was in the foreground.
- The depths' peaks and means, `observed_ms`, and which waits are the worst.
- Which activities are an open's own. The proofs use the same definition as the code.
- The order of the opens and of their rows.
- That the bookings cover the memory that's really used, so that on a full server no phone or
  engineer is cut off, and that phones leave connections for engineers.
- That the other times in a sum are the nearest whenever that adds up, and which gives way if not.
- Reading `decimals D`, and putting each rounded time in its place in an answer.
- Copying the times, depths and counts into the answers, and all that's printed.

A slow model follows every sector and every open, and works out each report for itself. On drawn
records, it's compared with each request's life, with every line of every report, and with the whole
server while three phones stream at once. The reports are compared with every number of decimals,
and their printed times are added up. Example tests cover the wire format, the extreme values and
the commands. Those in src/scenes/ run the whole server on a simulated network. The scripts in test/
run the built server at its limits, with little or no memory left, and on the example above.
slow/trickle.stet takes 100 seconds, so it's run by hand, as its first lines say.

To check the proofs and run the tests, use `stet prove --thorough` and
`stet test --thorough --scripts`.
