# Reviews

## 2027-01-08, at d788894
**No bug found.** Tried on the built server:
- 3,000 random captures with merges, splits, reused tags, strays, losses and opens, against a new
  model with exact fractions. Every report agreed, and the printed times added up with `decimals`.
- The largest times and sizes, odd and pipelined commands, records sent a byte at a time or cut
  short, forgetting twice or while live, quiet phones, and a restart.
- Captures at every limit, with eight phones or 16 engineers at once, and servers of 128 MB to 1.2 GB
  that were filled, emptied and filled again. The slowest input had 64 opens under way and 256
  activities on the device: 300,000 events took 15 s, against 0.4 s for 1,500,000 ordinary ones.

### For the owner to decide
These gaps were each seen, and could hurt a user. The worst come first. Times are in milliseconds,
`camera` is in the foreground, and `Q 1 backup write 8` queues tag 1 with 8 sectors.

1. **After a loss, a bystander can get all the blame.** 0: Q 1 backup write 2048, D 1. 1: L.
   2: Q 2 update write 1, D 2, Q 3 camera read 8. 900: C 2, D 3. 901: C 3. 902: C 1.
   `blame` is `bg:update 898 100.0%`, though the backup had 2,048 of the 2,049 sectors on the device.
   An open that stops at 901 blames the update too. It's settled that finished requests aren't
   revised, but NOTES.md names only `idle` as the cost. Should such rows be flagged?
2. **Dropped or repeated events do more harm than NOTES.md says,** which is that they show "only as
   `stray_completions` and `unknown`". The server can't always tell, so that line may be what to fix.
   - A dropped `C` blames its activity from then on. 0: Q 9 update write 800, D 9, with no C 9.
     1000: Q 1 backup write 8, D 1, Q 2 camera read 8. 2000: C 1, D 2. 2001: C 2. `blame` gives
     `bg:update` 99.0%, with no stray and no `unknown`. Reusing tag 9 ends the capture.
   - A repeated `C` after its tag is reused ends the capture if the new request is waiting. If that's
     on the device, it finishes early: a read that took 899 ms was measured at 2.
3. **A full server can't give its large answers.** With `STET_MEMORY=128M`, send captures of 10,000
   opens until one is refused, which is the 58th. `opens 1` then waits 30 s, answers
   `error: the server is full` and closes, until some captures are forgotten. A `delays` of 256
   activities does the same at 1 GB. NOTES.md says only that a large answer waits for memory.
4. **`blame` and `worst` can be empty although a read took seconds.** They leave out a read that's
   still waiting when the capture ends, and one that's dispatched at once but sits for a second
   behind a large write on the device. Only `open N K` names that write. `opens` has `-` for it.
5. **A measured open can hide a storage wait.** 0: Q 1 camera read 8. 1: L. 2: B 1 camera,
   Q 2 backup write 8, D 2. 900: C 2, D 1. 901: C 1, S 1. The open is `measured`, with all 899 ms
   under `other`, as if the app hadn't been waiting for storage.
6. **A phone can lose the rest of its capture.** A requeued request ends it, as is settled. And a
   phone that sent 100,000 events and `E`, and closed without reading, had 19,554 kept. The status
   shows both, as `refused` and `disconnected`.

## 2027-01-08, again, at 6906ef1
**Two bugs found.** Both were seen only on a server that's full of captures and has many heavy phones.
No time or blame was wrong. These were also tried on the built server, and held:
- 2,000 true histories, of which the server got only parts, with a late start and real losses. None
  was refused. All 157,765 measured requests had their true service and total, and none spanned a loss.
- Five engineers polling two large live captures for 70 s, and 200 phones sending a record at a time.
- The order of 131,072 tied rows with every `decimals`, names and records that look like HTTP or TLS,
  and engineers who close their sending side or pause for 12 s.
- A late 256th activity with 65,536 requests in flight, sparse tags, and storms of losses, strays and
  declarations. The slowest input built a piece of 65,536 requests and split it up again, in 7 s.

### Bugs
Below, every request has 8 sectors and is on queue 0, times are 0 unless given, and only activity 0
is in the foreground. To *use* an activity is to send Q, D and C for one read, and then for one write.
To *fill* the server is to send whole captures that declare 200 activities and use each twice, until
one is told `error: no room for another capture`.

1. **Heavy phones get ordinary ones cut off, and their events are lost.**
   - Input: with `STET_MEMORY=1G`, 120 phones connect and are told `capture N`. Fill the server, which
     takes about 150 captures. The phones then send in turn, 30 ms apart, and stay connected.
     - The first 110 declare activity 0, queue 7,400 reads, and dispatch and complete each. Then they
       declare activities 0 to 255, and use 254, 0 to 159, 255, and 0 to 159 again.
     - The last ten declare 60 activities, use the last, and queue 2,500 reads of activity 0.
     - Half a second later, all send `E`.
   - Right answer: `ok 2567 records` for each of the ten. README.md says that a phone's 4 MB is enough
     for 2,500 requests among 60 activities. NOTES.md says "Every connected phone's 4 MB is kept for
     it", and its rule 6 is that nothing one phone sends changes another's results. Each heavy phone
     should get `ok`, or be told that memory is short.
   - What happened: in three runs, 7, 9 and 8 of the ten had their connections reset, with no error
     line, and so did three heavy phones each time. No phone was told that memory was short. The
     ordinary ones that I looked at had `status disconnected`, as if the phone had hung up, and 160 of
     their 2,506 events. All 120 get `ok` if the 110 send only `E`, or if the server isn't filled.
   - A smaller case: with `STET_MEMORY=128M` and just 15 heavy phones, three are reset.
2. **A large answer is dropped without a word when phones use their own 4 MB meanwhile.**
   - Input: with `STET_MEMORY=256M`, capture 1 declares 256 activities with 64-byte names. Each queues
     a read and a write, which wait 0.256 ms while another write of each is on the device, and then
     all complete. Next, 24 phones connect. Fill the server, which takes 47 captures. One engineer
     asks `delays 1`. After 20 ms, each phone declares 256 activities, dispatches a write of the last,
     and sends 600 opens of activity 0 in turn, each with a read that waits 1 µs and is served for 1 µs.
   - Right answer: the table, since NOTES.md says "A large answer waits until there's memory for it",
     or at worst `error: the server is full`. Only an engineer who stops reading may be disconnected.
   - What happened: in five runs of five, the engineer's connection was reset within 0.2 s, with no
     byte sent. That also happened at 512 MB, but not at 1 GB. The phones all got `ok`, and if they
     stay quiet the table arrives. Unlike gap 3 above, there's no wait and no error.

### For the owner to decide
These gaps were each seen too, and are written as in the first review.

1. **An open shows no wait if its app comes to the foreground just after the `B`.** Declare `camera`
   as background. 0: B 1 camera. Declare its id again as foreground. 0: Q 1 backup write 8, D 1,
   Q 2 camera read 8. 900: C 1, D 2. 901: C 2, S 1. The open is `measured` with all 901 ms under
   `other`, while `blame` gives the backup 900. That's as settled, but opening an app is just when it
   moves to the foreground. Should README.md tell phones to declare that before the `B`?
2. **An open that waits for its own write names no culprit.** With `camera` in the foreground all
   along and its request a write, the same events also give 901 ms of `other`.
3. **A nanosecond of disorder between queues ends a capture.** A `Q` on queue 0 at 5,000 ns and then
   one on queue 1 at 4,999 ns gives `time went back`. So a phone has to sort all its cores' events.
4. **Phones can shut the engineers out.** A server of 1 GB takes 128 connections, and one of 128 MB
   takes 16. With that many quiet phones, even `captures` and `forget 1` get
   `error: the server is full`. Neither README.md nor NOTES.md gives this limit.
