# Reviews

## 2027-01-08, at d788894
**No bug found.** Tried on the built server:
- 3,000 random captures with merges, splits, reused tags, strays, losses and opens, against a new
  model with exact fractions. Every report agreed, and the printed times added up with `decimals`.
- The largest times and sizes, odd and pipelined commands, records sent a byte at a time or cut
  short, forgetting twice or while live, quiet phones, and a restart.
- Captures at every limit, with eight phones or 16 engineers at once, and servers of 128 MB to 1.2 GB
  that were filled, emptied and filled again. The slowest input had 64 opens under way and 256
  activities on the device: 300,000 events took 15 s, against 0.4 s for 1,500,000 ordinary ones.

### For the owner to decide
These gaps were each seen, and could hurt a user. The worst come first. Times are in milliseconds,
`camera` is in the foreground, and `Q 1 backup write 8` queues tag 1 with 8 sectors.

1. **After a loss, a bystander can get all the blame.** 0: Q 1 backup write 2048, D 1. 1: L.
   2: Q 2 update write 1, D 2, Q 3 camera read 8. 900: C 2, D 3. 901: C 3. 902: C 1.
   `blame` is `bg:update 898 100.0%`, though the backup had 2,048 of the 2,049 sectors on the device.
   An open that stops at 901 blames the update too. It's settled that finished requests aren't
   revised, but NOTES.md names only `idle` as the cost. Should such rows be flagged?
2. **Dropped or repeated events do more harm than NOTES.md says,** which is that they show "only as
   `stray_completions` and `unknown`". The server can't always tell, so that line may be what to fix.
   - A dropped `C` blames its activity from then on. 0: Q 9 update write 800, D 9, with no C 9.
     1000: Q 1 backup write 8, D 1, Q 2 camera read 8. 2000: C 1, D 2. 2001: C 2. `blame` gives
     `bg:update` 99.0%, with no stray and no `unknown`. Reusing tag 9 ends the capture.
   - A repeated `C` after its tag is reused ends the capture if the new request is waiting. If that's
     on the device, it finishes early: a read that took 899 ms was measured at 2.
3. **A full server can't give its large answers.** With `STET_MEMORY=128M`, send captures of 10,000
   opens until one is refused, which is the 58th. `opens 1` then waits 30 s, answers
   `error: the server is full` and closes, until some captures are forgotten. A `delays` of 256
   activities does the same at 1 GB. NOTES.md says only that a large answer waits for memory.
4. **`blame` and `worst` can be empty although a read took seconds.** They leave out a read that's
   still waiting when the capture ends, and one that's dispatched at once but sits for a second
   behind a large write on the device. Only `open N K` names that write. `opens` has `-` for it.
5. **A measured open can hide a storage wait.** 0: Q 1 camera read 8. 1: L. 2: B 1 camera,
   Q 2 backup write 8, D 2. 900: C 2, D 1. 901: C 1, S 1. The open is `measured`, with all 899 ms
   under `other`, as if the app hadn't been waiting for storage.
6. **A phone can lose the rest of its capture.** A requeued request ends it, as is settled. And a
   phone that sent 100,000 events and `E`, and closed without reading, had 19,554 kept. The status
   shows both, as `refused` and `disconnected`.
