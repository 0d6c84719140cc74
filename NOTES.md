# Notes

## Rules that must always hold
1. Times add up exactly, and so do the printed ones, with any `decimals`. A request's attributed
   waits and its service make up its duration. A measured open's rows make up the time from its `B`
   to its `S`, however many of its reads overlap.
2. A split request finishes only when its last piece does.
3. No request or open that spans a reported loss of events is measured. It's left out of the
   statistics, and counted or listed as excluded.
4. No request vanishes or is counted twice, however soon its tag is reused.
5. No request or open blames an activity for time when, by the phone's events, it wasn't on the
   device.
6. Nothing that one phone sends changes another phone's results. A phone that was told `capture N`
   and stays within its 4 MB gets the results that it would get alone.
7. Marks change no report but `opens` and `open`, beyond what a `T` in their place would.
8. `decimals` affects only the times in its own answer, and none of them is off by a whole unit of
   its last digit, or more.
9. Phones leave room for two engineers to be connected. The one exception is that a phone that's
   turned away may keep its connection for up to 8 s, so that it gets its error line.
10. Lack of memory never ends a connection without an error line, unless its engineer has stopped
    reading.

## Other rules
These are the ones that neither SPEC.md nor README.md gives.

Tags and requests:
- A capture covers one device. All of a phone's queues feed it, and they share one set of tags.
- Only pieces that are waiting can be merged or split. A merged piece is in the queue of the tag that
  remains, and a split leaves both pieces in the same queue.
- Merged requests are still measured separately, each from when it was queued. If they're split
  again, each only depends on the pieces that hold its own sectors.
- A request can't be requeued: a second dispatch of a tag that's on the device ends the capture. So
  does a 257th activity.
- A request that's in flight when its capture ends is counted as unfinished, and isn't measured.
- A split's cut stops counting toward the 65,536 in flight once its two sides are merged back.

Losses and strays:
- A loss forgets every tag, since any of them may have been reused meanwhile.
- A loss of 0 events is a loss, in case the phone doesn't know the number.
- A stray isn't an error in itself. `excluded` counts only requests that were seen being queued, and
  `stray_completions` counts the strays that complete, so a request can show in both.
- Events that a phone repeats or silently drops can give wrong times and blame, or end the capture.
  Without its `C`, a piece stays on the device and goes on being blamed. A second `C` is taken for a
  stray's if its tag is free, and for the new piece's if the tag has been reused.
- A request that has finished isn't revised when a stray turns out to have been on the device. Its
  wait can stay under `idle`, or under a bystander that was on the device too.
- Depths leave out strays and the time of a loss, so they can be too low just after one.
- Until the loss, an excluded request counts in the depths and as a culprit, since it did occupy the
  queues and the device. Only its own times are left out.

Blame:
- A flush has no sectors, so the phone has to choose the size by which it's blamed.
- An activity can be blamed for its own waits, and foreground work can be blamed too.
- An activity is its name together with whether it's in the foreground. Its id may be declared again
  at any time, which only affects later requests and opens.
- A request that didn't wait isn't listed among the worst. A tie goes to the one that finished first.
  Requests in one piece finish in the order of their last sectors.
- Tables put the longest wait first. Culprits that tie are in the order `idle`, `unknown` and then
  as declared, and activities that tie are in the order that they first finished such a request.

Opens:
- Opens may overlap, even for one activity. Those of every status count toward a capture's 10,000.
- An open counts reads that were queued before it began. Time that's spent on an excluded read or a
  stray shows as `other`.
- Excluding an open frees its mark. A merge with a stray excludes no open if its piece holds only
  writes, or reads that were excluded already.
- `opens` lists the measured ones first, with ties by number, and then the rest by number. `open`
  orders each state's rows as `blame` does, and leaves out rows of no time.

Decimals:
- The wait in a row of `totals` is always the nearest, as a request's is.
- Service is what's left of the nearest total after the wait. If that would be a whole unit off,
  which takes a half in both, the service is shown as it is, and the total's half goes to the odd
  digit.
- Other parts add up to their whole as it's printed, even if that's in another answer: `waited_for`
  to its wait, `blame` to `foreground_read_wait_ms`, `delays` to the waits in `totals`, an open's
  three times to its total, and the rows of `open` to those three.
- Where the nearest parts don't add up, as few as possible are rounded the other way, starting with
  the closest to a half. Of two that tie, the unit goes to the first in the order `waiting`,
  `service` and `other`, or `idle`, `unknown` and then as declared.
- Shares and the order of rows come from the true times.

Captures and memory:
- Forgetting a live capture disconnects its phone when that next sends something.
- No capture is dropped to make room for a new one.
- A phone that needs more than its 4 MB books the rest, and keeps its largest booking until its
  connection ends. The bookings together may take half of the memory that's left for captures.
- If a phone is told that memory is short, the records that the server took from it still give the
  reports that they'd give alone.
- Every connected phone's 4 MB is kept for it, with 0.5 MB for its connection. So are 4 MB for
  answers, and 4 MB on each core for copying findings. A new capture or a booking that would eat into
  those is refused.
- An engineer who stops reading an answer is disconnected after a minute.
