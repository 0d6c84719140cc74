# Notes

## Open questions
- Should a phone that's turned away be cut off at once? Today it keeps its connection for up to 8 s
  if it goes on sending, so that a reset can't lose its error line. So three times as many such
  phones as the server takes could use up the connections for that long, despite rule 13.

## Rules that must always hold
1. A request's attributed waits and its service time add up exactly to its total duration.
2. A split request finishes only when its last piece does.
3. A request that spans a reported loss of events is left out of the statistics, and counted
   separately.
4. No request vanishes or is counted twice, however soon its tag is reused.
5. An activity is only blamed for time when it was on the device.
6. Nothing that one phone sends changes another phone's results. A phone that was told `capture N`
   and stays within its 4 MB gets the results that it would get alone.
7. A measured open's rows add up exactly to the time from its `B` to its `S`, however many of its
   reads overlap.
8. No open that spans a loss is measured, and no open blames an activity for time when it wasn't on
   the device.
9. Marks change no report but `opens` and `open`, beyond what a `T` in their place would, and they
   don't noticeably slow a capture that has none.
10. Without `decimals`, and with `decimals 6`, every answer shows each time to the nanosecond.
11. No printed time is off by a whole unit of its last digit, or more.
12. Asking with `decimals` changes nothing in a capture, or in any later answer.
13. Phones always leave room for two engineers to be connected.
14. Lack of memory never ends a connection without an error line, unless its engineer has stopped
    reading.

## Other rules
Tags and requests:
- A capture covers one device. All of a phone's queues feed it, and they share one set of tags.
- Only pieces that are waiting can be merged or split. A merged piece is in the queue of the tag that
  remains, and a split leaves both pieces in the same queue.
- Merged requests are still measured separately, each from when it was queued. If they're split
  again, each only depends on the pieces that hold its own sectors.
- A split request is in service whenever any of it is on the device, even if another piece is queued.
- A request can't be requeued: a second dispatch of a tag that's on the device ends the capture. So
  does a 257th activity.
- A request that's in flight when its capture ends is counted as unfinished, and isn't measured.
- The limit of 65,536 in flight counts each request, each cut that a split has made inside one, and
  each stray on the device. A cut stops counting once its two sides are merged back together.

Losses:
- A loss forgets every tag, since any of them may have been reused meanwhile.
- A loss of 0 events is a loss, in case the phone doesn't know the number.
- A tag that isn't known is a *stray*, which isn't an error in itself. Its request began before the
  capture, or before a loss ended. `excluded` counts only requests that were seen being queued, and
  `stray_completions` counts the strays that complete, so a request can show in both.
- A second completion of a tag is taken for a stray, since freed tags aren't remembered. So a phone
  that repeats or silently drops events shows only as `stray_completions` and `unknown`.
- A request that's merged with a stray is excluded too, even if no loss was reported, since a later
  split couldn't be placed.
- While a stray is on the device, all waiting is charged to `unknown`, since its size isn't known.
- If a stray completes without having been seen dispatched, the device was busier than it looked.
  Each request that's still in flight then has its wait so far charged to `unknown`, and any later
  wait is shared as usual. One that has already finished isn't revised, so its wait can stay under
  `idle` although the device was busy.
- Depths leave out strays and the time of a loss, so they can be too low just after one.
- Until the loss, an excluded request counts in the depths and as a culprit, since it did occupy the
  queues and the device. Only its own times are left out.

Blame:
- A wait is shared in proportion to the sectors that each activity has on the device. A flush has no
  sectors, so the phone has to choose a size for it.
- An activity can be blamed for its own waits, and foreground work can be blamed too.
- An activity is its name together with whether it's in the foreground. Its id may be declared again
  at any time, which only affects later requests.
- Between two events, each activity's share is within a nanosecond of exact.
- A request that didn't wait isn't listed among the worst. A tie goes to the one that finished first.
  Requests in one piece finish in the order of their last sectors.
- Tables put the longest wait first. Culprits that tie are in the order `idle`, `unknown` and then
  as declared, and activities that tie are in the order that they first finished such a request.

Opens:
- A `B` begins an open, which takes the capture's next number, from 1. The `S` with its mark stops
  it, makes it `measured` and frees the mark. An `S` whose mark isn't in use only passes time.
- An open keeps the activity that its id stood for at its `B`. That may be in the background, and
  opens may overlap, even for one activity.
- A `B` is refused if its mark is in use, its activity is undeclared, 64 opens are under way, or the
  capture already has 10,000, of any status.
- An open's reads are those that its own activities have in flight, whenever they were queued, but
  not excluded ones. Each moment is `waiting` if any of them waits, or else `service` if any is in
  service, or else `other`. So time that's spent on an excluded read or a stray shows as `other`.
- Both `waiting` and `service` are shared out as a request's wait is, among all that's on the device.
- If a stray completes without having been seen dispatched, each open under way has its waiting so
  far, and its service so far, charged to `unknown`. A stopped open never changes.
- A loss makes every open under way `excluded`, and frees its mark. A merge that excludes a read does
  the same to the opens whose read that is. One that excludes only writes doesn't, and nor does
  one whose reads were excluded already. Any other open that hasn't stopped is `unfinished`.
- `opens` lists the measured ones first, longest first and with ties by number, and then the rest by
  number. `open` orders each state's rows as `blame` does, and leaves out rows of no time.

Decimals:
- Rules 1 and 7 hold for the printed times too, with any `decimals`. So a time goes to the nearest,
  with a half going to the even digit, except where its sum then wouldn't add up.
- The wait of a request or of a row of `totals` is always the nearest, and so is an open's total.
- Service is what's left of the nearest total after the wait. If that would be a whole unit off,
  which takes a half in both, the service is shown as it is, and the total's half goes to the odd
  digit.
- Other parts add up to their whole as it's printed, even if that's in another answer: `waited_for`
  to its wait, `blame` to `foreground_read_wait_ms`, `delays` to the waits in `totals`, an open's
  three times to its total, and the rows of `open` to those three.
- Where the nearest parts don't add up, as few as possible are rounded the other way, starting with
  the closest to a half. Of two that tie, the unit goes to the first in the order `waiting`,
  `service` and `other`, or `idle`, `unknown` and then as declared.
- Shares and the order of rows come from the true times.

Captures:
- Captures are kept in memory only, and don't survive a restart.
- Anyone who can reach the port may stream, read and forget captures. It's meant for a lab's own
  network.
- A refused record leaves no trace in the statistics, not even of its time.
- A phone that reconnects starts a new capture. A capture's number is never used again until the
  server restarts.
- Memory is a limit that the phones share. When there's no room, a new capture is refused, and no old
  one is dropped. A phone that needs more than its 4 MB may be told that memory is short. The records
  that the server took from it always give the reports that they'd give alone.
- A phone that needs more than its 4 MB, counting its opens, books the rest, and keeps its largest
  booking until its connection ends. The bookings together may take half of the memory that's left
  for captures.
- Every connected phone's 4 MB is kept for it, with 0.5 MB for its connection. So are 4 MB for
  answers, and 4 MB on each core for copying findings. A new capture or a booking that would eat into
  those is refused.
- An engineer who stops reading an answer is disconnected after a minute.
- Forgetting a live capture disconnects its phone when that next sends something.
