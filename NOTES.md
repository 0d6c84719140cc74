# Notes

## Open questions
SPEC.md is a brief, so these were decided without the owner.

- **How is a wait shared when several activities are on the device?** In proportion to the sectors
  that each has there, since merging or splitting a request doesn't change that. A flush has no
  sectors, so the phone has to choose a size for it.
- **Is a split request waiting while one piece is served and another is queued?** No. It's in
  service whenever any of it is on the device.
- **Should a finished request be revised when unseen work comes to light?** It isn't. If a read waits
  900 ms just after a loss, and finishes before a stray completes, its wait stays under `idle`
  although the device was busy. Revising would move every wait since the loss to `unknown`, so one
  late or bogus completion could wipe out a capture's blame.
- **Is a second completion of a tag an error?** No, it's taken for a stray, since freed tags aren't
  remembered. So a phone that repeats or silently drops events isn't refused for that, and shows
  only as `stray_completions` and `unknown`.
- **Should a request that merges with a stray be measured?** It's excluded, even if no loss was
  reported, which can hide a long wait at the start of a capture. It could be measured as long as
  the merged piece isn't split again.
- **Is a loss of 0 events a loss?** Yes, in case the phone doesn't know the number. So a phone that
  regularly reports "0 lost" has all that's in flight excluded each time.
- **Do excluded requests count in the depths, and as culprits?** Until the loss, they do, since they
  did occupy the queues and the device. Only their own times are left out.
- **Are 256 activities enough, and can a request be requeued?** A 257th activity ends the capture,
  and so does a second dispatch of a tag that's on the device. Real phones may do both.
- **Should captures survive a restart?** The brief doesn't ask for it, so they're kept in memory
  only.
- **Who may connect?** Anyone who can reach the port may stream, read and forget captures. It's
  meant for a lab's own network.

## Rules that must always hold
1. A request's attributed waits and its service time add up exactly to its total duration.
2. A split request finishes only when its last piece does.
3. A request that spans a reported loss of events is left out of the statistics, and counted
   separately.
4. No request vanishes or is counted twice, however soon its tag is reused.
5. An activity is only blamed for time when it was on the device.
6. Nothing that one phone sends changes another phone's results. At most it can leave no room for a
   new capture, or for one that needs more than its own share of memory, and that phone is told so.

## Other rules
Tags and requests:
- A capture covers one device. All of a phone's queues feed it, and they share one set of tags.
- Only pieces that are waiting can be merged or split. A merged piece is in the queue of the tag that
  remains, and a split leaves both pieces in the same queue.
- Merged requests are still measured separately, each from when it was queued. If they're split
  again, each only depends on the pieces that hold its own sectors.
- A request that's in flight when its capture ends is counted as unfinished, and isn't measured.
- The limit of 65,536 in flight counts each request, each cut that a split has made inside one, and
  each stray on the device. A cut stops counting once its two sides are merged back together.

Losses:
- A loss forgets every tag, since any of them may have been reused meanwhile.
- A tag that isn't known is a *stray*, which isn't an error in itself. Its request began before the
  capture, or before a loss ended. `excluded` counts only requests that were seen being queued, and
  `stray_completions` counts the strays that complete, so a request can show in both.
- A request that's merged with a stray is excluded too, since a later split couldn't be placed.
- While a stray is on the device, all waiting is charged to `unknown`, since its size isn't known.
- If a stray completes without having been seen dispatched, the device was busier than it looked.
  Each request that's still in flight then has its wait so far charged to `unknown`, and any later
  wait is shared as usual. One that has already finished isn't revised.
- Depths leave out strays and the time of a loss, so they can be too low just after one. They do
  include the time before the loss of a request that it excluded.

Blame:
- An activity can be blamed for its own waits, and foreground work can be blamed too.
- An activity is its name together with whether it's in the foreground. Its id may be declared again
  at any time, which only affects later requests.
- Between two events, each activity's share is within a nanosecond of exact.
- A request that didn't wait isn't listed among the worst. A tie goes to the one that finished first.
  Requests in one piece finish in the order of their last sectors.
- Tables put the longest wait first. Culprits that tie are in the order `idle`, `unknown` and then
  as declared, and activities that tie are in the order that they first finished such a request.

Captures:
- A refused record leaves no trace in the statistics, not even of its time.
- A phone that reconnects starts a new capture. A capture's number is never used again until the
  server restarts.
- When there's no room, a new capture is refused, and no old one is dropped.
- A phone that needs more than its 4 MB books the rest, and keeps its largest booking until its
  connection ends. The bookings together may take half of the memory that's left for captures.
- A large answer waits until there's memory for it. While memory is short, an engineer who stops
  reading one is disconnected after a few seconds.
- Forgetting a live capture disconnects its phone when that next sends something.
