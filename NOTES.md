# Notes

## Open questions
SPEC.md is a brief, so these were decided without the owner.

- **How is a wait shared when several activities are on the device?** In proportion to the sectors
  that each has there, since merging or splitting a request doesn't change that. A flush has no
  sectors, so the phone has to choose a size for it.
- **Is a split request waiting while one piece is served and another is queued?** No. It's in
  service whenever any of it is on the device.
- **Should captures survive a restart?** The brief doesn't ask for it, so they're kept in memory
  only.
- **Who may connect?** Anyone who can reach the port may stream, read and forget captures. It's
  meant for a lab's own network.

## Rules that must always hold
1. A request's attributed waits and its service time add up exactly to its total duration.
2. A split request finishes only when its last piece does.
3. A request that spans a reported loss of events is left out of the statistics, and counted
   separately.
4. No request vanishes or is counted twice, however soon its tag is reused.
5. An activity is only blamed for time when it was on the device.
6. Nothing that one phone sends changes another phone's results.
