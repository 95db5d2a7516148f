# Notes

## Open questions
None.

## Rules that must always hold
1. My device never uses a name until all its probes for it have gone uncontested.
2. Two rivals that hear each other pick the same winner, and don't both gain the name.
3. Hearing its own messages never costs my device a name, or delays it.
4. I get all the names of a set or none of them, and they go together too. An event tells me each time that they come or go.
5. A newcomer's probe never takes a name that my device holds, and is always answered.
6. After two networks merge, each name ends up with one holder.
7. A device that keeps meeting conflicts slows down, and doesn't flood the channel. Its wait is always long enough for an unslowed rival with the same timing to defer and finish a round of probes.
8. Names that differ in my preferred set differ in every set that my device probes for or gains. Remembered names that would break this are ignored.
9. Two names that are the same are still the same when both are given the same number.
10. The directory lists only whole sets that another device announced, and never one that has expired or that I've since heard it withdraw.
11. A claim never gives up on the directory's word alone.
12. However many roll calls arrive, a held set's routine announcements are at least `announce_interval` apart.
13. My `rename` is only ever given a preferred name.
14. A claim's own remembered names never make it miss its preferred set. Once it leaves them, that's the next set that it considers.
15. A claim never insists on a set that it's offered twice in a row while an alternative that it skipped is still untried.
16. Whatever is in the saved file, an app that follows README.md's example starts, and never takes back names that it saved for other preferred names.

## Other rules
- A renamed or remembered set keeps its names, even if the preferred ones become free.
- A weaker probe doesn't contest or delay a claim. A claim that has sent its last probe repeats it in answer to each one.
- A claim that loses to a probe waits for `deferral` and tries the same names again, which isn't a conflict. Only a holder's announcement makes it rename, and each set that gives way to one is one conflict, whether it was held or only probed for.
- A slowdown delays the new rounds of probes of all a device's claims, but not its answers or announcements. Each claim waits by itself, so by default 200 disputed claims send 200 probes every 5 s. The slowdown only ends when a slowed device's wait and then `quiet_period` have passed without a conflict, which is 15 s by default.
- Claims pick their sets at the next tick, in the order that they were made, and remembered names aren't reserved until then. If two claims on one device want a name, the one that's already after it keeps it, and the other moves on.
- If different attempts offer the same name that the device is using, a claim may pause its search for `slowdown` at a time.
- A claim that has left its remembered names, or found one in use on the device, doesn't return to them before it gives up.
- The directory can skip an alternative that repeats the preferred names.
- A device broadcasts a goodbye whenever it stops holding a set. Hearing one changes only the directory.
- Releasing a claim that holds nothing gives no broadcast and no event.
- Each held set draws its own jitter for each roll call.
- A set that's lost and gained again is announced on gaining, however recently it was announced before the loss.
- Expired entries don't count toward the directory's 10,000. Of the others, the one "heard first" is the one that was passed to `hear` first.
