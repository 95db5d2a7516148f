# Reviews

## 2027-01-07, at 366dd31

**No bug found.** I tried the package from a separate program that imports it:

- 6,000 random networks of six devices, with overlapping sets, remembered names, varied timings, merges, rejoins and roll calls. Nobody lost a name before the merge. Afterwards every claim held unique names, and every device's `holder_of` was right.
- 200 Kitchens that start together or merge, with and without remembered names, and two devices that merge with the same 10,000 claims.
- Every mix of the smallest and largest `Timing` values, at both ends of the clock. Nothing panicked.
- Two million damaged packets, and a message with two million names.
- Odd spellings, blank names, swapped remembered names, and both of README.md's examples.

### For the owner to decide

Each of these follows the written rules, but could hurt a user. The timing is the default unless it's given.

1. **A claim can skip a free name and never get any.** Its `rename` stops counting at 3, as `"{name} ({min(attempt, 3)})"` does. Others hold "Kitchen" and "Kitchen (3)". A new device has heard only "Kitchen (2)" announced when it claims "Kitchen", and that holder is silent until its goodbye a second later. The claim skips to "Kitchen (3)" and insists on it. After 24 hours it has no name and no event. Without that entry, it gains "Kitchen (2)" within a second. The directory's ticket only sends a claim back when it would give up, which this one never does. README.md called it proved that the directory never rules an alternative out, and now names this case. Should such a claim go back too?
2. **A claim can give up on a free name without probing for it.** Another device holds B. Mine claims A and B as a set, numbered, and then A alone, with a `rename` that returns none. The second claim gives up at the first tick. The first moves on to "A (2)" and "B (2)", so nobody ever holds A. Should a claim wait while the one in its way is only probing?
3. **One claim's remembered name can cost another its preferred name.** A device claims "Kitchen" remembering "Den", and then "Den" remembering "Den". The first gains "Den", and the second "Den (2)". Rule 14 in NOTES.md only holds of a claim's own remembered names.
4. **An insisting device can keep free names from a weaker one,** as README.md warns. A rival with a `probe_interval` of 5 s had no name after an hour. Nor had one with the same timing, whose 30 names were each wanted by a different insisting claim. No event tells the app that it's stuck.
5. **Some names in capitals count as different names.** Two devices kept "IŞIK" and "Işık", and likewise "İPEK" and "ipek", and "ΚΟΥΖΙΝΑ" and "Κουζίνα". So did "Kitchen" with and without a zero-width space. That's how `unicode.name_key` compares them.
6. **A newcomer whose link is down for its first second can take an established name.** "a" had held "Kitchen" for 100 s. "z" probed unheard and gained it too, and "a" lost it once the link came up. The app has to call `rejoin` then. Two devices with one id both kept "Kitchen" for the hour that I ran them, and one forged announcement took a name.
7. **A crowd without remembered names settles slowly.** The last of 200 numbered Kitchens had no name for 18 minutes. With remembered names, all had theirs in a second.
8. **`holder_of` can name a device that has gone,** for 90 s, even though the real holder has announced since.
9. **README.md's example of saving names fails at start-up if kitchen.json is empty or cut short.** It could start without remembered names instead.

## 2027-01-07, second review, at a551a3c

**No bug found.** I looked where the review above didn't, again from separate programs:

- Six million random calls on 20,000 devices with no jitter, each compared with a model in Python. They mixed remembered names, skipping, going back, unusable sets, giving up, slowdowns, roll calls, releases and rejoins. Every broadcast, event, entry and `next_tick` agreed.
- Ten processes on real UDP sockets over loopback, killed and restarted beside a newcomer. All ten got their saved names back, and each directory listed everyone else.
- 1,500 networks of eight devices with one-way links, rejoins, and lost, repeated and reordered messages. Once the channel was sound, the names settled within 30 s, and the directories were right.
- 200 holders of one name that meet at once. Their answers died out after about 1,000 announcements.
- Two million new sets through a full directory. No `hear` took a millisecond, and the process stayed under 40 MB.
- The case and accent forms of every character in Unicode 14, and names with 32,000 accents. Only the Turkish ı, noted above, differed from its capital.
- Today's packets, read by the version before the directory. It refuses just the roll call.

### For the owner to decide

These also follow the written rules, but could hurt a user. The timing is the default.

10. **One newcomer can change every speaker's name after a power cut.** Ten speakers remember "Kitchen" to "Kitchen (10)". A new one starts first and gains "Kitchen", and then the ten start in that order, 5 s apart. Each takes the name of the next, so all ten change, and every shortcut points at the wrong speaker. In random orders, three changed on average. Even if all start together, a newcomer whose id sorts later takes "Kitchen" from the speaker that had it. Should a claim without remembered names wait longer at start-up?
11. **Remembered names outlive a change of preferred name.** A claim that prefers "Den" and remembers "Kitchen" gains "Kitchen" and keeps it. README.md's example saves only the gained names, so in an app that copies it, a user's renaming is ignored until the app drops them. The example could save the preferred names too, and compare them.
12. **Ordinary packet loss can cost an established device its name.** "a" has held "Kitchen" for 100 s when "z" claims it. With 10% of messages lost, "z" took it in 8 of 1,000 runs, and with 30% in 141. Unlike case 6, the app has no sign that it should call `rejoin`. README.md warns of two holders for a while, but not that the older one may be the loser.
13. **A stray space gives two devices names that look the same.** "Kitchen " and "Kitchen" are one name, but `numbered` turns them into "Kitchen  (2)", with two spaces, and "Kitchen (2)", which differ. With "Kitchen" taken, two devices gained one each. Should `numbered` trim the name?
14. **The directory stops helping just past 1,000 taken names.** A newcomer that listed every holder had a name in about a second among 1,000 Kitchens. It took 7 minutes among 1,100, and 41 minutes among 1,500, since a look that finds nothing moves on by only one attempt.
15. **Claims that wait for their own device's names are costly for as long as they wait.** A device holds 1,000 sets of two names, and claims each again with a `rename` that always offers the same names. One `tick` in every 5 s then takes 0.2 s. With 10,000 sets it takes 23 s, longer than the pause, and the device defends nothing meanwhile. The cost that README.md gives for many claims on one name is paid only once.
