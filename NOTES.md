# Notes

## Open questions
- **Does a probe that loses the comparison contest a claim?** We say no. If it did, two simultaneous claimants would both back off, and there would be no winner.
- **Is this meant to speak multicast DNS?** We say no. It borrows the ideas and the timing of RFC 6762, sections 8 and 9, but has its own messages.
- **Is "kitchen" the same name as "Kitchen"?** We say yes, since a person couldn't tell them apart by ear.

## Rules that must always hold
1. My device never uses a name until all its probes for it have gone uncontested.
2. Two rivals that hear each other pick the same winner.
3. Hearing its own messages never costs my device a name, or delays it.
4. I get all the names of a set or none of them, and they go together too.
5. A newcomer's probe never takes a name that my device holds, and is always answered.
6. After two networks merge, each name ends up with one holder.
7. A device that keeps meeting conflicts slows down, and doesn't flood the channel.
