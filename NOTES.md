# Notes

## Rules that always hold

1. A reading that the server has stored is never changed or lost.
2. Only the gateway adds readings, and no family can change what another reported.
3. A launch time changes only when its owner says `mend`.
4. No new visit of more than six hours is stored unless its family said `ashore`.
5. Reporting or withdrawing a visit changes no reading outside the period between the visits on either side of it. Reporting or taking back a lone check changes none outside its own period, and none beyond the measured errors on either side of its reading.
6. The order in which readings, visits and checks arrive changes no correction.
7. No check corrects a reading by more than 20.
8. The jump from a reported cleaning, measured or not, is never shown as a change in the sea: an edge across one is `sea` only if both readings have the values of hand checks. Across one, salinity moves only as the hand checks did, unless a side is provisional and there's a gap, a visit with a `-` or a check that's over 20 out. What the sensor read while it was being cleaned is never used.
9. Every reading since a buoy's last hand measurement is marked provisional, and so is every spell that has one.
10. Every low reading is in just one listed spell, and the totals are the same, whatever number `SPELLS` is given. With no number, or with 0, it joins no spells.
11. Time without readings is never counted as known. The time between neighbouring usable readings is watched just when they're at most 70 minutes apart, and spells are never joined across a longer gap.

## Other rules

These are the ones that neither SPEC.md nor README.md gives.

### Corrections

- Each of a visit's two checks is believed or not by itself. A visit cuts the period, and counts as a cleaning, whatever they find.
- If a period has just one reading, and both visits' checks measure its error, those are two measured errors, so it's corrected.
- A check that takes a reading from the very time of the launch gives that reading its value. The launch still counts as the first measured error, so the reading is corrected, and a rate starts from 0.
- A lone check never blocks a visit or a launch time. One at exactly either of a visit's times belongs to the period that ends or starts there.
- Times are kept to the microsecond. An error on the line is rounded to the nearest hundredth, and in a tie to the even one.

### Spells

- The time from one usable reading to the next is provisional if either of them is.
- Only the steps between a window's own readings are counted, so a day of hourly readings has 23 watched hours.
- The reading that shows that a spell is over isn't one of its own, so it doesn't make it provisional.
- The minutes in a reply are rounded down.
- A plot that's moved to another buoy, or given another threshold, has its whole past judged that way.

### The cleaning order

- Until its first visit, a buoy's launch is its `last-cleaned`, and the due time is counted from that, even if it's too early to be a measured error.
- The time until a buoy is due is rounded down to the minute, and the current period has to make that sooner. In a tie, the drift that's shown stays the finished period's, or `-`.
- Buoys that are due together are listed in order of name.

### Requests

- Any other word in the place of `mend` or `ashore` is `bad`.
- Another launch time is refused as `conflict` only if nothing else refuses it.
- A visit is refused as `long` after the refusals that the line and the clock decide, and before those that depend on what's stored. The word `ashore` isn't stored, so a long visit needs it each time that it's sent.
- A lone check that's sent again is answered with the error that it finds now, even if the buoy is full.
- The number after a `SPELLS` window may have leading zeros. A wrong one is `bad` even if the window's times are in the wrong order.
- Families with a token are trusted as neighbours, and aren't limited in rate. So two can fill the room, and one can slow the others' reads.
- A connection is closed after five idle minutes, or a line of over 1,024 bytes.
