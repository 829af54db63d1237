# Notes

## Rules that always hold

1. A reading that the server has stored is never changed or lost.
2. Reporting or withdrawing a visit changes no reading outside the period between the visits on either side of it.
3. The jump from a reported cleaning, measured or not, is never shown as a change in the sea: an edge across one is `sea` only if both readings have the values of hand checks. Across one, salinity moves only as the hand checks did, unless a side is provisional and there's a gap, a visit with a `-` or a check that's over 20 out. What the sensor read while it was being cleaned is never used.
4. Every reading since a buoy's last hand measurement is marked provisional, and so is every spell that has one.
5. No low reading is left out of a plot's spells, and time without readings is never counted as known.
6. Only the gateway adds readings, and no family can change what another reported.
7. No new visit of more than six hours is stored unless its family said `ashore`.
8. Time between neighbouring usable readings counts as watched just when they're at most 70 minutes apart.
9. Reporting or taking back a lone check changes no reading outside its own period, and none beyond the measured errors on either side of its reading.
10. The order in which readings, visits and checks arrive changes no correction.
11. With no number, or with 0, `SPELLS` joins no spells. Whatever the number, every low reading is in just one listed spell, the totals are the same, and spells are never joined across a gap.
12. No check corrects a reading by more than 20.
13. A launch time changes only when its owner says `mend`.

## Other rules

The owner has settled these rules and limits:

1. The check after a cleaning belongs to the period that it opens. The last measured error is held steady over the readings since, and the drift that a visit finds is never applied past that visit.
2. A launch is a clean and right start, and needs no hand check. It counts as a measured error of 0, unless its period's first reading is more than 14 days later.
3. Drift is an offset that grows evenly from one measured error to the next, and not a factor.
4. The server knows of a cleaning only by its report, in which either salinity, or both, may be `-`. That side measures no error. Any family may also report a lone check, with no cleaning, which never blocks a visit or a launch time.
5. A reading is corrected just when its period has two or more measured errors, and it lies from the first to the last. A rate of growth runs between the same two, or, if the period since the last cleaning has just one, from 0 at that visit's end. Other readings stay provisional, for good unless a late reading or check fills the gap, but they and their spells are still listed.
6. The server isn't told a buoy's interval. A change in the sea between a check and its reading is taken for the sensor's error.
7. Only the family that reported a visit or a lone check may take it back, and not even the buoy's owner can. Likewise, a launch time that's too late hides the readings before it until the owner mends it.
8. Replies to the gateway aren't signed.
9. Families with a token are neighbours, and aren't limited in rate. Each may use half of the room, so two can fill it, and one can slow the others' reads. The store's own upkeep is an exception to the rules on who may read and change it.

These hold too:

- Corrections are worked out when they're read, so a late reading, visit or check can still change a corrected period.
- Each of a visit's two checks is believed or not by itself. One that's over 20 out still cuts the period, and its visit still counts as a cleaning.
- A visit is refused as `long` after the refusals that the line and the clock decide, and before those that depend on what's stored. So one that's stored needs `ashore` each time that it's sent again.
- Another launch time is refused as `conflict` only if nothing else refuses it. Any other word in the place of `mend` is `bad`.
- The word `ashore` isn't stored, and any other word in its place is `bad`. A long visit that's stored stays until it's withdrawn, whether or not it came with that word.
- If a period has just one reading, and both visits' checks are near that and believed, the closing check gives its value. Both count as measured errors, so it's corrected.
- A check that takes a reading from the very time of the launch gives that reading its value. The launch still counts as the first measured error, so the reading is corrected, and a rate starts from 0.
- A launch that's too early to be a measured error is still the buoy's `last-cleaned` until its first visit, and the due time is counted from it.
- A lone check at exactly one of a visit's times is no conflict. It belongs to the period that ends or starts there.
- A lone check that's sent again is answered with the error that it finds now, even if the buoy is full.
- The period since the last cleaning sets the due time only if that's sooner by the minute. In a tie, the drift that's shown stays the finished period's, or `-`.
- A corrected salinity is never below 0.
- One limit of 70 minutes, with exactly 70 inside it, decides watched and low time, spells and their edges, and whether a hand check is compared with a reading. It applies to all stored history.
- The time from one usable reading to the next can be watched even during a cleaning. It's low if the earlier reading is, and provisional if either is.
- Only the steps between a window's own readings are counted, so a day of hourly readings has 23 watched hours.
- The reading that shows that a spell is over isn't one of its own, so it doesn't make it provisional. In a joined spell it does if it's in a break.
- The number after a `SPELLS` window may have leading zeros. A wrong one is `bad` even if the window's times are in the wrong order.
- Minutes are rounded down, as is the time until a buoy is due. Buoys that are due together are listed in order of name.
- Times are kept to the microsecond.
- A reading or a check may be up to ten minutes ahead of the server's clock.
- Every family that's signed in can read everything, and report a visit to any buoy.
- A plot that's moved to another buoy, or given another threshold, has its whole past judged that way.
- Buoys and plots are never removed. There's room for 1,000 buoys, 10,000 visits to each and as many lone checks, and 50,000 plots. One family may use half of each.
- A connection is closed after five idle minutes, or a line of over 1,024 bytes.
