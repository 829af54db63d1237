# Notes

## Open questions

1. **Should the hand check after the latest cleaning adjust the readings since?** The spec says both that a correction stays between its two visits, and that a cleaning never shows as a change in the sea. If a clean sensor still reads 3 too low, leaving the new readings raw would show a drop at the cleaning. So the check after a cleaning belongs to the period that it opens: its error is held steady over the provisional readings. The drift that a visit finds is never applied past that visit.
2. **What opens a buoy's first period?** Its launch counts as a visit at which the sensor was clean and right.
3. **Is drift an offset or a factor?** It's taken as an offset that grows evenly with time. If growth really scales the readings, water that's much fresher than at the checks is reported a little too salty.
4. **Are there hand checks without a cleaning?** None are taken. A visit is a cleaning with a check on each side.
5. **What should be shown when a hand check has no reading within an hour?** That check finds no error, so the salinities on the two sides of the cleaning can differ by the sensor's jump. The check's whole period therefore stays provisional, for good unless a late reading fills the gap, and gives no rate of growth. Its readings are still listed, since hiding them would lose real spells.

## Rules that always hold

1. A reading that the server has stored is never changed or lost.
2. Reporting or withdrawing a visit changes no reading outside the period between the visits on either side of it.
3. The jump from a cleaning is never reported as a change in the sea. Across a cleaning, salinity moves only as the hand checks did, and what the sensor read while it was being cleaned is never used.
4. Every reading since a buoy's last check is marked provisional, and so is every spell that has one.
5. No low reading is left out of a plot's spells, and time without readings is never counted as known.
6. Only the gateway adds readings, and no family can change what another reported.

## Other rules

- The server knows of a cleaning only by its report. One that's never reported, between two that are, is corrected as if it were drift, and its jump can then pass for the sea's. Reporting it late mends that.
- Corrections are worked out when they're read, so a late reading or visit can still change a corrected period.
- A hand check is believed however far it is from the sensor. A mistaken one has to be withdrawn.
- If a period has just one reading, and both of its checks are near that, the closing check wins.
- A corrected salinity is never below 0.
- The time from one reading to the next counts as watched if it's an hour or less, even during a cleaning. It's low if the earlier reading is, and provisional if either is.
- Minutes are rounded down, as is the time until a buoy is due. Buoys that are due together are listed in order of name.
- Times are kept to the microsecond.
- A reading or a check may be up to ten minutes ahead of the server's clock.
- Every family that's signed in can read everything, and report a visit to any buoy.
- A plot that's moved to another buoy, or given another threshold, has its whole past judged that way.
- Buoys and plots are never removed. There's room for 1,000 buoys, 10,000 visits to each, and 50,000 plots. One family may use half of each.
- A connection is closed after five idle minutes, or a line of over 1,024 bytes.
