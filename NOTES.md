# Notes

## Open questions

1. **Should the hand check after the latest cleaning adjust the readings since?** The spec says both that a correction stays between its two visits, and that a cleaning never shows as a change in the sea. If a clean sensor still reads 3 too low, leaving the new readings raw would show a drop at the cleaning. So the check after a cleaning belongs to the period that it opens: its error is held steady over the provisional readings. The drift that a visit finds is never applied past that visit.
2. **What opens a buoy's first period?** Its launch counts as a visit at which the sensor was clean and right. One that's wrong from the start can then show a corrected spell that never happened. Reporting a visit just after the launch prevents that. The alternative is to require a hand check with the launch.
3. **Is drift an offset or a factor?** It's taken as an offset that grows evenly with time. If growth really scales the readings, water that's much fresher than at the checks is reported a little too salty.
4. **Are there hand checks without a cleaning, or cleanings without checks?** Neither is taken. A visit is a cleaning with a check on each side, and the server knows of a cleaning only by its report. One that's unreported or withdrawn, in a period that a later visit closes, is corrected as if it were drift, and its jump can then be called `sea`. Reporting it mends that. If families clean without a meter, they need a way to say so, which would leave the periods on both sides provisional.
5. **What should be shown when a hand check has no reading within an hour?** That check finds no error, so the salinities on the two sides of the cleaning can differ by the sensor's jump. The check's whole period therefore stays provisional, for good unless a late reading fills the gap, and gives no rate of growth. Its readings are still listed, since hiding them would lose real spells.
6. **How often do buoys report?** One limit of an hour serves two purposes, and suits buoys that report every few minutes. The sea is taken not to change between a check and the reading that it's compared with. If rain takes it from 32 to 22 in that time, the 10 is blamed on the sensor, which can hide a real spell or make up a corrected one. And readings that are an hour and a second apart count no minutes at all. Knowing the interval, the first limit could be shorter, and the second could have some slack.
7. **How long can a cleaning take, and who may undo another family's mistake?** A visit may be of any length, in case the buoy is taken ashore. So one with a mistyped month makes a month's readings `out-of-water` for every plot, and blocks other visits in that time, until its own family withdraws it. A launch time that's too late hides readings too. The alternatives are a longest visit, or letting the buoy's owner withdraw any.
8. **Can the path from the gateway be trusted?** Datagrams are signed, but replies aren't. Someone who can intercept a datagram can forge its `ok`, and the gateway won't send those readings again. Signing replies would need a change to the gateway too.
9. **Might a family with a token be hostile?** One can't use up the room, but two can, and nothing frees a buoy or a plot. Requests aren't limited in rate. One family can delay others' reads by not reading its own large replies, or slow `CLEANING` for everyone with thousands of made-up visits to each of its buoys.

## Rules that always hold

1. A reading that the server has stored is never changed or lost.
2. Reporting or withdrawing a visit changes no reading outside the period between the visits on either side of it.
3. The jump from a reported cleaning is never shown as a change in the sea. Across one, salinity moves only as the hand checks did, unless there's a gap with a provisional side. What the sensor read while it was being cleaned is never used.
4. Every reading since a buoy's last check is marked provisional, and so is every spell that has one.
5. No low reading is left out of a plot's spells, and time without readings is never counted as known.
6. Only the gateway adds readings, and no family can change what another reported.

## Other rules

- Corrections are worked out when they're read, so a late reading or visit can still change a corrected period.
- A hand check is believed however far it is from the sensor. A mistaken one has to be withdrawn.
- If a period has just one reading, and both of its checks are near that, the closing check wins.
- A corrected salinity is never below 0.
- The time from one reading to the next counts as watched if it's an hour or less, even during a cleaning. It's low if the earlier reading is, and provisional if either is.
- Only the steps between a window's own readings are counted, so a day of hourly readings has 23 watched hours.
- Minutes are rounded down, as is the time until a buoy is due. Buoys that are due together are listed in order of name.
- Times are kept to the microsecond.
- A reading or a check may be up to ten minutes ahead of the server's clock.
- Every family that's signed in can read everything, and report a visit to any buoy.
- A plot that's moved to another buoy, or given another threshold, has its whole past judged that way.
- Buoys and plots are never removed. There's room for 1,000 buoys, 10,000 visits to each, and 50,000 plots. One family may use half of each.
- A connection is closed after five idle minutes, or a line of over 1,024 bytes.
