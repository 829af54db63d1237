# Reviews

## 2027-01-08, of ce6af8b

**No bug found.** Some cases that README.md or NOTES.md allows could still hurt a family, and those are below.

### What was tried

All of it was on the built server, over real sockets.

- **A second model,** written in Python for this review, on 800 random histories. They had steps of 70 minutes and of a second more, values at the threshold, visits with a `-`, checks that share a reading, withdrawals and late readings. `READINGS`, `VISITS`, `CHECKS`, `CLEANING` and `SPELLS`, joined and not, always agreed with it.
- **Odd text:** years from 0000 to 9999, offsets, fractions of a second, odd ways to write a salinity or the minutes, CRLF, bad UTF-8, a command cut short, and lines and datagrams at their limits and a byte over. README.md's example gives what it shows.
- **Strangers, repeats and races:** wrong tokens, another family's check, a datagram sent twice, and two families reporting the same checks at once. Nothing that was acknowledged was lost in 12 kills and stops under load.
- **Damaged data:** with a file cut short, overwritten in part or removed, the server either refused to start or gave the same answers. A second server on the same folder, through a link, was refused.
- **The largest sizes:** 2.9 million readings, 1,000 buoys, 50,000 plots, and a buoy with 10,000 visits and 10,000 lone checks. No read by itself took over 0.4 s, and with 60 of the largest at once, memory peaked at about 120 MB.

### For the owner to decide

Readings here are hourly, from a launch at 2026-11-01T00:00:00Z, and the threshold is 28. A *fouling* sensor starts right and sinks by 0.5 a day, in a sea of 32. The owner has already settled the rules behind 3 to 6, so those just show what they cost.

1. **A launch time that's too early hides real spells, and nothing warns of it.** A fouling sensor sees a real dip to 26 for 12 hours on 2 November, and a visit at 00:10 on the 11th measures 32. That spell is listed, and the buoy is due in 2 days. With the launch's year mistyped as 2025, `BUOY` gets `OK` and the visit the same `OK -5.00 -`, but `SPELLS` has `corrected watched 14400 low 0` and no spell, and the buoy is due in 30 days. Should a launch long before the first reading count as a measured error?
2. **A cleaning that's reported at the wrong time, or not at all, shows as a change in the sea.** A fouling sensor is cleaned at 00:10 on the 11th, in a sea that never changes. If the visit is reported eight hours late, as when Bali's time is written with a `Z`, the reply is a harmless-looking `OK -0.15 -0.17`, and there's a spell of 2,520 minutes that's `corrected sea sea`. With no report, and a lone check the next day, there's one of 1,800 minutes. Should a jump between two readings be flagged?
3. **One mistyped check makes up a corrected spell for every family, and only its reporter can mend it.** A sensor reads a true 32 for ten days, and a neighbour sends 3.2 for 32. The reply is `OK 28.80`, and every plot on that buoy gets a `corrected` spell of 12,360 minutes. The buoy's owner gets `ERR owner` for `UNCHECK`. The owner's own check, five minutes later, gets `OK 0.00`, with no sign that it counts for nothing.
4. **A change in the sea between a reading and its check is spread over the whole period.** With a true sensor, 12 hours at 26 and then a check of 30, 50 minutes after the last reading, leave `corrected watched 14400 low 0`. A check of 25 as rain begins makes up a corrected spell of over four days.
5. **A sensor that's wrong from the first day shows a spell that never happened.** One that always reads 27 in a sea of 32, with its first visit after ten days, gives a `corrected` spell of two days.
6. **A buoy that's known to be far out can be listed as `later`.** After a cleaning with no meter, a lone check three days on gets `OK -4.00`. That's one measured error and no rate, so the buoy isn't due for 11 more days, though a drift of 1 should make it due.
7. **A reading that's answered with `missing` is gone unless the gateway keeps it.** README.md says to send a datagram again only until there's a reply. A gateway that does just that loses all that a buoy read before its family sent `BUOY`. Should it be told to keep those lines, and those that get `future`?
8. **Spells aren't joined across a gap, though the ticket makes no such exception.** With 30, 27 and 29 from 00:00, the 03:00 reading lost, and then 27 and 30, the break is 120 minutes. With 120 or 360 there are still two spells. So one lost hourly reading in a break splits a rain. This is the open question in NOTES.md.

## 2027-01-08, a second review, of 232861f

**No bug found.** The code is the same as above, so this review looked where that one didn't. It adds seven cases for the owner.

### What was tried

All of it was on the built server, over real sockets.

- **Data from earlier versions.** Builds of 1eb7b37 and 09c3128 filled a folder, and were stopped or killed. Today's build gave the same listings from it, and counted the old buoys toward their family's quota. Once it had saved a lone check and a `-`, the old builds refused to start, and did no harm.
- **Writes that fail,** under a limit on file size, also while copies of one datagram and one `CHECK` raced. Nothing that was acknowledged was lost, and writes resumed with no restart.
- **The data folder moved, removed or replaced while in use.** The server stopped acknowledging readings, and logged why. With no folder it starts again empty, with a warning to set `DATA_THERE=1`. README.md mentions neither that nor backups.
- **Awkward callers:** 2,000 that close their sending side, 600 of the largest reads in one write, 400 silent strangers with 256 file descriptors, empty datagrams, half a signature, 4,041 lines in a datagram, a gateway that's gone before its reply, and IPv6. With 200 callers that never read their largest replies, others were still served, though memory reached 1.2 GB of the machine's 24 until they left.
- **`TOKENS`** with stray spaces, empty parts and a repeated token, all of which are refused. A name may have a space, and is printed last on its line.
- **The slowest `CLEANING`:** ten years of weekly cleanings with no meter and one lone check a week, so that no period has a rate. It took 0.2 s for 50 buoys, and 8 s for 1,000, and the gateway was answered meanwhile.

### For the owner to decide

The readings, the launch and the *fouling* sensor are as above. A *dip* is 12 hours in which the sea really has 26.

9. **A visit reported only 15 minutes early can hide the next period's spells, and put off a cleaning.** A fouling sensor is cleaned at 00:05 on 11 November, and again on the 21st, with a dip on the 13th. With the first visit reported as 00:02 to 00:12, the dip is listed, and the buoy is next due on the 23rd. As 23:47 to 23:57, the fouled 00:00 reading is taken for the clean sensor's. Then there's `corrected watched 28800 low 0`, a drift of 0.00 a day, and no cleaning due until 21 December. The only sign is the reply, `OK -4.98 -5.00`. Should a large error just after a cleaning be flagged?
10. **A reading at the very time of a visit's check counts as from the sea, and rounded times make that likely.** A true sensor reads 0.4 in the air at 00:00 on the 3rd, and the visit is reported as 23:40 to 00:00. The reply is `OK 0.00 -31.60`. After a visit on the 13th, the 01:00 reading of 32 is `63.47 corrected`, and a dip on the 6th isn't listed. Ending the visit at 00:01 mends it all. The first check has the same trap. Should README.md say to round a visit's times outward?
11. **One neighbour's `ashore` visit can hide a whole period from everyone.** On a buoy with no visits, another family reports `-` and `-` from a second after the launch until the 13th. A dip on the 6th isn't listed, and every total is 0. The buoy's owner gets `ERR owner` for `WITHDRAW`, and `ERR overlap` for a real visit. If that family's name in `TOKENS` then changes, even from `budi` to `Budi`, it can't withdraw the visit either. README.md doesn't say that names have to stay the same.
12. **A report with no meter blocks a measured report of the same cleaning.** One family reports `-` and `-` for a fouling sensor on the 11th, and another that measured 32 gets `ERR overlap`. Ten days stay provisional, with a spell of 2,880 minutes that never happened. Should README.md tell the second family to send lone checks?
13. **Sending `BUOY` again, as for a buoy that's put back in the sea, hides its past.** With a dip on the 6th and a lone check on the 11th, the spell is `corrected`. `BUOY` with the 12th gets a plain `OK`, and the spell is gone. Nothing lists the earlier launch time, which is needed to undo that.
14. **One bad reading is a confirmed spell.** A true sensor that reads 0 just once gives `60 0.00 corrected sea sea`.
15. **Joining can drop the `cleaning` warning.** The readings are 30, 27, 27, 32, 27 and 30, with a cleaning at 02:10 and no meter. Apart, the first spell ends with `cleaning`, so it may be just growth. With 120, there's one spell of 240 minutes that's `provisional unconfirmed unconfirmed`. That's what the ticket asks for.
