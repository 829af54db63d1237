# Fouled Sensor Corrector

This is a server for seaweed farmers who share salinity buoys. Heavy rain freshens the sea and stresses their crop, so they want to know when the water was low in salt, and for how long. But growth on a buoy's sensor slowly bends its readings, which can hide such a spell or make one up.

A shore gateway forwards the readings over UDP. Whoever cleans a buoy measures the sea by hand before and after, and reports that over TCP. The server compares those checks with the readings, and spreads each error back over the time since the one before. Families then read each plot's spells of low salinity, and which buoy to clean next.

## Running it

In bash, from the top of the project, build the server and start it:

    stet build
    export GATEWAY_KEY=$(openssl rand -hex 16) SARI=$(openssl rand -hex 16)
    TOKENS=sari:$SARI tmp/main --listen 127.0.0.1:7000 --gateway 127.0.0.1:7001 --data data &

`TOKENS` has a `name:token` for each family, separated by commas. `GATEWAY_KEY` is shared with the gateway, and has at least 16 bytes. The folder `data` holds all that the server stores.

Once it says that it's listening, try this in the same shell. The sensor sinks from 32 to 26 as it fouls, with a real dip at 01:00, and then reads 0.4 while it's lifted out.

    exec 3<>/dev/tcp/127.0.0.1/7000
    ask() { echo "$1" >&3; timeout 0.5 cat <&3; }
    ask "LOGIN $SARI"
    ask "BUOY reef 2026-12-01T00:00:00Z"
    ask "PLOT north reef"

    body="reef 2026-12-01T00:00:00Z 32
    reef 2026-12-01T01:00:00Z 22
    reef 2026-12-01T02:00:00Z 28
    reef 2026-12-01T03:00:00Z 26
    reef 2026-12-01T03:10:00Z 0.4
    reef 2026-12-01T03:30:00Z 32"
    signature=$(printf %s "$body" | openssl dgst -sha256 -hmac "$GATEWAY_KEY" -r | cut -c1-64)
    printf '%s\n%s' "$signature" "$body" | dd obs=8192 status=none >/dev/udp/127.0.0.1/7001
    sleep 1

    ask "VISIT reef 2026-12-01T03:05:00Z 32 2026-12-01T03:20:00Z 32"
    ask "SPELLS north 2026-12-01T00:00:00Z 2026-12-02T00:00:00Z"

The visit finds that the sensor read 6 too low, and only the real dip is left:

    OK -6.00 0.00
    OK 3
    corrected watched 180 low 60
    provisional watched 30 low 0
    spell 2026-12-01T01:00:00Z 2026-12-01T02:00:00Z 60 24.00 corrected sea sea

To stop the server, run `kill $!`.

### Keeping it running

- **Back up the data folder, and set `DATA_THERE=1` once it exists.** It has the only copy of the readings. Copy the folder while the server is stopped, and keep the copy on another machine. Without `DATA_THERE=1`, a server whose folder is missing starts again with no data. With it, the server refuses to start.
- **Keep each family's name in `TOKENS` the same.** What a family reported is stored under its name. If that changes, even from `budi` to `Budi`, the family loses its hold on its buoys, plots, visits and checks, and can't change them or take them back. Its token may change.
- **Have the gateway keep the lines that get `missing` or `future`, and send them later.** The server doesn't store them, so otherwise they're lost.
- **Have each buoy read the sea at least every 70 minutes.** That lets an hourly reading be ten minutes late. Every few minutes is much better.
- **Use a VPN beyond a network that you trust.** Nothing is encrypted, and anyone who sees the gateway's datagrams can forge the replies to them. For the TCP port alone, a TLS tunnel will do.

## How readings are corrected

A *visit* is a cleaning, with a hand check before it and another after it. A family with no meter reports the visit with a `-` for each check. A *lone check* is a hand check with no cleaning. A buoy's launch and its visits cut its time into *periods*, and each period is corrected by itself. That's worked out afresh for each request, so a late reading or report can still change it. The raw readings never change.

**First, each check is compared with one reading,** if that's within 70 minutes of it. The *error* that it finds is how much more the reading shows.

| This check | is compared with |
|-|-|
| The one before a cleaning | the last reading of the period that it closes. |
| The one after a cleaning | the first reading of the period that it opens. |
| A lone check | its period's latest reading at or before it. |

**Then the server decides which errors count.** An error of more than 20.00, either way, is probably a slip, and isn't believed. Of the believed checks that share a reading, a visit's wins, and otherwise the earliest does. A check that isn't believed, or doesn't win, is kept and shows its error, but counts for nothing.

A period's *measured errors* are those that its winning checks found, each at its reading's time. The launch counts as one of 0, unless the period's first reading is more than 14 days later, which suggests that the launch time was mistyped.

**Last, the error is taken off each reading,** down to a salinity of 0. The sensor's error is taken to run on a straight line from each measured error to the next, and to stay steady after the last. If a period doesn't open with a measured error, the line starts from an assumed 0, which isn't one. After a cleaning, that 0 is at the visit's end. After a launch that's too early, it's at the first reading.

| A reading is | when |
|-|-|
| `corrected` | its period has two or more measured errors, and it lies from the first to the last, both included. |
| `provisional` | it's any other reading from the sea, as are all since the last hand measurement. |
| `out-of-water` | it's from before the launch, or between a visit's two checks. It's kept, but never used. |

## Spells of low salinity

A reading is *low* if its salinity, with the error taken off, is below the plot's threshold. Provisional readings count too, and a spell that has one is `provisional`. Those that are `out-of-water` count as missing.

A spell runs from its first low reading to the reading that shows it's over, or to its last low one if there's none within 70 minutes. Its `onset` and `ending` say what's known of each end:

- `sea`: salinity crossed the threshold between two corrected readings.
- `unconfirmed`: it crossed at a provisional reading, so the cause may be growth, or a cleaning that hasn't been corrected for.
- `cleaning`: it would be `unconfirmed`, but a visit with a `-` lies between the two readings, so it may be just the sensor's jump. That time is still watched.
- `gap`: there's no reading for over 70 minutes on that side.
- `open`: the window has no more readings on that side, so the spell may run on.

### Joining spells

When salinity hovers near a plot's threshold, or the sensor is a little noisy, one rain shows as a string of little spells. To see it as one, end the request with a whole number of minutes from 0 to 360, in digits alone. **Try 120:**

    SPELLS north 2026-12-01T00:00:00Z 2027-01-01T00:00:00Z 120

A *break* runs from one spell's `end` to the next one's `start`. Spells with a break of at most that many minutes, not rounded, are listed as one, and so is a whole chain of them. Only the window's own spells are joined. The number isn't stored, and with none, or with 0, nothing is joined.

- A joined spell has the first one's `start` and `onset`, the last one's `end` and `ending`, and the `lowest` of them all. It's `provisional` if any of its readings is, those in its breaks included.
- Its `minutes` include its breaks. The totals are the same whatever the number, so read those for how long the water was really low.
- **Spells aren't joined across a gap,** which is over 70 minutes without a usable reading anywhere in their break. Nobody knows what the sea did then, so they're listed apart whatever the number.

## Which buoy to clean next

A period's *rate* of drift runs from its first measured error to its last, if those are a day or more apart. A buoy is due once it's expected to have drifted by 1 since its last cleaning, at the rate of its latest finished period that has one. That's at most 30 days after the cleaning, and it's 14 days if there's no such period. A lone check isn't a cleaning, so it never moves `last-cleaned`.

The current period can only bring that time forward. If its own rate makes the buoy due sooner, `CLEANING` shows that time and that rate.

After a cleaning, one measured error is enough to give the current period a rate, if it's a day or more after the visit's end. The rate then runs from 0 at that end. It changes no reading, and a finished period gets no such rate.

Two measured errors give only the rate between them. **So after a cleaning with no meter, a second check on the same day can take a buoy off the due list. If you find a large error, clean the buoy anyway.**

## Advice for families

### Launching a buoy

- **Give the launch time with care.** One that's too early, but at most 14 days before the first reading, is still believed. It spreads the growth over too long a time, which can hide a spell and put off a cleaning. One that's too late hides the readings before it, until the buoy's owner mends it.
- **Report a visit just after the launch.** A launch is taken as a clean and right start. If the sensor is wrong from the first day, that's mistaken for growth, and the first period can show a corrected spell that never happened. An early visit measures that error. An early lone check mends the readings after it too, but the first period's rate still starts from the launch's 0.
- **When a buoy is put back in the sea, don't send `BUOY`.** Report its time out of the sea as a visit, with `ashore`.

### Reporting a visit

- **Report every cleaning, even with no meter.** The server knows of one only by its report. The jump from a cleaning that's unreported, or withdrawn, can show as a change in the sea.
- **A visit's times have to be right.** A large error just after a cleaning may mean that they're early, so that a reading from the fouled sensor was taken for the clean one's. That can hide the next period's spells, and put off its cleaning. Withdraw the visit, and send it again with the right times.
- **Round those times outward:** the first one down, and the second one up. A reading at exactly either time counts as from the sea, so every reading from the air has to lie strictly between them.
- **Look at the errors in each reply.** Only a slip that finds an error of over 20 is left out. A smaller slip is still believed, until its family takes it back.
- **If you measured, and get `ERR overlap` because another family reported that cleaning with no meter, send lone checks.** Send one for each of your measurements. One from between that visit's two times finds no error, and nor does one from before the first reading after it. So if you can, measure again just after that reading.

### When a check is worth taking

Growth speeds up, so one straight line between cleanings is too steep early on, and too gentle later. Where the sensor reads low, that lifts the readings in between too far, and hides real spells. Each lone check bends the line toward the truth, so take one whenever you pass a buoy with a meter. It's worth most:

- **From the middle of a period on, and the more so the longer it's been since its last measured error.** That's where the line is furthest out. The readings between the two are corrected at once, without waiting for the cleaning.
- **When a provisional spell shows.** A check tells whether that's the sea or the growth.
- **Around a cleaning with no meter.** Readings are corrected only from one measured error to another in the same period. So take one check shortly before the cleaning, one just after the first reading that follows it, and one later.
- **A day or more after the period's first measured error,** or after its cleaning if it has none. That gives a rate, which can bring the cleaning forward.

It isn't worth taking if the buoy has had no reading for over 70 minutes, or if another check has won its latest reading. In heavy rain it does harm, as the next section explains. Measure just after a reading if you can, since a lone check is never compared with a later one. A reply of `OK -` means that it has found no error, though it may yet if a reading arrives late.

### What the server can't tell

- **It can't tell the sensor's error from a change in the sea between a check and its reading,** and it isn't told how often a buoy reports. Such a change can hide a real spell, or make up a corrected one. So take the checks close to readings, and not in heavy rain.
- **A spell of one reading may be just a bad reading,** even if it's `corrected` and has `sea` edges.
- **Joining can drop a `cleaning` edge,** since a joined spell keeps only its two outer edges. To see whether a part may be just the sensor's jump, ask again with no number.
- **A sensor that's really over 20 out isn't corrected.** Its cleaning's jump may then show beside a provisional reading.
- **Drift is taken to be an offset.** A sensor that scales its readings instead leaves fresh water reported a little too salty.

## The protocols

Salinity is in parts per thousand, from 0 to 100, with at most two decimals. Times are RFC 3339 with any offset, such as `2026-12-01T08:00:00+08:00`, and replies give them in UTC. A reported time that's more than ten minutes ahead of the server's clock is refused as `future`. A name has up to 32 lower-case letters, digits and hyphens.

### The gateway (UDP)

A datagram has at most 8,192 bytes. Its first line is the HMAC-SHA-256 of all the bytes after that line, in hex, under `GATEWAY_KEY`. Each further line is `buoy time salinity`.

Once they're on disk, the reply has the same signature on one line, and on the next a word for each reading: `ok`, `bad`, `future`, `missing` (no such buoy yet) or `conflict` (a different reading has that time). Send the datagram again until there's a reply. Repeats and late arrivals are safe. A datagram that's wrongly signed or too long gets no reply.

### Families (TCP)

A request is one line, and the first has to be `LOGIN token`. A reply is `OK …` or `ERR word`, and src/rejection.stet explains the words. After `ERR down`, which means that the disk failed, a write may or may not have been saved, and can safely be sent again. That closes the connection, as do a failed login and a line that isn't a command.

Any family that has signed in can read everything, and can report a visit or a check for any buoy. Only the family that reported something can change it or take it back, whoever owns the buoy.

#### Writing

| Write | To |
|-|-|
| `BUOY buoy time [mend]` | Add a buoy that went into the sea clean at that time, or with `mend`, change the time of your own. |
| `PLOT plot buoy [threshold]` | Add or change your plot. Salinity below the threshold, 28 by default, is low. |
| `VISIT buoy time salinity time salinity [ashore]` | Report the hand checks before and after a cleaning. Either salinity, or both, is `-` if it wasn't measured. The reply has the sensor's error at each, so that a slip stands out. |
| `WITHDRAW buoy time` | Take back your own visit, by the time of its first check. |
| `CHECK buoy time salinity` | Report a hand check with no cleaning. The reply has the sensor's error, or `-` if it finds none. |
| `UNCHECK buoy time` | Take back your own lone check. |

**`BUOY`** can safely be sent again with the same time. Another time gets `ERR conflict`, since a later launch would hide every reading before it. If the first time really was wrong, end the line with `mend`, which lifts that refusal and does nothing else.

**`VISIT`** gets `ERR long` if its checks are more than six hours apart, since a mistyped date would hide every reading between them. If the buoy really was out for that long, end the line with `ashore`, which lifts that limit and does nothing else. A date that's wrong in both checks isn't caught this way.

**`CHECK`** can safely be sent again, and any other lone check for that buoy and time gets `ERR conflict`. One from before the launch, or strictly between a visit's two times, is kept and finds no error.

There's room for 1,000 buoys and 50,000 plots, and for 10,000 visits and 10,000 lone checks at each buoy. One family may use half of each. Buoys and plots are never removed.

#### Reading

A listing is `OK n` and then n lines, with `-` for what isn't known. A window includes `from` and not `to`, and may have up to 100,000 readings.

| Read | Each line has |
|-|-|
| `PLOTS` | `plot buoy threshold family` |
| `VISITS buoy` | `time salinity time salinity error-before error-after family` |
| `CHECKS buoy` | `time salinity error family`, for the lone checks, in order of time. |
| `READINGS buoy from to` | `time raw salinity status` |
| `SPELLS plot from to [minutes]` | `spell start end minutes lowest status onset ending`, after two lines of totals: the minutes that were watched and that were low, first on corrected readings and then on provisional ones. A number joins spells with a short break between them. |
| `CLEANING` | `buoy due\|later due-time last-cleaned drift-per-day last-reading`, with the buoy to clean next at the top. |

## What's proved

The compiler proves the rules below. They hold for any stored data, as long as the store and the other libraries work as their authors say. They share two limits:

- **The way from a request to its reply is only tested.** That's parsing the line, picking the buoy, window, threshold and number that the rules below are given, and writing out their answers, a spell's `minutes` included.
- **Reports are taken as true,** apart from a check that's over 20 out and a launch that's over 14 days early. So a wrong launch time, a mistaken check, or a cleaning that's unreported or reported at the wrong time can hide a real spell, or make up one that's `corrected`, with `sea` edges.

**Writes**

- Apart from the store's own upkeep, only a signed datagram or a signed-in family can change what's stored, and only a signed-in family can list it. A command runs in the name of the family whose token was accepted.
- No change to the store alters or removes a raw reading. That's also checked on every write.
- A datagram's readings are saved only after its signature is verified, and acknowledged only after they're saved. Each line that's answered with `ok` is stored, and a datagram changes no buoy, visit, lone check or plot.
- No command adds a reading, removes a buoy or a plot, or adds, changes or removes another family's visit, lone check, plot or launch time. One that succeeds has done what it asked, and changes no launch time, visit, lone check or plot that it doesn't name.
- A launch time changes only when its owner's line has `mend` after the new time.
- No command takes a family past half of the room for buoys, for plots, or for a buoy's visits or lone checks.
- No new visit of more than six hours is stored unless its line had `ashore` after the checks. Without that word it's refused as `long`, unless it's in the future, and changes nothing. No other write is refused as `long`.
- A buoy's visits never overlap. Reporting one adds just that one, and withdrawing one removes just that one. The same goes for its lone checks, no two of which have the same time.

**Readings**

- A window lists all of the buoy's stored readings in it, in order, and no others.
- A reading is corrected by its own period's measured errors alone, whatever the window. The error that's taken off lies on the straight line between the two on either side of the reading, and stays steady after the last. If no error was measured after a cleaning, the line starts from 0. A launch that's more than 14 days before its period's first reading is no measured error, and the line starts from 0 at that reading.
- No reading is corrected by more than 20. A check that finds a larger error is no measured error, and wins no reading.
- A salinity is never below 0, and a reading is `corrected` or `provisional` just as the table of statuses says.
- Two stores with the same readings, launch time, visits and lone checks for a buoy give the same corrections, in whatever order those arrived.
- Reporting or withdrawing a visit changes no reading outside the period between the visits on either side of it, and none of another buoy's.
- Reporting or taking back a lone check changes no reading outside its own period, and none beyond the measured errors on either side of its reading. If it takes no reading, it changes none.
- Readings since the last hand measurement are provisional, and those from before the launch or during a reported cleaning get no salinity.
- The sensor's jump at a reported cleaning is never called `sea`. The last reading before a cleaning, and the first after it, each show the value of the visit's check beside them, whatever the sensor read. A period's only reading shows the closing check, if both measure an error. Where the visit's check measures no error, the reading shows the value of a lone check from the 70 minutes after it, or else it's provisional. Beside a provisional reading the jump may show, and may start or end a spell, but with another kind of edge.

**Spells, before any are joined**

- Every low reading is in just one spell, and every reading during a spell is low. A spell starts at a low reading, lasts until the reading that shows it's over, and never covers more than 70 minutes without readings.
- A spell's `lowest` is that of its lowest reading, and it's provisional just when one of its readings is.
- Each `onset` and `ending` means what the list of edges says. It's `sea` only where two corrected readings, at most 70 minutes apart, cross the threshold.
- The totals add up the time from each of the window's readings to the next. That time is watched just when it's at most 70 minutes, even across a cleaning, and watched time is low if it starts at a low reading. A longer gap counts as neither, and no time is counted twice.

**Joined spells**

- With 0, the spells are just those above. With any number, they're in order, and every low reading is in just one.
- Two neighbouring spells are joined just when their break is at most that many minutes, and has no gap. So a joined spell never covers more than 70 minutes without readings either.
- A joined spell starts as its first part does, ends as its last one does, and has the `lowest` of them all. An edge is still `sea` only where two corrected readings cross the threshold.
- It's provisional just when one of its readings is, those in its breaks included.

**Cleaning**

- Every buoy is listed once, in order of when it's due. To within a minute, that's when it's expected to have drifted by 1, at the rate of its latest finished period that has one. It's at most 30 days after the last cleaning, or 14 with no such rate. The current period's rate can only make it sooner.
- If the only measured error since the last reported cleaning is a day or more after it, the current rate runs from 0 to that. So if it's 1 or more either way, the buoy is due by the time of its reading.

## What's only tested

- **Against a plain model, on generated histories:** the text of the replies to `READINGS`, `SPELLS`, `VISITS`, `CHECKS` and `CLEANING`. That covers what the proofs leave out: that a request's own window and number are passed to those rules, that no number means 0, that the number changes no total, the errors that a visit or a lone check shows, and a buoy's `due` or `later`, drift per day and last reading.
- **By examples:** parsing, the text of the other replies, that a request's or a plot's own buoy and threshold are used, that `ashore` and `mend` do nothing else, the quotas and the other limits, which token belongs to which family, and that no token is sent back or logged. That a valid request is accepted is proved of the steps that add a reading, add or take back a visit or a lone check, and mend a launch time, but is only tested of whole requests.
- **By simulation:** that what was acknowledged is kept through crashes, power cuts and full disks, and that families and the gateway can act at once.
- **On the built server:** test/load.py sends the largest datagrams, and reads the largest window, with its spells apart and joined, and a period with 10,000 lone checks.

## Finding your way in the code

A request goes from src/talk.stet through src/protocol.stet, and then to src/commands.stet if it writes, or to src/queries.stet if it reads. Datagrams go to src/gateway.stet. The table says where each subject's rules are, all under src/.

| Subject | Code | Tests on a bare state | Tests through the real server |
|-|-|-|-|
| Signing in, and connections | talk | | scenes/connections |
| Datagrams | gateway | | scenes/gateway |
| Which reports are accepted | commands, buoys, plots, state, rights | buoys, plots, state | scenes/reports |
| Corrections | findings, periods, drift, samples, reach | drift, queries | scenes/corrections |
| Spells | spells, joining, spell_rules | spells, queries | scenes/spells |
| Which buoy to clean next | cleaning | cleaning | scenes/cleaning |
| Starting, stopping, races and faults | main | | main, scenes/races, scenes/faults |

Code is in .stet files, and tests are in .tests files. src/model.tests has the slow model, and src/proofs/ has lemmas. To check a change, run `stet prove --thorough`, and then `stet test --thorough --scripts`.
