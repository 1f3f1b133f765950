# Reviews
Each review describes the commit that it names. Both bugs below have since been fixed, and so have the
silent stop and the mistyped command. README.md has the gaps that remain.

## 2027-01-09, after NEED (3f6a3cc)
One bug was found, in the plans. No safety rule was broken, and nothing panicked.

### Bug: a plan goes back down for 19 days, when lifting the drill out finishes the hole in 3 hours
On a new connection:

    > PUMPS 4
    > HEATERS 35
    > BREAK heaters 28 71000 3000000
    > AUTO
    > WAIT 86400
    OK time=71000 depth=2271.842 halt=broken alarm=breakdown
    > NEED 320 12
    OK deadline=76942
    > AUTO
    OK legs=28 parked=1685980 deadline=1696001 fuel=77201.4

**What it did.** `PLAN` and `AUTO` go 178 m back down to the bottom, and then make 1100 m of the way up
at 1 mm/s. The plan does end as it says, after 18.7 days.

**The right answer** is a plan that doesn't go down, and takes hours. In place of the last `AUTO`,
`REEL -1 200`, `WAIT 86400` and `READY` give `OK time=82365 deadline=84411 fuel=11275.0`. That's 3.2
hours, with 34 minutes to spare and 66,000 liters less fuel. With a heater turned *off* (`HEATERS 6`),
`AUTO` gives that lift itself: `OK legs=1 parked=82365 deadline=83364 fuel=11229.9`.

**Why.** NOTES.md says that a plan "only goes as deep as more heat is needed", that it "doesn't go
down for that margin alone", and that 1 mm/s is for when "nothing quicker will do". The known limit
that a plan isn't always the quickest speaks of 18 to 24%, and this one takes 142 times as long.

It also happens without going down. With the breakdown and so the halt at 76000, and `NEED 270 18`,
`AUTO` parks at 303557, while the lift is ready at 85752 with 43 minutes to spare. The bad cases that
I saw all had a weak plant, and a hole that the lift would leave with under 10 mm to spare.

### Named gaps, for the owner to decide
- **An easier `NEED` stops `AUTO`, and its reply doesn't say so.** This is the open question in
  NOTES.md. `HOLE 200 450 24`, `PUMPS 4`, `HEATERS 35`, `AUTO`, `WAIT 3000` and `NEED 450 23` gets
  `OK deadline=none`. The next `WAIT 86400` gets `OK time=89400 depth=133.975 halt=none`, having burned
  13,000 liters standing still, and `ESCAPE` then says `ERR trapped depth=132.175`. Another `AUTO`
  melts its way out. The first plan would have done, and parked at 9138.
- **A lift that begins 7 hours before the escape time can be trapped.** This is the sinking head,
  which the owner has accepted, and it takes timing to the second. `HOLE 12 450 24`, `PUMPS 4`,
  `HEATERS 35`, `REEL 6 40`, `WAIT 999`, `HEATERS 0`, `REEL 7.04 200`, `WAIT 99`, `REEL 7.24 200`,
  `WAIT 99`, `PUMPS 2`, `HEATERS 3`, `WAIT 235` and `ESCAPE` gets `OK by=26814 depth=6.04`. Then
  `REEL -1 200`, `WAIT 1`, `HEATERS 0` and `WAIT 999` gets `OK time=419 depth=7.04 halt=narrow`.
- The other gaps that the owner has accepted are as described: day 100 stops a lift partway, the
  three holes in "Known limits" get `no_plan`, and the 12th heater slows its plan. Behind 100
  season-long waits, an `AUTO` took 3 s.

### What was tried, on the built server
- 3.4 million random commands, other than `PLAN` and `AUTO`, on holes of up to 12 m, against a
  second-by-second model in Python with the same physical formulas. It checked each deadline and
  escape time at that second and the next. Nothing differed.
- Over 200,000 plans, on holes of up to 2800 m, after stops, outages and `NEED`. Those that were
  followed ended with the figures that they gave. None of the 27,000 that were timed took a second.
  At 8 widths from one state, a slimmer one never lost its plan or took much longer.
- Odd numbers and spaces, CR LF, lines of 255 to 258 bytes, a byte at a time, a half-closed socket, a
  minute's pause in a line, and an unknown command among good ones.
- 367,000 commands sent without waiting, and 5000 `PROFILE 1`, which held another client up for
  10 ms at most. Also 100 clients at once, of which 20 hung up, and a shutdown during long waits.

### What's called proved
In a scratch copy, three slips together left all 134 claims proved: `WAIT` printing the wrong time
and depth, `BREAK` forgetting the earlier breakdowns, and ice melting with the plant off. The program
has none of them, but README.md read as if the proofs ruled them out, and now says that they're only
tested. It also now says that the proof for `ESCAPE` leaves out the sinking head.

## 2027-01-09, a second review of the same code (b271ba0)
One more bug was found, again in the plans, and it's a rare one. No safety rule was broken, and nothing
panicked. The bug above is still open.

### Bug: at full power, a refreezing hole gets `no_plan`, or a crawl at 1 mm/s, at certain seconds
A finished hole is left for three days, and the client asks to drill it again:

    > HOLE 2450 300 24
    > PUMPS 4
    > HEATERS 35
    > AUTO
    > WAIT 86400
    OK time=80581 depth=-1 halt=arrived
    > WAIT 252610
    > AUTO
    ERR no_plan

**The right answer** is a plan of about 19 hours. With `WAIT 252609` there's one that parks at 400241,
and with `WAIT 252611` one that parks at 401811. The legs of that last one, followed by hand from the
second that was refused, give `READY` → `OK time=401810 deadline=408653 fuel=61164.4`.

It can also give a bad plan, with no warning. The same commands with `HOLE 20 450 24` and `WAIT 327183`
get `OK legs=2 parked=349255 deadline=1851650 fuel=53164.4`, which goes down at 1 mm/s and takes 5.9
hours. In its place, `REEL 20 45`, `WAIT 9999`, `WAIT 43`, `REEL -1 46` and `WAIT 9999` leave a ready
hole in 16 minutes, and that's the plan that it gives a second later.

**Why.** NOTES.md says that 1 mm/s is for when "nothing quicker will do". README.md only warns of missed
or slow plans with a weak plant, and src/planner.tests expects that "whatever a client has done, full
power can finish the hole".

Each case that I saw lasted one second, at about the time that the hole freezes shut. `WAIT 1` gets past
it, but asking again doesn't, since the clock stands still. I found them by searching for those seconds,
and the random states below had none.

### Named gaps, for the owner to decide
- **Asking again partway can cost more than the 24% in "Known limits".** `HOLE 131 1089 24`, `PUMPS 1`,
  `HEATERS 23` and `AUTO` parks at 97570. After `WAIT 11426` and `STOP`, `AUTO` parks at 150311, which is
  54% later. At full power, `HOLE 1467 1494 236` with `WAIT 1103315` ends 41% later, or 9.6 days.
- **One trip can be far slower than starting again from the top.** `HOLE 2220 450 137`, full power,
  `AUTO`, `WAIT 153132`, `HEATERS 20` and `PLAN` parks at 2101920. `REEL -1 200`, `WAIT 86400` and `AUTO`
  parks at 954719, which is 13 days sooner, on half the fuel.
- **A plan can leave 4 seconds to begin lowering.** `HOLE 200 450 24`, full power, `AUTO`, `WAIT 8750`,
  `STOP`, `WAIT 6495` and `AUTO` gets `parked=15625 deadline=15629`. Asked 10 seconds later, it reams the
  hole for an hour, and leaves 76 minutes. NOTES.md allows this, but no crew could use the first plan.
- **A plan that would end in the season's last half hour or so isn't found.** `HOLE 200 450 24`,
  `WAIT 8629300`, full power and `AUTO` gets `ERR no_plan`. That hole's usual plan, followed by hand,
  leaves it ready with 26 minutes of the season left.
- **A mistyped command loses the hole.** `REDY` gets `ERR unknown_command`, and README.md says that this
  closes the connection, which takes the drill with it. Bad arguments only get `ERR usage`.

### What was tried
- Deep holes against a model, since the last review's stopped at 12 m: 206,000 waits on 2000 holes of up
  to 2800 m, against a second-by-second model in C with the same formulas. It checked the time, depth,
  halt, slack, fuel and `PROFILE`, and each deadline and escape time at that second and the next.
  Nothing differed.
- 17,000 plans after stops, outages and `NEED`, most of them followed under `AUTO`. Each of those ended
  with the deadline that it gave, and each trip down left at least 4 mm to spare.
- 36,000 plans asked for again partway, and 110,000 with each number of heaters in turn. Neither asking
  again nor another heater ever took a plan away.
- About 500,000 plans as holes froze shut, asked for every 1 to 20 seconds. In a scratch copy that
  reported failed rehearsals, 190,000 random states had none.
- A full server, at 40 clients: newcomers got `ERR full`, clients that were idle for 70 s kept their
  drills, and a freed place was given out again. A client that didn't read was cut off, and held nobody
  up. Nor did 40,000 `ESCAPE`s sent at once from 2800 m. 20,000 holes on one connection left the server
  at 7 MB.

The hour's idle timeout wasn't tried. As the issue asked, "What's proved" wasn't checked again.
