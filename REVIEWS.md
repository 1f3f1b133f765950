# Reviews

## 2027-01-09, after NEED (3f6a3cc)
One bug was found, in the plans. No safety rule was broken, and nothing panicked.

### Bug: a plan goes back down for 19 days, when lifting the drill out finishes the hole in 3 hours
On a new connection:

    > PUMPS 4
    > HEATERS 35
    > BREAK heaters 28 71000 3000000
    > AUTO
    > WAIT 86400
    OK time=71000 depth=2271.842 halt=broken alarm=breakdown
    > NEED 320 12
    OK deadline=76942
    > AUTO
    OK legs=28 parked=1685980 deadline=1696001 fuel=77201.4

**What it did.** `PLAN` and `AUTO` go 178 m back down to the bottom, and then make 1100 m of the way up
at 1 mm/s. The plan does end as it says, after 18.7 days.

**The right answer** is a plan that doesn't go down, and takes hours. In place of the last `AUTO`,
`REEL -1 200`, `WAIT 86400` and `READY` give `OK time=82365 deadline=84411 fuel=11275.0`. That's 3.2
hours, with 34 minutes to spare and 66,000 liters less fuel. With a heater turned *off* (`HEATERS 6`),
`AUTO` gives that lift itself: `OK legs=1 parked=82365 deadline=83364 fuel=11229.9`.

**Why.** NOTES.md says that a plan "only goes as deep as more heat is needed", that it "doesn't go
down for that margin alone", and that 1 mm/s is for when "nothing quicker will do". The known limit
that a plan isn't always the quickest speaks of 18 to 24%, and this one takes 142 times as long.

It also happens without going down. With the breakdown and so the halt at 76000, and `NEED 270 18`,
`AUTO` parks at 303557, while the lift is ready at 85752 with 43 minutes to spare. The bad cases that
I saw all had a weak plant, and a hole that the lift would leave with under 10 mm to spare.

### Named gaps, for the owner to decide
- **An easier `NEED` stops `AUTO`, and its reply doesn't say so.** This is the open question in
  NOTES.md. `HOLE 200 450 24`, `PUMPS 4`, `HEATERS 35`, `AUTO`, `WAIT 3000` and `NEED 450 23` gets
  `OK deadline=none`. The next `WAIT 86400` gets `OK time=89400 depth=133.975 halt=none`, having burned
  13,000 liters standing still, and `ESCAPE` then says `ERR trapped depth=132.175`. Another `AUTO`
  melts its way out. The first plan would have done, and parked at 9138.
- **A lift that begins 7 hours before the escape time can be trapped.** This is the sinking head,
  which the owner has accepted, and it takes timing to the second. `HOLE 12 450 24`, `PUMPS 4`,
  `HEATERS 35`, `REEL 6 40`, `WAIT 999`, `HEATERS 0`, `REEL 7.04 200`, `WAIT 99`, `REEL 7.24 200`,
  `WAIT 99`, `PUMPS 2`, `HEATERS 3`, `WAIT 235` and `ESCAPE` gets `OK by=26814 depth=6.04`. Then
  `REEL -1 200`, `WAIT 1`, `HEATERS 0` and `WAIT 999` gets `OK time=419 depth=7.04 halt=narrow`.
- The other gaps that the owner has accepted are as described: day 100 stops a lift partway, the
  three holes in "Known limits" get `no_plan`, and the 12th heater slows its plan. Behind 100
  season-long waits, an `AUTO` took 3 s.

### What was tried, on the built server
- 3.4 million random commands, other than `PLAN` and `AUTO`, on holes of up to 12 m, against a
  second-by-second model in Python with the same physical formulas. It checked each deadline and
  escape time at that second and the next. Nothing differed.
- Over 200,000 plans, on holes of up to 2800 m, after stops, outages and `NEED`. Those that were
  followed ended with the figures that they gave. None of the 27,000 that were timed took a second.
  At 8 widths from one state, a slimmer one never lost its plan or took much longer.
- Odd numbers and spaces, CR LF, lines of 255 to 258 bytes, a byte at a time, a half-closed socket, a
  minute's pause in a line, and an unknown command among good ones.
- 367,000 commands sent without waiting, and 5000 `PROFILE 1`, which held another client up for
  10 ms at most. Also 100 clients at once, of which 20 hung up, and a shutdown during long waits.

### What's called proved
In a scratch copy, three slips together left all 134 claims proved: `WAIT` printing the wrong time
and depth, `BREAK` forgetting the earlier breakdowns, and ice melting with the plant off. The program
has none of them, but README.md read as if the proofs ruled them out, and now says that they're only
tested. It also now says that the proof for `ESCAPE` leaves out the sinking head.
