# Notes

## Open questions
SPEC.md is a short brief, so these were decided here. The owner may want them otherwise.

- **Is the drill shared?** Each connection has a drill of its own, which is gone when it closes.
- **Who moves the clock?** The client does, so that a run repeats exactly and takes no real time.
- **Does "reeling stops" forbid lifting a resting head?** No. Paying out stops and is refused, but
  reeling in is allowed, since that's how to get off the ice.
- **What is "the deadline"?** The last second at which lowering can *begin*, with every depth then
  staying wide enough until the deployment ends.
- **Which drill, and which ice?** The figures are modeled on IceCube's drill and the South Pole.
  They haven't been fitted to measured holes.
- **Should there be a plan for every hole that can be drilled by hand?** With a weak plant there
  isn't. These get `no_plan`, and can be finished with over a day to spare. A wider search would make
  `PLAN` slower, and for the first it would recommend drilling with no way back.
  - `HOLE 177 389 24`, 2 pumps and 2 heaters, by letting the hole close behind the head.
  - `HOLE 3 1285 171`, 3 pumps and 8 heaters, by also pausing at the surface.
  - `HOLE 1 2000 24`, 4 pumps and 1 heater, by pausing for longer than a plan's 6 hours.
- **Should a plan be the quickest?** It's the first that's found, and at 1 to 3 mm/s a whole step of
  speed matters. `HOLE 344 1272 60` with 4 pumps takes 18% longer with 12 heaters than with 11. A
  client that follows a plan by hand and asks again partway can get one that ends 24% later, or
  rarely none. Comparing several ways down would help, and take longer.
- **Should clients have a share of the processor?** They have no limit, and nobody signs in. While 100
  connections each waited out a season, another's `PLAN` took 12 s on 4 cores, though its short
  commands weren't held up. A limit for each address would also hold back a lab that runs many drills.

## Rules that must always hold
1. The drill is never pulled, or lowered, into a section narrower than its head.
2. The reel stops paying out when the hose tension shows that the head is resting on ice.
3. A hole is declared ready only if the drill is out of it, and every depth is predicted to stay
   wide enough for the whole deployment.
4. If I begin lowering the sensors by the deadline, the hole doesn't close in on them.
5. If I follow the recommended speeds, the drill comes back without a stop and the hole is ready.
6. Nothing that another client does changes my drill.

## Other rules
- Commands may be in either case, and a blank line gets no reply.
- A halted reel stays stopped until it's commanded again. A resting head still sinks by its slack
  when the ice under it melts.
- A head whose own meter has frozen narrower than it is moves neither way until it's melted free.
- Heaters burn nothing without a pump, and each pump burns 12 liters an hour. The plant keeps running
  until it's turned off, even after AUTO has parked the drill.
- STOP, an accepted REEL, HOLE or an interlock ends AUTO. So does a change to the heaters or pumps,
  which then stops the reel too. A WAIT under AUTO runs on through every leg but the last.
- While AUTO is on, PLAN gives the rest of its legs, and another AUTO carries on with them.
- A plan is at most one trip down and back, and only goes as deep as more heat is needed. It has no
  legs for a hole that's ready. `no_plan` means that no such trip was found, and not that the hole is
  impossible.
- A plan's way down leaves the meters that it passes wide enough for the head to come back, even where
  the head could melt its way up. If nothing quicker will do, it goes at 1 mm/s, which can take weeks.
- A plan aims for 5 to 10 mm more than the required width, which leaves an hour or two before the
  deadline on a typical hole. It doesn't go down for that margin alone, but once it has to go down, it
  goes deep enough to give it to every meter, unless that would add over 8 hours. Without the margin,
  the deadline can be seconds after parking.
- If no other plan is found, but lifting the drill straight out would leave a ready hole, that's the
  plan.
- A REEL to where the hose already is arrives after one second. A parked drill stays parked meanwhile.
- READY changes nothing, and is judged afresh each time, so it's refused once the deadline has passed.
- Reported widths are rounded down.
