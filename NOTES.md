# Notes

## Rules that must always hold
1. The drill is never pulled, or lowered, into a section narrower than its head.
2. The reel stops paying out when the hose tension shows that the head is resting on ice.
3. A hole is declared ready only if the drill is out of it, and every depth is predicted to stay
   wide enough for the whole deployment.
4. If I begin lowering the sensors by the deadline, the hole doesn't close in on them. A deadline is
   for the width and hours that were set when it was given.
5. If I follow the recommended speeds, the drill comes back without a stop and the hole is ready, as
   the plan said, unless a breakdown takes the reel or something that's running. A plan is for the
   width and hours that were set when it was made, and AUTO never follows one for other figures.
6. Nothing that another client does changes my drill.
7. If I begin `REEL -1 200` by the escape time, the drill gets out whatever the heaters and pumps do,
   unless the reel breaks, the clock stops at day 100, or the hose or head has moved down since I
   asked. A head with over 200 mm of slack can still sink in the lift's first second, if the ice under
   it melts just then, and that counts as moving down.
8. Nothing that's broken ever runs.
9. Apart from `ERR too_many`, no reply gives away a breakdown that hasn't begun, or when one will end.
10. After NEED, READY and the deadline are just what they'd be on the same ice if HOLE had given those
    figures.
11. NEED takes no time, and never moves the head or changes the ice.
12. If lifting the drill straight out would leave a ready hole, a new plan never parks more than 8 hours
    after that lift would. It's the lift itself, in one leg, unless a plan with a margin is found that
    parks by then. The rest of a plan that AUTO is following isn't a new plan.
13. NEED, HEATERS and PUMPS say `auto=ended` exactly when they end AUTO.
14. Once a command of mine has got OK, an unknown command never costs me my drill, or changes it, even
    one that looks like another protocol.
15. A connection that begins as HTTP, TLS or STUN is closed with no reply, however its first bytes are
    cut into pieces, and nothing on it is carried out. There's one exception. A first line of at most
    9 bytes that starts with a byte from 0 to 3, such as `00 0a`, could begin a STUN message. It waits
    half a second for each further piece, and then gets `ERR unknown_command` and a close. So a STUN
    message that stalls for longer, between a byte `0a` and the end of its cookie, gets that reply too.

## Other rules

### Lines and other protocols
- Commands, and BREAK's part, may be in either case. A blank line gets no reply.
- TLS is known by its first two bytes, `16 03`, and STUN by its cookie, with or without a size in front.
- HTTP is known by a whole first line of a method, a target and `HTTP/` with a version. A request line
  that follows even a blank line is read as a command.
- A first line of over 256 bytes that starts with a method and a URL is read to its end, and only gets
  `ERR line_too_long` if it isn't HTTP. Past 8000 bytes, it's taken for HTTP.

### The reel and the hole
- A resting head can't be lowered, but it can be lifted, since that's how to get off the ice.
- A halted reel stays stopped until it's commanded again. A resting head still sinks by its slack
  when the ice under it melts.
- A head whose own meter has frozen narrower than it is moves neither way until it's melted free.
- A REEL to where the hose already is arrives after one second. A parked drill stays parked meanwhile.
- Reported widths are rounded down.

### The plant
- Heaters burn nothing without a pump, but those that are switched on still count as running.
- Each pump burns 12 liters an hour.
- The plant keeps running until it's turned off, even after AUTO has parked the drill.

### Plans
- A plan is at most one trip down and back, and only goes as deep as more heat is needed. It has no
  legs for a hole that's ready. `no_plan` means that no such trip was found.
- A plan's way down leaves the meters that it passes wide enough for the head to come back, even where
  the head could melt its way up. If nothing quicker will do, it goes at 1 mm/s, which can take weeks.
- A plan aims for 5 to 10 mm more than the required width, which leaves an hour or two before the
  deadline on a typical hole. It doesn't go down for that margin alone, but once it has to go down, it
  goes deep enough to give it to every meter, unless that would add over 8 hours.
- At any second as a hole freezes shut, its plan is about as quick as the slower of those a second
  earlier and a second later.

### Waits and alarms
- A WAIT under AUTO runs on through every leg but the last. So a breakdown that ends AUTO just as an
  earlier leg arrives gives `halt=broken`, and as the last one arrives, `halt=arrived`.
- The second that ends at a breakdown's `from` is still worked in full. A WAIT that was to end then
  anyway has the alarm too, and a `WAIT 0` never has one.
- A breakdown sounds its alarms even if all of that part is out already.
- A breakdown that would have cut a WAIT short doesn't save it from `ERR season_over`.
