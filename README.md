# Polar hot water drill

Neutrino researchers melt deep holes in polar ice, and lower strings of sensors into them before they
freeze shut. This program is a TCP server that simulates their drill, so that control software can
practice on it.

A client runs the heaters, the pumps and the hose reel. The server tracks the width of each meter of
the hole as it melts and refreezes, recommends speeds, and reports the fuel used and the deadline for
lowering the sensors. The equipment can be made to break down, to practice getting the drill out.

The main safety rules are proved: the head is never pulled into a section that's too narrow for it, the
reel stops when the head rests on ice, and a hole is only declared ready if it's predicted to last. Much
else, such as the physical formulas and the networking, is only tested. The last section has the details.

## Drill a first hole
Build the server and start it, from the top of this project. It runs until you press Ctrl-C.

    stet build
    tmp/main --listen 127.0.0.1:9000

Once it says that it's listening, run these lines in bash, in a second terminal. They connect to the
server, send it six commands, and print the six replies.

    exec 3<>/dev/tcp/127.0.0.1/9000
    printf '%s\n' 'HOLE 200 450 24' 'PUMPS 4' 'HEATERS 35' 'AUTO' 'WAIT 86400' 'READY' >&3
    head -n 6 <&3

You should see this:

    OK
    OK
    OK
    OK legs=4 parked=9138 deadline=15629 fuel=1391.0
    OK time=9138 depth=-1 halt=arrived
    OK time=9138 deadline=15629 fuel=1391.0

`HOLE` asks for a hole that's 200 m deep, and that stays 450 mm wide for the 24 hours that it takes to
lower the sensors. `PUMPS` and `HEATERS` turn the plant up to full power, and `AUTO` lets the server
choose the speeds and work the reel. `WAIT` lets up to a day pass, and ends when the drill is parked
again, at second 9138. `READY` then declares the hole ready. It took 1391 liters of fuel, and the crew
has to begin lowering the sensors by second 15629.

Each connection gets a drill of its own, with no sign-in, and the drill is lost when the connection
closes. Time only passes when the client sends `WAIT`, so a hole that takes 34 hours is simulated in
milliseconds.

## More examples
Any client that sends lines of text over TCP will do. If you have netcat, `nc 127.0.0.1 9000` lets you
type the commands. In these dialogs, `>` marks what the client sends, and isn't part of the command.

### Landing on the ice
This client reels too fast, lands on the ice, and then takes the server's advice.

    > HOLE 200 450 24
    OK
    > PUMPS 4
    OK
    > HEATERS 35
    OK
    > REEL 200 100
    OK
    > WAIT 600
    OK time=11 depth=0 halt=resting
    > PLAN
    OK lines=5 parked=9139 deadline=15145 fuel=1391.2
    wait=0 to=0 speed=200
    wait=11 to=100 speed=45
    wait=0 to=200 speed=45
    wait=44 to=100 speed=42
    wait=0 to=-1 speed=45
    > AUTO
    OK legs=5 parked=9139 deadline=15145 fuel=1391.2
    > WAIT 86400
    OK time=9139 depth=-1 halt=arrived
    > READY
    OK time=9139 deadline=15145 fuel=1391.2

### A breakdown and a recovery
Here every heater dies with the head 134 m down, which ends `AUTO`. `ESCAPE` says that the head has
to start up by second 26852, or be trapped in the narrow tip of the hole. Backing off 9 m buys over
9 hours more. The repair comes in time, but restarts nothing, so the client lights the heaters again
and asks for a new plan.

    > HOLE 200 450 24
    OK
    > PUMPS 4
    OK
    > HEATERS 35
    OK
    > BREAK heaters 35 3000 30000
    OK
    > AUTO
    OK legs=4 parked=9138 deadline=15629 fuel=1391.0
    > WAIT 86400
    OK time=3000 depth=133.975 halt=broken alarm=breakdown
    > HEATERS 35
    ERR broken working=0
    > ESCAPE
    OK by=26852 depth=133.175
    > REEL 125 200
    OK
    > WAIT 60
    OK time=3045 depth=125 halt=arrived
    > ESCAPE
    OK by=60125 depth=0.2
    > WAIT 86400
    OK time=30000 depth=125 halt=none alarm=repair
    > HEATERS 35
    OK
    > AUTO
    OK legs=3 parked=36497 deadline=41543 fuel=1805.7
    > WAIT 86400
    OK time=36497 depth=-1 halt=arrived
    > READY
    OK time=36497 deadline=41543 fuel=1805.7

Had the repair not come by second 60125, the client would have sent `REEL -1 200` then.

### A change to the deployment
`NEED` changes the width and hours, and keeps the hole. Here the crew turns out to need 30 hours,
which the finished hole wouldn't last, so the client reams it.

    > HOLE 200 450 24
    OK
    > PUMPS 4
    OK
    > HEATERS 35
    OK
    > AUTO
    OK legs=4 parked=9138 deadline=15629 fuel=1391.0
    > WAIT 86400
    OK time=9138 depth=-1 halt=arrived
    > NEED 450 30
    OK deadline=none
    > READY
    ERR too_narrow depth=0 width=425
    > AUTO
    OK legs=4 parked=11148 deadline=19972 fuel=1697.0
    > WAIT 86400
    OK time=11148 depth=-1 halt=arrived
    > READY
    OK time=11148 deadline=19972 fuel=1697.0

## The protocol
A command is one line. The reply is `OK` with `name=value` fields, or `ERR` with a word, and
`OK lines=n` is followed by n more lines. A refused command changes nothing.

Depths are in meters, to the millimeter, and the head is parked at -1, in its tower. Widths are
diameters in mm, speeds are in mm/s, and times are in seconds since the hole was begun. Fuel is in
liters, flow in liters a minute, tension in newtons and temperatures in °C.

| Command | What it does |
|-|-|
| `HOLE depth width hours` | Starts again on a new hole. |
| `NEED width hours` | Changes how wide the present hole has to stay, and for how long. |
| `HEATERS n` | Runs 0 to 35 heaters of 125 kW. |
| `PUMPS n` | Runs 0 to 4 pumps of 190 liters a minute. |
| `REEL depth speed` | Starts the reel toward a depth, at 1 to 200 mm/s. |
| `STOP` | Stops the reel. |
| `WAIT seconds` | Passes time. |
| `STATUS` | Reads the gauges. |
| `PROFILE step` | Lists the hole's width and the ice's temperature at each depth. |
| `PLAN` | Recommends the speeds that finish the hole. |
| `AUTO` | Makes that plan, and follows it as time passes. |
| `READY` | Declares the hole ready for the sensors. |
| `BREAK part count from until` | Schedules a breakdown. |
| `ESCAPE` | Says how long the head can stay where it is. |

Bad arguments get `ERR usage`, and an unknown command gets `ERR unknown_command`. Under overload, plans
and long waits take turns, and one that the server drops, as it may when it shuts down, gets `ERR busy`.

### Choosing the hole
`HOLE` starts again, with the plant off and no breakdowns. The hole is 1 to 2800 m deep, and has to stay
1 to 2000 mm wide for a deployment of 1 to 240 hours. A connection begins with `HOLE 2450 450 24`.

`NEED` changes the width and hours, within the same limits, and replies with the `deadline` that `STATUS`
would now give. The ice, the clock, the plant and the breakdowns are as they were, and a `REEL` carries
on. A plan that's being followed by hand is still for the old figures, so ask for another.

### Reeling and waiting
`REEL` gets `ERR below_bottom` if the depth is below the hole, and `ERR resting` if it would lower a head
that's resting on ice.

`WAIT` ends early if the reel halts, or if a breakdown begins or ends. It gets `ERR season_over` if it
would pass day 100. Its reply has the `time`, the head's `depth`, and one of these as its `halt`:
- `none` means that the reel didn't halt.
- `arrived` means that it reached its depth.
- `resting` means that an interlock stopped it, because the head is resting on ice.
- `narrow` means that an interlock stopped it, because the head can't be lifted further.
- `broken` means that a breakdown stopped it, or ended `AUTO`.

### Reading the gauges
`STATUS` gives these fields:
- It has the `time`, the head's `depth`, the `hose` that's paid out (as a depth), and the reel's `speed`,
  which is negative going up.
- It has the `tension`, and the tension of a freely `hanging` head.
- It has the `heaters`, `pumps` and `flow`, the water's temperature at the `supply` and the `nozzle`,
  and the `fuel` used.
- It has the `deadline` if no more heat arrived (or `none`), and the `legs` that `AUTO` has left.
- It has the `broken_heaters`, `broken_pumps` and `broken_reel` that are out now.

`PROFILE` gives a line for each `step` meters, with the narrowest `width` and the coldest `ice`.

### Plans and AUTO
`PLAN` lists the legs that finish the hole from here, with the plant as it's set. To follow them by hand,
first send `STOP`. Then for each leg, `WAIT` for its `wait`, `REEL` to its depth at its speed, and `WAIT`
until it arrives. If an alarm cuts a wait short, wait out the rest.

`AUTO` follows the plan for you. Until it ends, `PLAN` and `AUTO` give the rest of the same plan. Both get
`ERR no_plan` if no plan is found, which doesn't mean that the hole is impossible.

`AUTO` ends in these ways:
- It parks the drill, or an interlock stops the reel.
- The client sends `STOP`, `HOLE`, or a `REEL` that's accepted.
- A `NEED`, `HEATERS` or `PUMPS` changes anything, even to an easier figure. That stops the reel, and the
  reply has a last field, `auto=ended`. The drill then stands still until it's sent `AUTO` or `REEL`.
- A breakdown takes the reel, or a running heater or pump. That stops the reel too.

### Declaring the hole ready
`READY` replies with the `deadline`, which is the last second at which lowering can begin. It's judged
afresh each time, so it's refused once the deadline has passed.

It gets `ERR drill_not_parked` unless the drill is parked. If the hole wouldn't last, it gets
`ERR too_narrow`, with the first `depth` that wouldn't and the `width` that it would end at.

### Breakdowns
`BREAK` schedules a breakdown of 1 to 35 `heaters`, 1 to 4 `pumps` or 1 `reel`. They fail as the clock
reaches `from`, and are repaired as it reaches `until`, which is later, and 8640000 at most. It gets
`ERR past` if `from` isn't later than now, and `ERR too_many` if 100 breakdowns have yet to end.

- Overlapping breakdowns add up, to at most all of that part. In one second, repairs come first.
- Idle units fail first, so the number running only drops as far as the number still working. A
  broken reel stops. Repairs restart nothing.
- `HEATERS` or `PUMPS` above the number working gets `ERR broken working=n`. While the reel is broken,
  `REEL`, `PLAN` and `AUTO` get `ERR broken working=0`, ahead of any refusal but usage.
- `AUTO` stays on course through the loss of idle heaters or pumps, and through repairs, `BREAK` and
  `ESCAPE`. Without `AUTO`, losing heaters or pumps leaves the reel turning.
- When a breakdown begins or ends, `WAIT`'s reply gains a last field: `alarm=breakdown` if any began,
  and otherwise `alarm=repair`. It says `halt=broken` if the breakdown ended `AUTO` or stopped the
  reel, unless that second would have given another halt anyway.
- Breakdowns come as a surprise, and plans are made as if none were coming.

### Getting the drill out
`ESCAPE` says how long the head can stay where it is, if the reel stops now and no more heat arrives.
Its `by` is the last second at which `REEL -1 200` could begin and reach the tower. Its `depth` is where
the head would be stopped if the lift began a second later. At depth 0 or above, the reply is `OK by=any`.
If even now is too late, it gets `ERR trapped`, with the `depth` where the head would be stopped.

It answers as if the reel worked, so it also says how long a repair of the reel may take. Like the
deadline, its time may be past the season's end.

### When the server closes a connection
- It closes after `ERR unknown_command`, but only if no command on the connection has yet got `OK`.
- It always closes after `ERR line_too_long`, which is the reply to any line of over 256 bytes, and after
  `ERR full`, which means that there are too many clients.
- It closes after an hour of silence, a minute of silence in the middle of a line, or a minute in which
  it can't send because the client isn't reading. A last line with no newline is ignored.
- It closes with no reply if the connection begins with an HTTP request line, a TLS greeting or a STUN
  message, whether those bytes come together or in pieces, and it carries out nothing on it. "Known
  limits" has the one exception. Later on in a connection, such bytes are read like any other line.

## The model
- The water leaves the heaters at up to 88 °C, and cools along the hose, faster at a low flow.
- The nozzle's heat melts the meter that the head is in, and the meters above and below, equally.
- The ice is -51 °C at the surface and -9 °C at 2800 m. The hole closes in proportion to that cold,
  quickly at first and then more slowly.
- The head is 300 mm wide. If it can't sink, the hose goes slack and loses 10 N for each millimeter.

It leaves out the porous snow near the surface, the hose's stretch, the hose freezing to the wall,
and the warmth that the hose and the rising water give the rest of the hole. The figures are modeled
on IceCube's drill and the South Pole, and haven't been fitted to measured holes. It's for practice,
and not for planning a real hole.

## Known limits
- **With a weak plant, some holes that can be drilled by hand have no plan.** These get `no_plan`, and
  can be finished with over a day to spare:
  - `HOLE 177 389 24`, 2 pumps and 2 heaters, by letting the hole close behind the head.
  - `HOLE 3 1285 171`, 3 pumps and 8 heaters, by also pausing at the surface.
  - `HOLE 1 2000 24`, 4 pumps and 1 heater, by pausing for longer than a plan's 6 hours.
- **A plan is the first that's found, and not always the quickest.** At 1 to 3 mm/s a whole step of
  speed matters. `HOLE 344 1272 60` with 4 pumps takes 18% longer with 12 heaters than with 11.
- **A plan that's made down the hole can be far slower than it need be.** Neither of these costs has a
  bound. When such a plan looks slow, try lifting the drill out with `REEL -1 200`, and asking for a new
  plan from the tower.
  - Asking again partway, after `STOP` or while following a plan by hand, can get a plan that ends
    later, or rarely none. `HOLE 131 1089 24` with 1 pump and 23 heaters parks at 97570 under `AUTO`.
    After `WAIT 11426` and `STOP`, `AUTO` parks at 150311, which is 54% later.
  - A plan never lifts the drill out to start again, even where that's quicker. After
    `HOLE 2220 450 137`, 4 pumps, 35 heaters, `AUTO`, `WAIT 153132` and `HEATERS 20`, `PLAN` parks at
    2101920. After `REEL -1 200` and `WAIT 86400`, `AUTO` parks at 954719, which is 13 days sooner.
- **A plan can leave only seconds before its deadline,** so compare its `deadline` with its `parked`.
  After `HOLE 200 450 24`, 4 pumps, 35 heaters, `AUTO`, `WAIT 8750`, `STOP` and `WAIT 6495`, `AUTO` gets
  `parked=15625 deadline=15629`.
- **A plan that would end in the season's last half hour or so can be missed.** After `HOLE 200 450 24`,
  `WAIT 8629300`, 4 pumps and 35 heaters, `AUTO` gets `no_plan`. That hole's usual plan, followed by hand,
  leaves it ready with 26 minutes of the season left.
- **A STUN message that stalls can get a reply.** If its first bytes include a newline's, and it then
  pauses for half a second before its cookie has arrived, it gets `ERR unknown_command` before the close.
- **Clients have no limit on their share of the processor.** While 100 connections each waited out a
  season, another's `PLAN` took 12 s on 4 cores, though its short commands weren't held up.

## What's proved, and what's only tested
The compiler proves the rules below for the simulated hole, whatever commands a client gives. The proofs
take the simulation's own formula for a width as given. They begin once a command has been parsed, and
they cover only the parts of a reply that are named here.

To check the proofs, run `stet prove --thorough`. To run the tests, run `stet test --thorough --scripts`.

### Clearance
- The head never moves, up or down, into or through a meter that's narrower than its 300 mm.
- Where the way is clear, it follows the reel at the speed that was asked for.

### Resting
- The reel is never paying out while the tension is 500 N or more below the hanging weight, which is
  when the hose is 50 mm or more slack.
- The hose is never as much as 250 mm slack.

The exact tension and hanging weight are only tested.

### Ready
- `READY` is answered `OK` exactly when the drill is parked, and every meter is predicted to stay wide
  enough at every second of a deployment that begins now.
- That goes by the depth that `HOLE` gave, and the width and hours of the latest `HOLE` or `NEED`.
- The reply has the true time and deadline.

### Deadline
- The deadline is the last second at which such a deployment could begin.
- Every meter then does stay wide enough until the deployment ends, through any commands but `HOLE`.
  That's for the width and hours that were set when the deadline was given.

### Need
- `NEED` sets the width and hours, and replies with the true deadline for them.
- It doesn't change the clock, the head, the hose, the ice, the fuel, the plant or the breakdowns.
- New figures end `AUTO` and stop its reel. Otherwise `NEED` leaves the reel and `AUTO` alone.

It's only tested that the whole of `READY`'s reply is what it would be had `HOLE` given the figures.

### Plans
- A client that follows a plan at once has no `REEL` refused and trips no interlock. It ends with a ready
  hole, at the plan's time, deadline and fuel. That's unless it changes the plant, the width or the
  hours, or a breakdown takes the reel or something that's running.
- If `STOP` and `REEL -1 200` would leave a ready hole, and the reel works, there's always some plan.
  A new one then parks at most 8 hours after that lift would.

It's only tested that there's a plan in any other case, and that the plan is the lift itself when it
should be. It's also only tested that a plan leaves time before its deadline, isn't wasteful and keeps
the way back open, and that neither another heater nor the second at which a meter freezes shut takes it
away. A plan can be missed, or be far slower than it need be, and "Known limits" has examples.

### AUTO
- However the time is cut into waits, no interlock stops `AUTO`. It parks the drill at the time that it
  gave, with a ready hole and the deadline that it gave. That's unless the client ends it, or a breakdown
  takes the reel or something that's running.
- Meanwhile `PLAN` and `AUTO` never get `no_plan`, and don't change its course.
- `NEED`, `HEATERS` and `PUMPS` say `auto=ended` exactly when they end it. Besides those, only `STOP`,
  `REEL`, `HOLE` and `WAIT` can end it.

It's only tested that setting the plant to what it already is doesn't end `AUTO`, and that no other
command has the field `auto`.

### Refusals
- A command that's refused, even by `ERR busy`, changes nothing. Nor do `STATUS`, `PROFILE`, `PLAN`,
  `READY` and `ESCAPE`.
- Apart from `ERR busy`, `REEL` and `WAIT` are only refused for the reasons under "The protocol".

It's only tested that a line with bad arguments changes nothing.

### The plant
- `HEATERS` and `PUMPS` set what they say if that many are working.
- They leave the reel alone unless `AUTO` is on.

### Broken equipment
- A `BREAK` that gets `OK` is put on the schedule.
- No more heaters or pumps run than the schedule leaves working, and a broken reel never turns.
- A `WAIT` never runs past the beginning or end of a scheduled breakdown.
- Idle units fail first, and repairs restart nothing.

It's only tested that `BREAK` keeps the earlier breakdowns, and that it's only refused for the reasons
under "The protocol". How overlaps add up, which alarm sounds, and the `halt` when a breakdown ends `AUTO`
are also only tested.

### Surprise
- Apart from `WAIT` and `BREAK`, a reply depends only on what's broken now, and not on what will break or
  be repaired.

It's only tested that those two commands give nothing else away.

### Escape
- A `REEL -1 200` that begins by `ESCAPE`'s time comes up at full speed and reaches the tower, whatever
  the heaters and pumps do. That's unless the reel breaks, the season ends, or the hose or head has moved
  down since `ESCAPE`. A head with over 200 mm of slack can still sink in the lift's first second, which
  counts as moving down.
- If the lift began a second later, with no more heat, some meter would be under 300 mm before the head
  had left it. `ERR trapped` means that this is so already.

### Ice
- Heat never narrows a meter, and one that's left alone never widens.
- Of two meters that are otherwise alike, the one in colder ice is never the wider.

It's only tested which meters melt, how much they melt and freeze, and that none melts with the plant off.

### Checked on every call
- The search for speeds isn't proved, so a plan is only offered after it has been rehearsed on a copy
  of the drill. The proofs for plans and `AUTO` rest on that check. It's proved to pass exactly the
  legs that would work by hand, which src/by_hand.stet defines.
- `ESCAPE` tries the late lift on a copy of the hoist, and checks that the interlock stops it.

### Everything else is only tested
- The rest of each reply is only tested. That includes `WAIT`'s `time` and `depth`, `ESCAPE`'s `depth`,
  every `fuel`, all that `STATUS`, `PROFILE` and `PLAN` print, and the reason after `ERR` unless it's
  `broken` or `trapped`.
- It's only tested that no command panics or runs too long, since the proofs only cover commands that
  finish. The tests use generated commands, and the largest holes and waits.
- The physical formulas and the fuel are only tested.
- Reading and parsing lines, sending replies, the timeouts, and what a full server does are only tested.
  That includes keeping the connection and the drill through an unknown command, and turning other
  protocols away.
- It's only tested that clients don't affect each other. The compiler does check that carrying out a
  command uses nothing but that client's drill.
