# Notes

## Open questions
SPEC.md is a short brief, so these were decided here. The owner may want them otherwise.

- **Is the drill shared?** Each connection has a drill of its own, which is gone when it closes.
- **Who moves the clock?** The client does, so that a run repeats exactly and takes no real time.
- **Does "reeling stops" forbid lifting a resting head?** No. Paying out stops and is refused, but
  reeling in is allowed, since that's how to get off the ice.
- **What is "the deadline"?** The last second at which lowering can *begin*, with every depth then
  staying wide enough until the deployment ends.
- **Which drill, and which ice?** The figures are modeled on IceCube's drill and the South Pole.
  They haven't been fitted to measured holes.

## Rules that must always hold
1. The drill is never pulled, or lowered, into a section narrower than its head.
2. The reel stops paying out when the hose tension shows that the head is resting on ice.
3. A hole is declared ready only if the drill is out of it, and every depth is predicted to stay
   wide enough for the whole deployment.
4. If I begin lowering the sensors by the deadline, the hole doesn't close in on them.
5. If I follow the recommended speeds, the drill comes back without a stop and the hole is ready.
6. Nothing that another client does changes my drill.
