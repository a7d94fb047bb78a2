# Notes

## Open questions about the spec
- **Who may use a handle, and for how long?** The spec doesn't say. Here a handle belongs to the
  connection that made it, and ends with it. So there is no sign-in, and nothing is saved.
- **Does a door pass if no air moves through it?** The spec only lists flows that run the wrong
  way. But still air doesn't contain a laboratory, so here a required flow that is within the
  tolerance of zero fails the scenario, and is listed apart from the reversed ones.
- **Does air pass through a stopped fan?** Here none does, as if its damper had shut. A duct that
  stays open has to be described as an opening.

## Rules that must always hold
1. A scenario that hasn't converged is never reported as passing.
2. In a solved scenario, the air entering each room matches the air leaving it, within the
   tolerance.
3. Changing a fork never alters its parent or its siblings.
4. A scenario never passes while air runs the wrong way through a door, or stands still in it, and
   every such door is listed.
5. An answer for an earlier version of a scenario is never taken for the current one's.
6. A request that is refused changes nothing.
