# Notes

## Open questions about the spec
- **Who may use a handle, and for how long?** The spec doesn't say. Here a handle belongs to the
  connection that made it, and ends with it. So there is no sign-in, and nothing is saved.
- **Does a door pass if no air moves through it?** The spec only lists flows that run the wrong
  way. But still air doesn't contain a laboratory, so here a required flow that is within the
  tolerance of zero fails the scenario, and is listed apart from the reversed ones.
- **Does air pass through a stopped fan?** Here none does, as if its damper had shut. A duct that
  stays open has to be described as an opening.
- **How long may a client leave its replies unread?** Here, once the network's buffers are full, for
  a minute. Then it's dropped with its scenarios, even if it was only paused. With a longer time, a
  client that sends over 32 MiB before it reads would hang for that long.
- **Should each client have a share of the memory?** Here they all draw on the same, so one can get
  the others refused with `full`. What's kept free for work is shared too. So on a nearly full server,
  many large requests or solves at once can still get a connection reset. Shares would prevent both,
  but would refuse some work that fits today.

## Rules that must always hold
1. A scenario that hasn't converged is never reported as passing.
2. In a solved scenario, the air entering each room matches the air leaving it, within the
   tolerance.
3. Changing a fork never alters its parent or its siblings.
4. A scenario never passes while air runs the wrong way through a door, or stands still in it, and
   every such door is listed.
5. An answer for an earlier version of a scenario is never taken for the current one's.
6. A request that is refused changes nothing.

## Other rules
- A solve starts from the scenario's own solution if that's of its current revision, or else from
  that of its nearest ancestor that has one, or else from its own older one, or else from 0 Pa.
- Where a fine tolerance needs it, rates come from more places than the pressures are sent with.
  Solving that scenario again may then take a step, and move them within the tolerance.
- A released scenario's parent becomes the parent of its forks, and its handle can be used again.
  Its unfinished solves carry on.
- Revisions count up across all of a connection's scenarios, and are never used twice.
- A request can't have the id of an unfinished solve. It gets the error `exists`, or `invalid` if it's
  also malformed, and the solve carries on.
- Changes are made in order, and only their end result has to be a valid building. A room can be
  removed only along with the openings and fans that lead to it.
- Openings and fans share one set of names. A name has no control characters.
- A scenario with no required direction passes once it converges.
- In a sealed group of rooms whose fans match, pressures are relative to its first room.
- A building is `sealed` if its sealed groups' gaps add up to the tolerance or more. The groups that
  have a gap share the tolerance equally, and each one that uses up its share is named.
- A fan with a `stall_pressure` runs backward against a pressure above that.
- There's no wind, stack effect or difference in density.
- A line that isn't a JSON object with an integer `id`, even a blank one, closes the connection.
- A connection may be silent for a minute, or for eight hours if it holds a scenario and isn't
  partway through a line.
- A last line that has no line ending is dropped, with no reply.
- A client that closes its sending side still gets the results of its unfinished solves. A shutdown
  doesn't wait for solves to finish.
