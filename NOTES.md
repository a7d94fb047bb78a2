# Notes

## Open questions about the spec
- Does rule 11 cover a client that doesn't read while it sends a long study? On a nearly full server,
  such a client now and then hangs and is dropped, which slow/overload.py can show. The likely cause is
  that the listener stops reading ahead when memory is short. Keeping more free would bring `full`
  sooner, so for now README.md warns of it.

## Rules that must always hold
1. A scenario that hasn't converged is never reported as passing.
2. In a solved scenario, the air entering each room matches the air leaving it, within the
   tolerance.
3. Changing a fork never alters its parent or its siblings, and a study alters no scenario.
4. A scenario never passes while air runs the wrong way through a door, or stands still in it, and
   every such door is listed.
5. A scenario never passes while a shut door or a leak really holds less than 99.9% of its
   `min_drop`, whatever the tolerance and wherever the solve starts.
6. Setting a `min_drop` changes no pressure and no flow.
7. A study passes only if every one of its cases converged and passed, with none left out.
8. No case that passed or failed has a lower required rate through an opening than its `worst` gives.
9. An answer for an earlier version of a scenario is never taken for the current one's.
10. A request that is refused changes nothing.
11. A client that's alone on the server never loses its connection by queuing studies that are within
    the limits.

## Other rules
These are the rules that neither SPEC.md nor README.md gives. A job is a solve or a study.

### Connections
- A request can't have the id of an unfinished job. It gets the error `exists`, or `invalid` if it's
  also malformed, and the job carries on.
- A line that repeats a JSON field, even within a case, is `invalid` as a whole, with no case named.
  One that repeats its `id` is a stray line.
- A line ends in a line feed, with or without a carriage return. A last line that has no ending is
  dropped, with no reply.
- Unfinished jobs carry on, and their replies are sent, if their scenario is released or their client
  closes its sending side. A shutdown doesn't wait for them.

### Scenarios and buildings
- A released scenario's parent becomes the parent of its forks, and its handle can be used again.
- Revisions count up across all of a connection's scenarios, and are never used twice.
- Changes are made in order, and only their end result has to be a valid building. A room can be
  removed only along with the openings and fans that lead to it.
- Openings and fans share one set of names. A name has no control characters.
- A fan with a `stall_pressure` runs backward against a pressure above that.
- There's no wind, stack effect or difference in density.

### Where a solve starts
- A solve starts from the scenario's own solution if that's current, or else from that of its nearest
  ancestor that has one, or else from its own older one, or else from 0 Pa.
- A solution is kept only if its scenario isn't changed before the result has come, even by setting a
  `min_drop`. Without it, the next solve may end elsewhere within the tolerance.
- Every change gets a new revision. A solution stays current through one only if it puts an opening,
  and leaves the building as it was but for `min_drop`s. So putting an opening just as it is keeps a
  solution current, and an empty change doesn't.
- Where a fine tolerance needs it, rates come from more places than the pressures are sent with.
  Solving that scenario again may then take a step, and move them within the tolerance.

### Verdicts
- A scenario with no required direction passes once it converges.
- Whether an opening is weak is worked out in 64-bit floats, from the numbers that are sent.
- An open door is excused only from its `min_drop`. It can still be reversed or stagnant.
- In a sealed group of rooms whose fans match, pressures are relative to its first room. The groups
  whose fans don't match share the tolerance equally, and a `sealed` result names each one that uses
  up its share.

### Studies
- A case's `changes` may be empty, but can't be left out.
- A study's list of cases is checked at once, but their changes only when its turn comes to run. So
  that refusal may follow the replies to later requests, and until then the study is unfinished.
- A study that's waiting for memory lets later solves, and later studies that fit, go ahead of it.
- A study of over 1 MiB that there's no memory to keep gets `full`, whatever else is wrong with it.
- An opening takes its place in `worst` from the first case that passed or failed in which it has a
  required direction. A case in which it has none doesn't count for it.
