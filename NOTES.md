# Notes

## Open questions about the spec
- Should a solve's solution be kept if a `min_drop` is set before its result has come? For now it
  isn't, as with any change, so the next solve may end elsewhere within the tolerance. The ticket asks
  for rule 11 only once the result has come.
- Should a change that alters nothing, such as an empty one, leave a fork starting from its own
  solution too? For now it doesn't, unless it puts an opening.

## Rules that must always hold
1. A scenario that hasn't converged is never reported as passing.
2. In a solved scenario, the air entering each room matches the air leaving it, within the
   tolerance.
3. Changing a fork never alters its parent or its siblings.
4. A scenario never passes while air runs the wrong way through a door, or stands still in it, and
   every such door is listed.
5. An answer for an earlier version of a scenario is never taken for the current one's.
6. A request that is refused changes nothing.
7. A study passes only if every one of its cases converged and passed, with none left out.
8. No case that passed or failed has a lower required rate through an opening than its `worst` gives.
9. A study alters no scenario.
10. A scenario never passes while a shut door or a leak really holds less than 99.9% of its
    `min_drop`, whatever the tolerance and wherever the solve starts.
11. Setting a `min_drop` changes no pressure and no flow.
12. A client that's alone on the server never loses its connection by queuing studies that are within
    the limits.

## Other rules
- A solve starts from the scenario's own solution if that's of its current revision, or else from
  that of its nearest ancestor that has one, or else from its own older one, or else from 0 Pa.
- A change that only sets, alters or removes a `min_drop` gets a new revision, and a solution of the
  revision before counts as that one's too. That's any change that puts an opening, and leaves the
  building as it was but for `min_drop`s.
- Where a fine tolerance needs it, rates come from more places than the pressures are sent with.
  Solving that scenario again may then take a step, and move them within the tolerance.
- A released scenario's parent becomes the parent of its forks, and its handle can be used again.
  Its unfinished solves carry on.
- Revisions count up across all of a connection's scenarios, and are never used twice.
- A request can't have the id of an unfinished solve. It gets the error `exists`, or `invalid` if it's
  also malformed, and the solve carries on.
- Changes are made in order, and only their end result has to be a valid building. A room can be
  removed only along with the openings and fans that lead to it.
- Openings and fans share one set of names. A name has no control characters.
- A scenario with no required direction passes once it converges.
- Whether an opening is weak is worked out from the `rate` and `imbalance` that are sent, in 64-bit
  floats.
- An open door is excused only from its `min_drop`. It can still be reversed or stagnant, and its
  `min_drop` still needs a required direction.
- In a sealed group of rooms whose fans match, pressures are relative to its first room.
- A building is `sealed` if its sealed groups' gaps add up to the tolerance or more. The groups that
  have a gap share the tolerance equally, and each one that uses up its share is named.
- A fan with a `stall_pressure` runs backward against a pressure above that.
- There's no wind, stack effect or difference in density.
- A line that isn't a JSON object with an integer `id`, even a blank one, closes the connection.
- A connection may be silent for a minute. Unless it's partway through a line, that's eight hours if
  it holds a scenario, and it isn't dropped while a solve or a study is unfinished. Silence counts
  from its last input, or from the last reply of its latest solve or study if that's later. Partway
  through a line, only its input counts.
- A last line that has no line ending is dropped, with no reply.
- A client that closes its sending side still gets the results of its unfinished solves. A shutdown
  doesn't wait for solves to finish.
- A case's `changes` may be empty, but can't be left out.
- The limit of 1,000 cases is on those that a request lists. It doesn't count `as is` or the defaults.
- A study's list of cases is checked at once, but their changes only when its turn comes to run. So
  that refusal may follow the replies to later requests, and until then the study is unfinished.
- A study that's waiting for memory lets later solves, and later studies that fit, go ahead of it.
- A study of over 1 MiB that there's no memory to keep gets `full`, whatever else is wrong with it.
- A line that repeats a JSON field, even within a case, is `invalid` as a whole, with no case named.
- An opening takes its place in `worst` from the first case that passed or failed in which it has a
  required direction. A case in which it has none doesn't count for it.
