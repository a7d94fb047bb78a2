# Reviews

## 2027-01-08, at 5007c5a
Two bugs, both in `min_drop`. NOTES.md describes both behaviors, but the ticket rules them out.

The building B is the ticket's. It has the rooms `corridor` and `lab`, the openings `facade` (outside
to corridor, coefficient 10, exponent 1) and `door` (corridor to lab, coefficient 10, open coefficient
1000, required forward), and the fans `supply` (outside to lab, 100) and `exhaust` (lab to outside, 150).

### Bugs, worst first
**1. Setting a `min_drop` on a solved fork changes its pressures and flows, and can pass a weak door.**
- Input: create B with `exhaust` at 116, and fork it with `exhaust` at 115.1. With `tolerance` 1
  throughout, solve the fork, the parent, and the fork again. Both times the fork has the corridor at
  -1.51, the lab at -3.79 and 15.1 L/s through the door. Now `change` the fork, putting the same `door`
  with a `min_drop` of 2.5, and solve it.
- Right answer: the same pressures and flows, since "setting a `min_drop` changes no pressure and no
  flow" (the ticket, and rule 11 of NOTES.md). The door holds 2.28 Pa, so `failed`, with `door` weak.
- What it did: `passed`, with `weak` empty, pressures of -1.6 and -4.16, and 16 L/s through the door.
  A put without the `min_drop` moves them too.
- At the default tolerance it's slight but usual. With a crack added to the lab, all of 784 variants
  moved, and the door's drop by at most 0.003 Pa. In 391, a door that was given the drop that had just
  been sent as its `min_drop` became weak.

**2. A door whose sent pressures are exactly its `min_drop` apart can fail.**
- Input: solve B with `exhaust` at 126, and `door` with coefficient 10.4, exponent 1 and `min_drop` 2.5.
- Right answer: `passed`. The result sends `"pressure":-2.6` and `"pressure":-5.1`, and the true drop
  is 26 / 10.4 = 2.5 too. README.md and the ticket say that `weak` goes by the pressures that are sent,
  and that exactly `min_drop` is enough.
- What it did: `failed`, with `door` weak. A study fails too, with a `drop` of 2.4999999999999996.
  Of 294 such doors whose sent decimals were at least 2.5 apart, 10 failed.

### For the owner to decide
- **Should the tolerance be allowed to hide a weak door?** It limits the error in the flows, and not
  in the pressures. Study B with `exhaust` at 116, a `min_drop` of 2.5 and `tolerance` 5, and a case that
  puts `exhaust` at 112. It's `passed`, with a worst drop of 2.56 Pa, as the case keeps the pressures of
  `as is`. Solved from nothing, that case fails at 1.44 Pa. At the default tolerance it took a nearly
  airtight door: with coefficient 0.01, and `exhaust` going from 100.016 to 100.0151, 2.28 Pa passes as
  2.56. The ticket allows this, since it goes by the sent pressures, but no reply warns of it.
- **Should a door that's designed for just its `min_drop` pass?** B's door holds exactly 25 Pa by hand,
  but fails a `min_drop` of 25, as the lab is sent at -29.999999999999474. This is apart from bug 2.
- **Should a study's last reply show a weak door?** Study B with a `min_drop` of 10, and a case that puts
  `door` at coefficient 40 and `exhaust` at 160. That case fails, and so does the study, but `worst`
  gives `as is`, at 25 Pa. It's as the ticket asks, but a tool that shows only `worst` would mislead.
- **Should the time that a study runs count as silence?** A client with no scenario left waited 268 s
  for a study, and was dropped as `idle` 3 ms after its last reply. By NOTES.md, one that holds
  scenarios would lose them the same way after a study of over eight hours, which I didn't run.
- **Should one stray line cost a client its scenarios?** A blank line closes the connection, as NOTES.md
  says. So does a `NaN` for a number, or a repeated `id`, though other repeated fields are `invalid`.

A client that paused its reading was reset, and one that filled the memory got another refused with
`full`. The owner has already settled both.

### Tried, with nothing else found
- The ticket's seven cases, the ends of `min_drop`'s range, wrong types, misspelled and repeated fields,
  deep nesting, odd names, the largest id, and a building with no rooms.
- 41,940 drawn buildings, half with numbers from the whole allowed range, each with five forks and a
  study. A separate client checked the balance, the laws, the verdicts, the three lists and `worst`.
  Each that wasn't `sealed` converged within 16 iterations. Rates strayed from the laws at the sent
  pressures, by over 0.01 L/s and the tolerance, only above 1,000,000 Pa.
- The largest tower, 5,000 rooms joined at random, a chain of 10,000 scenarios, a study of 5,446 cases,
  a small solve beside another client's eight large ones, a stranger's handle, a slow reader, a line
  sent in halves, a cancel, a client that leaves while busy, and a shutdown during a study and a restart.
