# Reviews

## 2027-01-08, at 5007c5a
Two bugs, both in `min_drop`. NOTES.md describes both behaviors, but the ticket rules them out.

The building B is the ticket's. It has the rooms `corridor` and `lab`, the openings `facade` (outside
to corridor, coefficient 10, exponent 1) and `door` (corridor to lab, coefficient 10, open coefficient
1000, required forward), and the fans `supply` (outside to lab, 100) and `exhaust` (lab to outside, 150).

### Bugs, worst first
**1. Setting a `min_drop` on a solved fork changes its pressures and flows, and can pass a weak door.**
- Input: create B with `exhaust` at 116, and fork it with `exhaust` at 115.1. With `tolerance` 1
  throughout, solve the fork, the parent, and the fork again. Both times the fork has the corridor at
  -1.51, the lab at -3.79 and 15.1 L/s through the door. Now `change` the fork, putting the same `door`
  with a `min_drop` of 2.5, and solve it.
- Right answer: the same pressures and flows, since "setting a `min_drop` changes no pressure and no
  flow" (the ticket, and rule 11 of NOTES.md). The door holds 2.28 Pa, so `failed`, with `door` weak.
- What it did: `passed`, with `weak` empty, pressures of -1.6 and -4.16, and 16 L/s through the door.
  A put without the `min_drop` moves them too.
- At the default tolerance it's slight but usual. With a crack added to the lab, all of 784 variants
  moved, and the door's drop by at most 0.003 Pa. In 391, a door that was given the drop that had just
  been sent as its `min_drop` became weak.

**2. A door whose sent pressures are exactly its `min_drop` apart can fail.**
- Input: solve B with `exhaust` at 126, and `door` with coefficient 10.4, exponent 1 and `min_drop` 2.5.
- Right answer: `passed`. The result sends `"pressure":-2.6` and `"pressure":-5.1`, and the true drop
  is 26 / 10.4 = 2.5 too. README.md and the ticket say that `weak` goes by the pressures that are sent,
  and that exactly `min_drop` is enough.
- What it did: `failed`, with `door` weak. A study fails too, with a `drop` of 2.4999999999999996.
  Of 294 such doors whose sent decimals were at least 2.5 apart, 10 failed.

### For the owner to decide
- **Should the tolerance be allowed to hide a weak door?** It limits the error in the flows, and not
  in the pressures. Study B with `exhaust` at 116, a `min_drop` of 2.5 and `tolerance` 5, and a case that
  puts `exhaust` at 112. It's `passed`, with a worst drop of 2.56 Pa, as the case keeps the pressures of
  `as is`. Solved from nothing, that case fails at 1.44 Pa. At the default tolerance it took a nearly
  airtight door: with coefficient 0.01, and `exhaust` going from 100.016 to 100.0151, 2.28 Pa passes as
  2.56. The ticket allows this, since it goes by the sent pressures, but no reply warns of it.
- **Should a door that's designed for just its `min_drop` pass?** B's door holds exactly 25 Pa by hand,
  but fails a `min_drop` of 25, as the lab is sent at -29.999999999999474. This is apart from bug 2.
- **Should a study's last reply show a weak door?** Study B with a `min_drop` of 10, and a case that puts
  `door` at coefficient 40 and `exhaust` at 160. That case fails, and so does the study, but `worst`
  gives `as is`, at 25 Pa. It's as the ticket asks, but a tool that shows only `worst` would mislead.
- **Should the time that a study runs count as silence?** A client with no scenario left waited 268 s
  for a study, and was dropped as `idle` 3 ms after its last reply. By NOTES.md, one that holds
  scenarios would lose them the same way after a study of over eight hours, which I didn't run.
- **Should one stray line cost a client its scenarios?** A blank line closes the connection, as NOTES.md
  says. So does a `NaN` for a number, or a repeated `id`, though other repeated fields are `invalid`.

A client that paused its reading was reset, and one that filled the memory got another refused with
`full`. The owner has already settled both.

### Tried, with nothing else found
- The ticket's seven cases, the ends of `min_drop`'s range, wrong types, misspelled and repeated fields,
  deep nesting, odd names, the largest id, and a building with no rooms.
- 41,940 drawn buildings, half with numbers from the whole allowed range, each with five forks and a
  study. A separate client checked the balance, the laws, the verdicts, the three lists and `worst`.
  Each that wasn't `sealed` converged within 16 iterations. Rates strayed from the laws at the sent
  pressures, by over 0.01 L/s and the tolerance, only above 1,000,000 Pa.
- The largest tower, 5,000 rooms joined at random, a chain of 10,000 scenarios, a study of 5,446 cases,
  a small solve beside another client's eight large ones, a stranger's handle, a slow reader, a line
  sent in halves, a cancel, a client that leaves while busy, and a shutdown during a study and a restart.

## 2027-01-08, at e48bdfe
A second review, of what the first didn't try. One new bug. The code hasn't changed, so the two above
are still open.

### Bug
**3. Queuing long studies resets the connection and loses its scenarios, with no `full` first.**
- Input: start the server with `STET_MEMORY=256M`, and connect one client. Create B with 4,000
  laboratories, each with its own door, supply and exhaust, and `facade` at coefficient 40000. Every
  two seconds, send a study of it under a new id, and then a `describe` of a small scenario, and read
  up to that reply. Each study lists 1,000 cases, and each case puts 200 exhausts, as in
  `{"put_fan":{"name":"exhaust0007","from":"lab0007","to":"outside","flow":120.5}}`. That's a line of
  16,030,000 bytes or so, and within every limit.
- Right answer: each study runs, or is refused with `full` and changes nothing. README.md allows 100
  unfinished, and the ticket for studies (bf5a03d) says that `busy` and `full` work as for a solve.
  On the same server, 100 pairs of a `change` and a `solve` did get `full`, and lost nothing.
- What it did: it accepted three, and reset the connection at the fourth, with no error or `goodbye`.
  The scenarios and the three studies were lost. With 50 changes in a case (4 MB), it was the 21st.
- With 1G it was the 30th, and with 2G the 80th, at one a second. With 24 GB all 100 were accepted.
  Sent without a pause they reset it too, and another client that was idle kept its scenario.
- README.md warns of resets "on a nearly full server", and says that studies use that memory. I count
  this as a bug since the server held almost nothing else, and never said that it was short.

### For the owner to decide
- **Should the order of the rooms be able to change a verdict?** Rooms `ante` and `lab` have no leak
  to the outside, and a door from `ante` to `lab` (coefficient 10, forward, `min_drop` 2.5). Fans put
  15.5 into `ante` and take 16 from `lab`. At `tolerance` 1 it's `passed`, at 2.56 Pa. With `lab` listed
  first it's `failed`, at 2.40 Pa. This is another side of the first review's question on tolerance.
- **Should a default study also shut each open door?** Give B's door a `min_drop` of 2.5, leave it
  open, and replace the fans with two exhausts of 5. The study is `passed`, though the door would hold
  1 Pa when shut. It's as the tickets ask, but no case ever judges that `min_drop`.
- **Should a sealed duct hide a reversed door?** Lead B's `exhaust` into a room `duct` with no leak, and
  add a fan of 150 from there to the outside. `stop exhaust` is then `sealed`, and the study is
  `incomplete`. It doesn't pass, but `worst` has the door at +50, where that case would give it -100.
- **Should clients have shares of the processor?** The ticket says that a study "holds up no other
  client", and one doesn't. On four cores, beside 1, 8, 16 and 48 studies of 5,000 rooms joined at
  random, another client's solve of B took up to 0.002, 0.3, 2.2 and 13.5 s.
- **Should README.md give the limit on connections?** It's 8 with 256M, 16 with 512M and 64 with 2G.
  The next client gets the `goodbye` `full`, even when the others are idle and hold only B.

### Tried, with nothing else found
- 10,000 buildings made from known pressures, half with no path to the outside, shuffled, and created
  again from `describe`. Every verdict and `weak` was right, and each pressure within 0.002 Pa.
- 1,770 solves of chains, trees, ladders, grids and cubes of 200 to 5,000 rooms, and of their forks.
  Two were `not_converged`: a chain of 5,000 with numbers from the whole allowed range, and its fork, at
  the finest tolerance. The rest took at most 18 iterations, and the slowest, a cube, took 2.9 s.
- Other spellings of numbers, nulls, escaped and 1,200,000 keys, two changes in one object, half a
  surrogate pair, CRLF, and lines on each side of 16 MiB. The odd changes went in a study's case too.
  A byte order mark or a Latin-1 name closes the connection, like the stray lines above.
- A 90 s upload, a long silence and then a split line, writes that always end within a line, reading
  at 5 KB/s for 150 s, and closing the sending side before a 77 s study or after 91 unread requests.
- 120,000 solves and studies and then 3,000 cancels on one connection, with no growth in memory or
  work left running, and filling and freeing a small server's memory four times.
