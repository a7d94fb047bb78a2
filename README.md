# Laboratory airflow scenarios

This is a TCP server for ventilation engineers, who need air to keep flowing from corridors into
laboratories even when a door opens or a fan stops. An engineer's tool describes a building's rooms,
fans and openings, and the server finds the pressures at which the airflows balance. It then lists
each door where the air would be *reversed* or *stagnant*, and each that's *weak*, which means that it
may hold too little pressure.

The server holds each building as a named *scenario*, and a *fork* is a copy of one with small changes.
A *solve* returns every pressure and flow in one scenario. A *study* tries each fan stopped and each
door open in turn, and finds each door's worst case. Solves and studies are both called *jobs*.

## Finding a door's worst case
Build the server and start it. It prints `listening on 127.0.0.1:7400`, and runs until you press Ctrl-C.

    stet build
    tmp/main --listen 127.0.0.1:7400

The file demo.jsonl has four requests. The first creates the scenario `base`, which has a corridor, a
laboratory, two leaks and three fans. Air has to flow through its door into the laboratory, and that
door has to hold 10 Pa while it's shut:

    {"name":"door","from":"corridor","to":"lab","coefficient":20,"open_coefficient":1500,"required":"forward","min_drop":10}

The second request studies that scenario. The last two fork it, and solve the fork:

    {"id":2,"op":"study","scenario":"base"}
    {"id":3,"op":"fork","scenario":"outage","parent":"base","changes":[{"stop":"exhaust"},{"open":"door"}]}
    {"id":4,"op":"solve","scenario":"outage"}

To send them and print the study's replies, run this in bash, in another terminal in the same folder:

    exec 3<>/dev/tcp/127.0.0.1/7400; cat demo.jsonl >&3; timeout 1 cat <&3 > tmp/replies.jsonl
    grep '"id":2' tmp/replies.jsonl

There's a reply for each case, and then one for the whole study:

    {"type":"case","id":2,"number":1,"total":5,"name":"as is","verdict":"passed","reversed":[],"stagnant":[],"weak":[]}
    {"type":"case","id":2,"number":2,"total":5,"name":"stop corridor-supply","verdict":"passed","reversed":[],"stagnant":[],"weak":[]}
    {"type":"case","id":2,"number":3,"total":5,"name":"stop lab-supply","verdict":"passed","reversed":[],"stagnant":[],"weak":[]}
    {"type":"case","id":2,"number":4,"total":5,"name":"stop exhaust","verdict":"failed","reversed":["door"],"stagnant":[],"weak":["door"]}
    {"type":"case","id":2,"number":5,"total":5,"name":"open door","verdict":"passed","reversed":[],"stagnant":[],"weak":[]}
    {"type":"study","id":2,"scenario":"base","revision":1,"verdict":"failed","counts":{"passed":4,"failed":1,"not_converged":0,"sealed":0},"worst":[{"name":"door","case":"stop exhaust","rate":-213.99987443836,"drop":-114.4898656490848}]}

The study failed, and `worst` says that the door's worst case is `stop exhaust`. Its `rate` and `drop`
are negative, so 214 L/s would flow out of the laboratory, which would be 114 Pa above the corridor.

The fork's solve has the id 4. Its first and last replies in the same file, shortened here, are:

    {"type":"progress","id":4,"iteration":0,"imbalance":490}
    {"type":"result","id":4,"scenario":"outage",…,"verdict":"failed","reversed":["door"],…}

Scenarios belong to the connection that made them, and end with it. There's no sign-in and no
encryption, so listen only on a network that you trust.

## Requests
Each message is one line of JSON. A request has an integer `id`, which its replies repeat, and an
`op`. A scenario's handle is a name that you choose. Unknown fields are refused.

| `op` | Fields | Reply's `type` |
|-|-|-|
| `create` | `scenario`, `building` | `ok`, with its `revision` |
| `fork` | `scenario` (the new handle), `parent`, and optionally `changes` | `ok`, with its `revision` |
| `change` | `scenario`, `changes` | `ok`, with its new `revision` |
| `solve` | `scenario`, and optionally `tolerance` and `max_iterations` | `progress` for each iteration, and then `result` |
| `study` | `scenario`, and optionally `cases`, `tolerance` and `max_iterations` | `case` for each case, and then `study` |
| `cancel` | `solve`, the id of an unfinished solve or study | `ok`, and that one ends with the error `canceled` |
| `describe` | `scenario` | `scenario`, with its `revision`, `parent` and `building` |
| `release` | `scenario` | `ok`. Its forks stay |

Requests take effect in order, and you needn't wait for a reply before sending the next. Solves and
studies run in the background, so their replies are mixed in with the others.

Any request may end with an `error`, which has a `message` and a `code`: `invalid`, `not_found`,
`exists`, `too_large`, `full`, `busy`, `canceled` or `stopped`. Before the server closes a
connection it sends a `goodbye` if it can, whose `reason` is `not_a_request`, `too_long`, `idle`,
`full` or `shutting_down`.

A stray line, even a blank one, closes the connection and loses its scenarios. That's any line that
isn't a JSON object with an integer `id`.

## Buildings
Flows are in L/s and pressures in Pa. A `building` has `rooms`, a list of names, and lists of
`openings` and `fans`. Each of those has a `name`, and leads `from` one room `to` another. Either end
may be `outside`, which is at 0 Pa. The drop Δp is the pressure at `from` less that at `to`.

| An opening's field | Meaning |
|-|-|
| `coefficient` | 0.001 to 100000. The flow is `coefficient` × Δp^`exponent`, from high pressure to low |
| `exponent` | 0.5 (the default) to 1. Cracks are usually 0.65 |
| `open_coefficient` | Makes it a door. While it's open, the flow is `open_coefficient` × √Δp |
| `is_open` | False by default |
| `required` | `forward` if air has to flow from `from` to `to`, or `backward`. By default it may go either way |
| `min_drop` | 0.001 to 1000, and only with `required`. The least drop that it has to hold in that direction, unless it's open |

A gap of A m² has a coefficient of about 800 × A. Below 0.000001 Pa, flow is proportional to Δp.

| A fan's field | Meaning |
|-|-|
| `flow` | 0, or 0.001 to 100000 |
| `stall_pressure` | 1 to 100000. With it, the fan moves `flow` × (1 + Δp / `stall_pressure`), and without it always `flow` |
| `is_running` | True by default. A stopped fan passes no air |

`changes` is a list, such as `[{"stop":"exhaust"},{"open":"door"}]`. `open`, `close`, `start`, `stop`,
`add_room`, `remove_room`, `remove_opening` and `remove_fan` take a name. `put_opening` and `put_fan`
take a whole opening or fan, and add it or replace the one of that name.

## Results
The `imbalance` is the gap between the air entering and leaving a room, added up over all the rooms.
A solve converges when that's within the `tolerance` (0.000001 to 100 L/s with at most 11 places,
and 0.001 by default). It has `max_iterations` to get there (0 to 200, and 50 by default), and usually
needs under ten.

| `verdict` | Meaning |
|-|-|
| `passed` | It converged, every required flow runs its way by more than the tolerance, and no opening is weak |
| `failed` | It converged. `reversed` names the openings that run the wrong way, `stagnant` those whose required flow is within the tolerance of zero, and `weak` the leaks and shut doors that may not hold their `min_drop`, by the rule below |
| `not_converged` | The iterations ran out |
| `sealed` | Fans fill or empty the `sealed_rooms`, which have no path to the outside, by the tolerance or more in all |

Only the first two have a `solution`, with its `tolerance`, each `pressure` in `rooms`, and each
opening's and fan's `rate` in `flows`. A negative rate runs from `to` to `from`.

Only those two have `reversed`, `stagnant` and `weak`, which are in the building's order and may be
empty.

An opening is weak if its rate in the required direction, less the result's `imbalance`, is less than
the air that it would pass at 99.9% of its `min_drop`. A rate can be off by as much as the imbalance,
so **a loose tolerance can get a sound door called weak, and a finer one settles it.** Each case of a
study goes by its own imbalance. A drop the wrong way doesn't count, so an opening can be both
reversed and weak.

A result is for the `revision` that it names, which is the one at the time of the request.
`started_from` names the scenario whose pressures it began with. So that a fork can start from its
parent's, wait for the parent's result before you ask to solve the fork. Once a scenario's result has
come, a `change` that only sets, alters or removes a `min_drop` doesn't move the pressures or flows of
its next solve or study.

## Studies
A study's first case is the scenario unchanged, named `as is`. By default there follows `stop NAME`
for each running fan, and then `open NAME` for each shut door, in the building's order. `cases`
replaces those with a list, in which each case changes the scenario afresh, as a fork would:

    {"id":5,"op":"study","scenario":"base","cases":[{"name":"outage","changes":[{"stop":"exhaust"}]}]}

A default study doesn't shut an open door, so it doesn't judge that door's `min_drop`. To judge it, list
a case that closes the door.

An empty list, a repeated name or the name `as is` is `invalid`. If a fork would refuse a case's
changes, the study's only reply is that error, whose message names the first such case.

`tolerance` and `max_iterations` apply to each case. The first starts from the pressures that a solve
would. The others start from its solution, or where it started if it has none.

Each case gets a reply of type `case`, in order, with its `number` (from 1), the `total`, its `name`
and its `verdict`, and `reversed`, `stagnant`, `weak` or `sealed_rooms` wherever a solve gives them. No
verdict stops the rest. The last reply has the type `study`, the `scenario`, its `revision`, and:

| Field | Meaning |
|-|-|
| `verdict` | `passed` if every case passed, `failed` if any failed, and otherwise `incomplete` |
| `counts` | How many cases were `passed`, `failed`, `not_converged` and `sealed` |
| `worst` | An entry for each opening that has a required direction in any case that passed or failed, in order of first appearance: its `name`, the `case` among those in which its `rate` was least, that `rate`, and its `drop` there |

`rate` and `drop` are measured in the direction that the case requires, so negative always means the
wrong way. An exact tie goes to the earlier case. The least rate needn't come with the least drop, so
look for weak openings in the `case` replies. A sealed case adds nothing to `worst`, and nor does one
that didn't converge, so an `incomplete` study may hide a reversed door.

A study counts as one unfinished job, and is of the scenario at the time of the request. It makes no
scenario, uses no revision and keeps no solution. It solves one case at a time, and waits for a client
that's slow to read.

## Limits
### Sizes
| What | At most |
|-|-|
| A name | 64 bytes |
| A line | 16 MiB |
| A building | 5,000 rooms, and 20,000 openings and fans |
| The changes in a request, or in one case | 1,000 |
| The cases that a study lists | 1,000, besides `as is`. The default cases aren't limited |
| A connection's scenarios | 10,000, with 2,000,000 rooms, openings and fans between them |
| A connection's unfinished jobs | 100, of which up to eight run at once |

A rate has 11 places. A building that needs one of over 92,000,000 L/s ends as `not_converged`.

### Speed
The largest building solves in under a second if it's laid out in floors, and in about ten if its rooms
are joined at random.

A corridor of 300 laboratories has 901 default cases, which take about half a second. The largest
building has thousands, which take minutes if it's laid out in floors, and can take days if it isn't.
A study keeps its place among the eight running jobs until it ends.

Clients have no shares of the processor, so many heavy studies slow the others. On four cores, 48 of the
heaviest held up another client's small solve for 13 seconds.

### Memory
The server may use all of its machine's or container's memory, or what `STET_MEMORY` gives it, as in
`STET_MEMORY=2G`. It needs at least 256 MB, and a connection at the limits above can hold 500 MB or
more. It answers `full` once scenarios and unfinished studies' lists of cases come within 128 MB of 70%
of its memory.

Each running study has memory set aside for it, up to about 64 MB for the largest building. Where a
connection's studies have over 64 MB between them, it gets `full` that much sooner. One study can
always run, and others wait their turn until there's enough. So a client that's alone on the server, and
that reads as it sends, can queue any studies within these limits. Each one either runs or is refused
with `full`.

Clients have no shares of that memory, so one can get the others refused with `full`. What's kept
free for work is shared too. On a small or nearly full server, many large requests or solves at once,
or several clients' large studies, can get a connection reset, even one that asked for little, and its
scenarios are then lost.

### Connections
The number of connections depends on the memory. There's one for each 32 MB, which is 8 with 256 MB, 16
with 512 MB, 32 with 1 GB and 64 with 2 GB, up to three quarters of the limit on open files. The next
client gets the `goodbye` `full`, even if the others are idle. But a connection that hasn't sent its
first request may be closed to let a new client in.

### Timeouts
A client that's silent for too long is dropped as `idle`. The first row that fits it says how long.

| The client | May be silent for |
|-|-|
| Is partway through a line | A minute |
| Has an unfinished job | Any time |
| Holds a scenario | Eight hours |
| Holds none | A minute |

Between lines, silence counts from its last input, or from the last reply of its latest job, whichever
is later. Partway through a line, only its input counts.

Once the network's buffers are full, replies may go unread for a minute. Then the client is dropped,
even if it was only paused, and loses its scenarios and its unfinished jobs. One that sends over
32 MiB before it reads can hang until that happens. On a nearly full server, even one long line can
hang in that way, so read replies as you send.

## How sure it is
### Proved
`stet prove --thorough` proves these for every input.

About a result:
- It says `passed` or `failed` only if it has a solution, and `not_converged` only once it has used
  all of its iterations. It never uses more.
- In every solution, the rooms' gaps are within the tolerance, both one by one and added up. This
  rule is **checked on every answer** from the solver, in the exact decimals that are sent, and it's
  the check that is proved.
- Rounding the rates uses up at most a quarter of the tolerance, even in the largest building.
- A solution has the tolerance of its solve, and every room, opening and fan of its building.
- Once it has converged, it passes exactly when every required flow runs its way by more than the
  tolerance and no opening is weak. `reversed`, `stagnant` and `weak` list just the openings that the
  table of verdicts says.
- It never passes while a shut door's or a leak's rate, less the result's `imbalance`, is under what the
  server's flow law gives at 99.9% of its `min_drop`. Nor does a study's case. It has `weak` exactly
  when it passed or failed.
- An opening passes the same air at the same drop, whatever its `min_drop` is.

About a study:
- It's `passed` exactly when all of its cases passed, and so converged, and `failed` exactly when one
  failed. `counts` has the number with each verdict.
- No case is left out: `as is` comes first, and there's every listed case, or else one for each running
  fan and each shut door. A case that converges is judged on the building that was made for it, at the
  study's tolerance.
- No case that passed or failed has a lower required rate through an opening than `worst` gives, and
  each rate there is one that the named case had.
- It alters no scenario, when it's accepted or as its replies are made.

About a request, from when it has been parsed until its reply has been made:
- One that's refused changes no scenario, and starts or cancels no job. A study with a bad change
  is accepted at this stage, and then refused by its job.
- Creating, forking or changing a scenario leaves every other one as it was. Releasing one gives its
  forks their new parent, and leaves them all else, including their solutions.
- A revision never comes to name another building.
- An accepted solve or study queues one job, with the scenario's building at that moment, and the
  request's `cases`, `tolerance` and `max_iterations`. The job's progress, cases and result become
  replies unaltered, under that request's id, and the result names the revision that was solved.
- A solution is kept only by the scenario that was solved, and exactly when that hasn't been changed
  or released since.
- A cancel ends the job that it names and no other, and drops its unsent replies.
- `describe`, `release` and `cancel` are refused only if their id is in use or what they name isn't
  there.

### Only tested
Everything else is only tested, by `stet test --thorough --scripts`. Many tests draw buildings or
requests at random, and compare the answers with a plain version of the rules.

- **The solver.** A fault in its arithmetic can't yield flows that don't balance, but it could yield
  balanced flows that are wrong, or call a sound building `sealed` or `not_converged`. The server
  doesn't check the pressures, and the tolerance limits the error only in the flows. Drawn buildings
  test that it converges, even at the finest tolerance, that its flows obey the laws above, and which
  sealed rooms are named.
- **That a door which passes really holds its `min_drop`.** This rests on the flow law and the
  `imbalance`, and is as exact as a rate's 11 places. It's tested on drawn buildings whose real pressures
  are known, at several tolerances and from several starts. There, an opening that really holds under
  99.9% of its `min_drop` is always weak, and one that holds all of it isn't at the finest tolerance.
- **That setting a `min_drop` changes no pressure and no flow.** This is tested on drawn buildings and
  drawn sequences of requests.
- **Changes.** Drawn buildings test that each change is made and does what it says, whether in a `fork`,
  a `change` or a study's case, listed or default.
- **The details of a study.** These are the cases' names, the default cases' order, where each case
  starts, the verdict and lists in each `case` reply, the refusal of a bad case, and the drops, order
  and ties in `worst`. Drawn studies are compared with a fork and a solve for each case.
- **How the stages join up.** Accepting a request, queuing its job, solving or studying, and making the
  replies are each proved by themselves. It's left to tests that a valid `create`, `fork`, `change`,
  `solve` or `study` is accepted, that a worker runs the job that it took from the queue, that a study is
  given that job's building and cases, and that every job comes to an end. Drawn sequences of requests
  test each reply, where a solve starts, and that two clients at once never see each other's scenarios.
- **Reading and sending.** This covers the JSON, including a request's id and defaults. Tests with a slow
  client show that a request doesn't wait behind a long line of results, and that a study waits for the
  client without holding up its solves.
- **Memory.** The memory that a study needs was measured, and isn't a proved bound. The built server is
  tested when it's short of memory. With 256 MB to 1 GB, a lone client has to keep its connection as it
  queues more studies than fit.
- **Panics.** The server isn't proved free of them. One in a job ends it with `stopped`, which is tested,
  and one elsewhere in a connection closes that connection.
- **The other rules.** Examples test which buildings are valid, the limits, the timeouts and a shutdown.

## The code
A request goes through the modules in src/ in about this order.

| Modules | What they do |
|-|-|
| main, talk, idle | They accept a connection, read its lines, send its replies, and drop it if it's silent |
| protocol, refusal | They define the messages and the errors |
| session | It carries out each request, and turns each job's news into a reply |
| workspace, building, changes | They hold the scenarios, and check and change their buildings |
| jobs, memory | They queue and run the jobs, and decide when a request gets `full` or a study waits for memory |
| study, cases, summary | They solve each of a study's cases, and add them up |
| solve, solver, law, linear | They adjust the pressures, a step at a time |
| solution, report | They check that an answer balances, and give its verdict |

A module's tests are in the .tests file beside it, and those of the whole server are in src/scenes/, by
topic. samples.tests has the buildings that they share, and model.tests and study_model.tests are the
plain versions of a connection and of a study.

test/run.py and test/queued_studies.py drive the built server at its limits, with the help of
harness.py and buildings.py. slow/overload.py takes about ten minutes, so `stet test` leaves it out. Run
it after a change that affects memory.
